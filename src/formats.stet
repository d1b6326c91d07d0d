// Format numbers, and sets of them as people write them, such as "1-3,5".

pub type Format = Int where it >= 0, "can't be negative"

data Span { first: Format, last: Format } where first <= last

// A set of formats. It keeps ranges, so a wide one takes no more room than a narrow one.
pub type Formats { spans: List<Span> }

// The ends of the range that a piece such as "1-3" or "5" stands for, or none if it isn't one.
spec fn ends_of(piece: [u8]) -> (Int, Int)? {
  match piece.find('-') {
    none => if piece.parse_digits(10) is some(only) { (only, only) } else { none }
    some(dash) => if piece[..dash].parse_digits(10) is some(low)
        and piece[dash + 1..].parse_digits(10) is some(high)
        and low <= high {
      (low, high)
    } else {
      none
    }
  }
}

spec fn is_set(text: [u8]) -> Bool {
  text == "none" or every piece in text.parts(',') { ends_of(piece) is not none }
}

// Whether someone who wrote this text meant to include the format.
spec fn includes(text: [u8], format: Int) -> Bool {
  text != "none" and any piece in text.parts(',') {
    ends_of(piece) is some((low, high)) and low <= format <= high
  }
}

// Whether the text has exactly these ranges, in this order.
spec fn spells(text: [u8], spans: [Span]) -> Bool {
  if text == "none" { return spans.size == 0 }
  pieces = text.parts(',')
  pieces.size == spans.size
    and every at, span in spans { ends_of(pieces[at]) == (span.first, span.last) }
}

pub fn Formats.empty() -> Formats {
  claim every format: Format { not result.has(format) }

  Formats { spans: [] }
}

pub fn Formats.has(self, format: Format) -> Bool {
  claim result == any span in @spans { span.first <= format <= span.last }

  @spans.any(span => span.first <= format <= span.last)
}

pub fn parse_format(text: Str) -> Format? {
  claim result == text.bytes.parse_digits(10)

  Format.of(try text.parse_digits(10))
}

fn parse_span(text: Str) -> Span? {
  claim match result {
    some(span) => ends_of(text) == (span.first, span.last)
    none => ends_of(text) is none
  }

  (start, end) = text.cut('-')
  first = try parse_format(start)
  last = try parse_format(end else start)
  if first <= last { Span { first, last } } else { none }
}

spec fn Span.printed(self) -> [u8] {
  claim is_utf8(result) and ends_of(result) == (@first, @last) and not result.has(',')

  if @first == @last {
    signed_decimal(@first)
  } else {
    signed_decimal(@first) + "-" + signed_decimal(@last)
  }
}

fn Span.text(self) -> Text {
  claim result == @printed()

  if @first == @last { "{@first}" } else { "{@first}-{@last}" }
}

pub Formats is Shown, FromText {
  misfit = "has to be formats such as 2, 1-3 or 1-3,5, or none"

  spec fn printed(self) -> List<u8> {
    claim is_utf8(result) and spells(result, @spans)

    if @spans.size == 0 { "none" } else { @spans.map(span => span.printed()).join(",") }
  }

  fn text(self) -> Text {
    claim result == @printed()

    if @spans.is_empty() { "none" } else { @spans.map(span => span.text()).join(",") }
  }

  fn read(text: Str) -> Formats? {
    claim (result is not none) == is_set(text)
    claim if result is some(set) { spells(text, set.spans) }
    claim if result is some(set) {
      every format: Format { set.has(format) == includes(text, format) }
    }

    if text == "none" { return Formats.empty() }
    var spans = List<Span>()
    for piece in text.split(',') { spans.push(try parse_span(piece)) }
    Formats { spans }
  }
}

// Other processes judge a participant by the text of its sets.
pub proof fn a_set_reads_back(set: Formats) { claim Formats.read(set.text()) == set }
