// Format numbers, and sets of them as people write them, such as "1-3,5".

pub type Format = Int where it >= 0, "can't be negative"

data Span { first: Format, last: Format }

// A set of formats. It keeps ranges, so a wide one takes no more room than a narrow one.
pub type Formats { spans: List<Span> }

pub fn Formats.empty() -> Formats { Formats { spans: [] } }

pub fn Formats.has(self, format: Format) -> Bool {
  @spans.any(span => span.first <= format <= span.last)
}

pub fn parse_format(text: Str) -> Format? { Format.of(try text.parse_digits(10)) }

fn parse_span(text: Str) -> Span? {
  (start, end) = text.cut('-')
  first = try parse_format(start)
  last = try parse_format(end else start)
  if first <= last { Span { first, last } } else { none }
}

fn Span.text(self) -> Text {
  if @first == @last { "{@first}" } else { "{@first}-{@last}" }
}

pub Formats is Shown, FromText {
  misfit = "has to be formats such as 2, 1-3 or 1-3,5, or none"

  fn text(self) -> Text {
    if @spans.is_empty() { "none" } else { @spans.map(span => span.text()).join(",") }
  }

  fn read(text: Str) -> Formats? {
    if text == "none" { return Formats.empty() }
    var spans = List<Span>()
    for piece in text.split(',') { spans.push(try parse_span(piece)) }
    Formats { spans }
  }
}
