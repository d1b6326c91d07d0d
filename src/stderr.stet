// The gate's own lines on standard error, which its commands and steps write to as well.
import system

pub fn print_line(line: LogLine) { Log.line("formatgate: {line}") }

pub fn print(message: Str) { print_line(system.unquoted_line(message)) }
