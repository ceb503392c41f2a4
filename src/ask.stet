// Asks for one line at a time. Questions go to standard error, to keep them out of the notice.
import io
import unicode

// The bytes of a line from `start` to `end`.
pub data Span { start: Size, end: Size }

// Why a line isn't an answer, and which part of it is at fault.
pub data Complaint { message: Text, span: Span? = none }

// The person left, or the input ended.
pub data Abandoned {}

pub type Asker { input: io.Reader }

pub fn Asker.new() -> Asker { Asker { input: io.stdin() } }

// Asks until `parse` has no complaint about the line, and returns what it made of it.
pub fn Asker.ask<T: Owned>(edit self, question: Str, parse: fn(Str) -> T fails Complaint) -> T {
  loop {
    line = @read_line("{question}: ")
    return parse(line) catch complaint {
      if complaint.span is some(span) { say(pointing_at(line, span)) }
      say(complaint.message)
      continue
    }
  }
}

pub fn say(text: Str) { io.print_error(text) }

fn Asker.read_line(edit self, label: Str) -> Text {
  _ = Stderr.write(label.bytes)
  bytes = @input.read_line() else {
    say("")
    fail Abandoned {}
  }

  // Nothing else echoes an answer that comes from a pipe.
  line = bytes.utf8_lossy()
  if not Terminal.is_terminal(:input) { say(line) }
  line
}

// Returns the line, and under it a row of carets at the span.
fn pointing_at(line: Str, span: Span) -> Text {
  shown = line.replace("\t", " ")
  indent = " ".repeat(unicode.display_width(shown[..span.start]))
  carets = "^".repeat(max(unicode.display_width(shown[span.start..span.end]), 1))
  "  {shown}\n  {indent}{carets}"
}

expect pointing_at("SR\t–SS", Span { start: 3, end: 6 }) == "  SR –SS\n     ^"
expect pointing_at("SR", Span { start: 2, end: 2 }) == "  SR\n    ^"
