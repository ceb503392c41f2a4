// Asks for one line at a time. Questions go to standard error, to keep them out of the notice.
//
// On a terminal the line is checked at every key. Otherwise it's checked once it has been read.
import io
import screen_io
import system
import terminal
import unicode
import extra/prompt
import extra/term_ui
import extra/tui

// The bytes of a line from `start` to `end`.
pub data Span { start: Size, end: Size }

// Why a line isn't an answer, and which span of it is at fault.
pub data Complaint { message: Text, span: Span? = none }

// The person left, or the input ended.
pub data Abandoned {}

// Each question has its own editor, so that Up recalls the earlier answers to that question.
pub type Asker { input: io.Reader, can_edit: Bool, editors: Map<Text, prompt.Input> = Map() }

pub fn Asker.new() -> Asker {
  can_edit = Terminal.is_terminal(:input) and Terminal.is_terminal(:error)
  Asker { input: io.stdin(), can_edit }
}

pub fn no_mistake(_line: Str) -> Span? { none }

// Asks until `parse` has no complaint about the line, and returns what it made of it. `mistake`
// finds what to mark in a line that's still being typed.
pub fn Asker.ask<T: Owned>(
  edit self,
  question: Str,
  parse: readonly fn(Str) -> T fails Complaint,
  mistake: readonly fn(Str) -> Span? = no_mistake,
) -> T {
  label = "{question}: "
  loop {
    line = @next_line(label, typed => complaint_of(typed, parse), mistake)
    return parse(line) catch complaint {
      if complaint.span is some(span) { say(pointing_at(line, span)) }
      say(complaint.message)
      continue
    }
  }
}

pub fn say(text: Str) { io.print_error(text) }

fn complaint_of<T: Owned>(line: Str, parse: readonly fn(Str) -> T fails Complaint) -> Complaint? {
  _ = parse(line) catch complaint { return complaint }
  none
}

// Every answer comes through here, from a terminal or not.
fn Asker.next_line(
  edit self,
  label: Str,
  check: readonly fn(Str) -> Complaint?,
  mistake: readonly fn(Str) -> Span?,
) -> Text {
  @edit_line(label, check, mistake) else @read_line(label)
}

// Returns none if there's no terminal that can edit a line.
fn Asker.edit_line(
  edit self,
  label: Str,
  check: readonly fn(Str) -> Complaint?,
  mistake: readonly fn(Str) -> Span?,
) -> Text? {
  if not @can_edit { return none }
  edit editor = @editors.get_or_insert_by(label, () => prompt.Input.new(label, []))
  outcome = terminal.prompt(screen => with screen_io.ScreenIo = screen {
    editor.read(
      validate: (before, after) => validation(before + after, check),
      highlight: (before, after) => styles(before + after, check, mistake),
    ) catch _ {
      :interrupted
    }
  }) catch e {
    match e {
      terminal.NoTerminal(_) => return none
      screen_io.Interrupted(_) => fail Abandoned {}
      system.FsError(reason) => fail reason
    }
  }

  :text(line) = outcome else fail Abandoned {}
  line
}

fn validation(line: Str, check: readonly fn(Str) -> Complaint?) -> term_ui.Validation {
  complaint = check(line) else return :valid
  if complaint.span is some(span) and span.start < span.end {
    :invalid("Can't read \"{line[span.start..span.end]}\". {complaint.message}")
  } else {
    :invalid(complaint.message)
  }
}

// A line that can be read is green, and a mistake is red and underlined.
fn styles(
  line: Str,
  check: readonly fn(Str) -> Complaint?,
  mistake: readonly fn(Str) -> Span?,
) -> List<tui.StyledRange> {
  if check(line) is none {
    return [tui.StyledRange { start: 0, end: line.size, style: tui.Style { color: :green } }]
  }

  Span { start, end } = mistake(line) else return []
  [tui.StyledRange { start, end, style: tui.Style { color: :red, underline: true } }]
}

fn Asker.read_line(edit self, label: Str) -> Text {
  _ = Stderr.write(label.bytes)
  bytes = @input.read_line() else {
    say("")
    fail Abandoned {}
  }

  // Nothing else echoes an answer that comes from a pipe.
  line = bytes.utf8_lossy()
  if not Terminal.is_terminal(:input) { say(line) }
  line
}

// Returns the line, and under it a row of carets at the span.
fn pointing_at(line: Str, span: Span) -> Text {
  shown = line.replace("\t", " ")
  indent = " ".repeat(unicode.display_width(shown[..span.start]))
  carets = "^".repeat(max(unicode.display_width(shown[span.start..span.end]), 1))
  "  {shown}\n  {indent}{carets}"
}

expect pointing_at("SR\t–SS", Span { start: 3, end: 6 }) == "  SR –SS\n     ^"
expect pointing_at("SR", Span { start: 2, end: 2 }) == "  SR\n    ^"
