// The table of windows that the person reviews.
import unicode
import ./catalog { Aerodrome }
import ./draft { Draft }
import ./reading
import ./utc
import ./window { Window }

pub fn describe(aerodrome: Aerodrome) -> Text {
  north = degrees(aerodrome.latitude, "N", "S")
  east = degrees(aerodrome.longitude, "E", "W")
  "{aerodrome.label()} ({north} {east})"
}

fn degrees(angle: F64, positive: Str, negative: Str) -> Text {
  "{angle.abs().to_fixed(2)}{if angle < 0.0 { negative } else { positive }}"
}

// The row reads as the window's weekday, its start and its end.
spec fn shows(row: [Text], shown: Window) -> Bool {
  row.size == 4
    and reading.weekday_in(row[0]) == reading.weekday_on(shown.start.floor_div(1440))
    and reading.minute_in(row[1]) == shown.start
    and reading.minute_in(row[2]) == shown.end
}

pub fn windows_table(draft: Draft) -> Text {
  // Below the heading, there's a row for each window, in order, and no other.
  claim last unicode.format_table(laid_out, _) returned lines
    and result == lines
    and laid_out.size == draft.windows.size + 1
    and every at, each in draft.windows { shows(laid_out[at + 1], each) }

  var rows: List<List<Text>> = [["Day", "Start (UTC)", "End (UTC)", "Length"]]
  for at, window in draft.windows {
    invariant rows.size == at + 1 and every i in 0..at { shows(rows[i + 1], draft.windows[i]) }

    minutes = window.end - window.start
    length = "{minutes / 60}h {(minutes % 60).zero_pad(2)}m"
    weekday = utc.weekday(window.day())
    rows.push([weekday.word, utc.format(window.start), utc.format(window.end), length])
  }

  unicode.format_table(rows, [:left, :left, :left, :right])
}
