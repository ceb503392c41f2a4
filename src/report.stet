// The table of windows that the person reviews.
import unicode
import ./catalog { Aerodrome }
import ./draft { Draft }
import ./utc

pub fn describe(aerodrome: Aerodrome) -> Text {
  north = degrees(aerodrome.latitude, "N", "S")
  east = degrees(aerodrome.longitude, "E", "W")
  "{aerodrome.label()} ({north} {east})"
}

fn degrees(angle: F64, positive: Str, negative: Str) -> Text {
  "{angle.abs().to_fixed(2)}{if angle < 0.0 { negative } else { positive }}"
}

pub fn windows_table(draft: Draft) -> Text {
  var rows: List<List<Text>> = [["Start (UTC)", "End (UTC)", "Length"]]
  for window in draft.windows {
    minutes = window.end - window.start
    length = "{minutes / 60}h {(minutes % 60).zero_pad(2)}m"
    rows.push([utc.format(window.start), utc.format(window.end), length])
  }

  unicode.format_table(rows, [:left, :left, :right])
}
