import ./samples { NoticeDay, london, sydney }
import ./schedule { Hours }
import ./utc { ClockTime }
import ./validity { Validity }

test "a row has a window's weekday, start, end and length" (
  first: NoticeDay,
  from: ClockTime,
  to: ClockTime,
) {
  length = (to - from).floor_mod(1440)
  start = first * 1440 + from
  end = validity.NoticeTime.of(start + 1440 + length) else return
  if length == 0 { return }

  daily = samples.every_day(Hours { start: :clock(from), end: :clock(to) })
  lines = windows_table(draft.plan(london, Validity { start, end }, daily))
  expect lines.lines().size == 3
  for at, line in lines.lines()[1..] {
    cells = line.words().list()
    expect cells.size == 7
    weekday = utc.date(first + at).weekday()
    expect cells[0] == "MONTUEWEDTHUFRISATSUN"[weekday * 3 - 3..weekday * 3]
    expect validity.parse_time("{cells[1]} {cells[2]}") == start + at * 1440
    expect validity.parse_time("{cells[3]} {cells[4]}") == start + at * 1440 + length
    expect cells[5] == "{length / 60}h" and cells[6] == "{length % 60 / 10}{length % 10}m"
  }
}

test "a position names its hemispheres" {
  expect describe(Aerodrome {
    code: "YSSY",
    name: "Sydney",
    latitude: sydney.latitude,
    longitude: sydney.longitude,
  }) == "YSSY Sydney (33.95S 151.18E)"
}
