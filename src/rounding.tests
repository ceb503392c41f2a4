import ./samples { dhaka, london, outcome }

test "ROUND moves each time by the sun inward, with its offset, and no clock time" {
  expect outcome(london, "2701100000", "2701102359", "SR+7-1207 1252-SS-7 ROUND 15")
    == "10 0815-1207, 10 1252-1600"
  expect outcome(london, "2701100000", "2701102359", "0803-0804 ROUND 30") == "10 0803-0804"
}

test "a clock time stays even on a day when the sun gives another part the same time" {
  expect outcome(london, "2712060000", "2712072359", "MON 1300-SS, TUE 1300-1554 ROUND 15")
    == "6 1300-1545, 7 1300-1554"
}

test "a schedule that's refused without ROUND is refused with it, in the same words" {
  (from, until, line) = each(
    ("2701100810", "2701102359", "SR-SS"),
    ("2701100000", "2701101610", "SR-SS"),
    ("2701100000", "2701102359", "0700-0810 SR-SS"),
    ("2701100000", "2701112359", "SR to next 0805"),
    ("2701100000", "2701111000", "SR-SR+5 0900-1100"),
    ("2701100000", "2701102359", "MON SR-SS"),
    ("2701100000", "2701102359", "SR-SS EXC JAN 11"),
  )
  refusal = outcome(london, from, until, line)
  expect refusal.ends_with(".") and outcome(london, from, until, "{line} ROUND 15") == refusal
}

test "a window that rounding closes up is refused, and not dropped" {
  expect outcome(london, "2701100000", "2701112359", "SR-SR+20 1200-SS ROUND 30")
    == "The window of 2027-01-10, 0805-0825, wouldn't end after it starts once it's rounded: it "
      + "would run from 2027-01-10 0830 to 2027-01-10 0800."
  expect outcome(london, "2701100000", "2701102359", "SR-0815 ROUND 15")
    .starts_with("The window of 2027-01-10, 0805-0815, wouldn't end after it starts")
  expect outcome(london, "2701100000", "2701102359", "SR-0816 ROUND 15") == "10 0815-0816"
}

test "a start that rounding moves to a day off for its part is refused" {
  expect outcome(dhaka, "2703220000", "2703271300", "MON-FRI SR-SS ROUND 15")
    == "The window of 2027-03-26, 2357-1212, would start on a day off once it's rounded, at "
      + "2027-03-27 0000."

  line = each("SR-SS EXC MAR 25", "WED SR-SS, THU 1300-1400")
  expect outcome(dhaka, "2703240000", "2703251400", "{line} ROUND 5")
    .starts_with("The window of 2027-03-24, 2359-1211, would start on a day off")
}

test "a window that both closes up and moves to a day off is said to close up" {
  expect outcome(dhaka, "2703261300", "2703271300", "FRI SR-SR+10 ROUND 15")
    == "The window of 2027-03-26, 2357-0007, wouldn't end after it starts once it's rounded: it "
      + "would run from 2027-03-27 0000 to 2027-03-27 0000."
  expect outcome(dhaka, "2703261300", "2703271300", "FRI SR-SR+20 ROUND 15")
    == "The window of 2027-03-26, 2357-0017, would start on a day off once it's rounded, at "
      + "2027-03-27 0000."
}

const moved_from_sunday =
  "The window of 2027-03-28, 2355-1212, starts on a day off, but would start "
    + "on a working day once it's rounded, at 2027-03-29 0000."

test "a start that rounding moves from a day off is refused, if its window is in the validity" {
  line = "MON-FRI SR-SS ROUND 15"
  from = each("2703280000", "2703290000", "2703291159")
  expect outcome(dhaka, from, "2704011300", line) == moved_from_sunday
  expect outcome(dhaka, "2703291200", "2704011300", line)
    == "30 0000-1200, 31 0000-1200, 1 0000-1200"
  expect outcome(dhaka, "2703281300", "2703301300", "SR-SS EXC MAR 28 ROUND 15")
    == moved_from_sunday
  expect outcome(dhaka, "2703240000", "2703261300", "THU FRI SR-SS ROUND 15")
    .starts_with("The window of 2027-03-24, 2359-1211, starts on a day off, but")
}

test "a start that rounding moves from a day off is refused even on the night before the validity" {
  line = "MON-FRI SS+365-SR"
  expect outcome(london, "2703080000", "2703101200", line) == "8 2358-0631, 10 0000-0628"
  expect outcome(london, "2703080000", "2703101200", "{line} ROUND 5")
    == "The window of 2027-03-07, 2357-0633, starts on a day off, but would start on a working day "
      + "once it's rounded, at 2027-03-08 0000."
}

test "a start that stays on its day off isn't refused" {
  expect outcome(dhaka, "2703280000", "2704011300", "MON-FRI SR-SS ROUND 5")
    == "29 2355-1210, 30 2355-1210, 31 2355-1210"
  expect outcome(dhaka, "2703280000", "2704011300", "MON-FRI 0000-SS ROUND 15")
    == "29 0000-1200, 30 0000-1200, 31 0000-1200, 1 0000-1200"
}

test "of rounding's faults, the first by exact start is named, with ties in the order typed" {
  expect outcome(dhaka, "2703280000", "2704031300", "MON-FRI SR-SS ROUND 15") == moved_from_sunday
  expect outcome(dhaka, "2703220000", "2703301300", "MON-FRI SR-SS ROUND 15")
    .starts_with("The window of 2027-03-26, 2357-1212, would start on a day off")
  expect outcome(dhaka, "2703281300", "2703301300", "MON SR-SS, SUN SR-SS ROUND 15")
    == moved_from_sunday
  expect outcome(dhaka, "2703281300", "2703301300", "SUN SR-SS, MON SR-SS ROUND 15")
    .starts_with("The window of 2027-03-28, 2355-1212, would start on a day off")
  expect outcome(dhaka, "2703280000", "2704011200", "MON-FRI SR-SS ROUND 15")
    .starts_with("The window of 2027-03-31, 2352-1214, ends after the validity does")
}

test "rounding may end a window on a day off" {
  expect outcome(london, "2701100000", "2701112359", "SUN SS-SR ROUND 15") == "10 1615-0800"
}
