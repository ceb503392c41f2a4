import ./draft { plan }
import ./samples { between, dhaka, london, outcome, svalbard, sydney, tromso }

test "a part has its windows only on its weekdays" {
  expect outcome(london, "2703050000", "2703082359", "MON-FRI 0800-1200 1300-1700, SAT 0800-1200")
    == "5 0800-1200, 5 1300-1700, 6 0800-1200, 8 0800-1200, 8 1300-1700"
}

test "a window that would start on a day off isn't refused" {
  expect outcome(tromso, "2711250000", "2711282359", "MON-FRI SR-SS")
    == "25 0943-1119, 26 0956-1106"
  expect outcome(sydney, "2703010000", "2703031200", "MON-FRI SR-SS") == "1 1944-0831, 2 1945-0829"
  expect outcome(tromso, "2707260000", "2707282200", "MON-FRI SR-SS")
    == "26 2323-2204, 27 2339-2151"
}

test "a window's day is its UTC date, even where the local day differs" {
  expect outcome(sydney, "2703010000", "2703031200", "SUN MON SR-SS")
    .starts_with("The window of 2027-02-28")
  expect outcome(dhaka, "2703220000", "2703261300", "WED SR-SS") == "24 0000-1210, 24 2359-1211"
}

test "one part may have no window, but not all of them" {
  expect outcome(london, "2703010000", "2703052359", "SAT SUN 0800-1200")
    == "No window falls on the days asked for."
  expect outcome(london, "2703010000", "2703052359", "SAT SUN 0800-1200, TUE 0900-1000")
    == "2 0900-1000"
  expect outcome(dhaka, "2710221200", "2710222359", "FRI SR-SS")
    == "No window starts on 2027-10-22, the validity's only date."
}

test "the days aren't blamed if no other days would have a window" {
  line = each("", "MON-FRI ", "TUE ") + "SR+60-SS"
  expect outcome(tromso, "2707260000", "2707262359", line)
    == "No window starts on 2027-07-26, the validity's only date."
  expect outcome(svalbard, "2808240000", "2808242359", "THU SR+30-SS")
    == "No window starts on 2028-08-24, the validity's only date."
  expect outcome(tromso, "2707260000", "2707262359", "TUE 0800-1600")
    == "No window falls on the days asked for."
}

test "no window starts on an excepted date, but one may run on into it" {
  expect outcome(london, "2703242200", "2703290500", "2200-0500 EXC MAR 26")
    == "24 2200-0500, 25 2200-0500, 27 2200-0500, 28 2200-0500"
  expect outcome(tromso, "2711270000", "2711282359", "SR-SS EXC NOV 28").starts_with("27 ")
  expect outcome(london, "2703010000", "2703022359", "MON 0800-0900, TUE SR-SS EXC MAR 01-02")
    == "No window falls on the days asked for."
}

test "a date is excepted in every year" {
  typed = schedule.parse("0800-1200 EXC FEB 29 DEC 25")
  days = plan(london, between("2701010000", "2912312359"), typed).windows.map(each => each.day())
  expect days.size == 365 + 366 + 365 - 4
  expect not days.has(samples.day(each("2027-12-25", "2028-02-29", "2028-12-25", "2029-12-25")))
}

test "a date is excepted in the year before the validity too" {
  expect outcome(sydney, "2701010000", "2712312359", "SR-SS EXC DEC 31").starts_with("1 ")
}

test "an excepted date that the validity doesn't touch is named before any other fault" {
  expect outcome(london, "2703010000", "2703052359", "SAT SUN 0800-1200 EXC MAR 04-07 FEB 01")
    == "MAR 06 isn't in the validity."
  expect outcome(london, "2703010900", "2703060000", "0800-1200 EXC MAR 06")
    == "MAR 06 isn't in the validity."
  expect outcome(london, "2702010000", "2703312359", "0800-1200 EXC FEB 28-29")
    == "FEB 29 isn't in the validity."
  expect outcome(sydney, "2703010000", "2703031200", "SR-SS EXC FEB 28")
    == "FEB 28 isn't in the validity."
}
