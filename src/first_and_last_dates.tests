// Examples of the early, past and late slots that slots.stet describes.
import ./samples { dhaka, london, los_angeles, outcome, singapore, sydney, tromso }

test "a first or last day that misses the validity altogether is refused, and not dropped" {
  expect outcome(london, "2701101700", "2701122359", "SR-SS")
    .starts_with("The window of 2027-01-10")
  expect outcome(london, "2701100000", "2701120700", "SR-SS")
    .starts_with("The window of 2027-01-12")
}

test "a first day whose sunrise is on the UTC date before is refused, and not dropped" {
  expect outcome(sydney, "2701100000", "2701121000", "SR+30-SS")
    == "The window of 2027-01-09, 1925-0910, starts before the validity does, at 2027-01-10 0000."
  expect outcome(dhaka, "2710220000", "2710241300", "SR-SS")
    == "The window of 2027-10-21, 2359-1126, starts before the validity does, at 2027-10-22 0000."
  expect outcome(sydney, "2701100909", "2701111000", "SR-SS")
    .starts_with("The window of 2027-01-09")
  expect outcome(sydney, "2701100910", "2701111000", "SR-SS") == "10 1856-0910"
}

// 26 July is the last day of the midnight sun. It has no sunrise, and its sunset is at 2220.
test "a first day with no sunrise is refused, unless its window would already have ended" {
  expect outcome(tromso, each("2707260000", "2707262219"), "2707282200", "SR-SS")
    == "There's no sunrise on 2027-07-25: the sun stays up."
  expect outcome(tromso, "2707262220", "2707282200", "SR-SS") == "26 2323-2204, 27 2339-2151"
}

test "a first day whose window would be too long is refused" {
  expect outcome(sydney, "2707120000", "2707132059", "SR to next SR")
    == "The window of 2027-07-11 would last 24 hours or more: it would run from 2027-07-11 2100 "
      + "to 2027-07-12 2100."
  expect outcome(sydney, "2707122100", "2707132059", "SR to next SR") == "12 2100-2059"
}

test "any other fault is named before a first day whose window can't be made" {
  expect outcome(tromso, "2706100000", "2706122359", "SR-SS")
    == "There's no sunrise on 2027-06-10: the sun stays up."
  expect outcome(tromso, "2707260000", "2707282100", "SR-SS")
    == "The window of 2027-07-27, 2339-2151, ends after the validity does, at 2027-07-28 2100."
  expect outcome(dhaka, "2710220000", "2710222359", "SR to next SR")
    == "No window starts on 2027-10-22, the validity's only date."
}

test "the day before the validity has no window, even one that would run on into it" {
  expect outcome(london, "2701100000", "2701110900", "SS-SR") == "10 1614-0804"
  expect outcome(los_angeles, "2701100000", "2701110200", "SR-SS") == "10 1500-0103"
  expect outcome(singapore, "2701100000", "2701121200", "2300-SS") == "10 2300-1113, 11 2300-1113"
}

test "the last night may end on the validity's last morning" {
  expect outcome(london, "2701102200", "2701120600", "2200-0600") == "10 2200-0600, 11 2200-0600"
  expect outcome(sydney, "2701091800", "2701111000", "SR-SS") == "9 1855-0910, 10 1856-0910"
  expect outcome(london, "2701102200", "2701120559", "2200-0600")
    .starts_with("The window of 2027-01-11")
  expect outcome(london, "2701102200", "2701122359", "2200-0600")
    .starts_with("The window of 2027-01-12")
}

test "a window that ends at 0000 uses the date that begins then" {
  expect outcome(london, "2701100000", "2701111200", "2200-0000") == "10 2200-0000"
  expect outcome(london, "2701100000", "2701111200", "2200-2359")
    .starts_with("The window of 2027-01-11")
}

test "a validity can start or end between two sunrises of one date" {
  expect outcome(dhaka, "2703240000", "2703241300", "SR-SS") == "24 0000-1210"
  expect outcome(dhaka, "2703241300", "2703251300", "SR-SS") == "24 2359-1211"
}

// Windows start at 0001 and 2359 on the 11th.
test "both of the last date's windows may be left out" {
  expect outcome(london, "2703100000", "2703110001", "SR-385 to next SR-386") == "10 0003-0000"
}

test "if both of a lone window's starts on the first date are past, the second is named" {
  expect outcome(london, "2703112359", "2703122359", "SR-386-SR-385")
    == "The window of 2027-03-11, 2358-2359, starts before the validity does, at 2027-03-11 2359."
}

test "any number of windows may be left out on a first or last date that another uses" {
  line = "0600-0700 0800-0900 1200-1300 1500-1600 1700-1800"
  expect outcome(london, "2703011000", "2703011400", line) == "1 1200-1300"
  expect outcome(london, "2703011700", "2703020700", line) == "1 1700-1800, 2 0600-0700"
  expect outcome(london, "2703012200", "2703020600", "2200-0600 0800-0900 1000-1100")
    == "1 2200-0600"
}

test "a window that's partly outside isn't left out, and nor are all of a date's" {
  line = "0800-1200 1300-1700"
  expect outcome(london, "2703011100", "2703031200", line)
    == "The window of 2027-03-01, 0800-1200, starts before the validity does, at 2027-03-01 1100."
  expect outcome(london, "2703011400", "2703031200", line)
    .starts_with("The window of 2027-03-01, 1300-1700, starts before")
  expect outcome(london, "2703011800", "2703031200", line)
    .starts_with("The window of 2027-03-01, 0800-1200, starts before")
  expect outcome(london, "2703011210", "2703011250", line)
    .starts_with("The window of 2027-03-01, 0800-1200, starts before")
  expect outcome(london, "2703010000", "2703030700", line)
    .starts_with("The window of 2027-03-03, 0800-1200, ends after")
}

test "a first date's window that can't be made is refused, even if it would have ended" {
  expect outcome(tromso, "2712101300", "2712101700", "SR-1200 1300-1700")
    == "There's no sunrise on 2027-12-10: the sun stays down."
}

test "a window of another part can use a first or last date" {
  expect outcome(london, "2703051300", "2703060600", "0800-1200, FRI 2200-0600") == "5 2200-0600"
}
