import ./samples { dhaka, london, outcome, tromso }

test "windows may touch both ends of the validity" {
  expect outcome(london, "2701100800", "2701121600", "0800-1600")
    == "10 0800-1600, 11 0800-1600, 12 0800-1600"
  expect outcome(london, "2701100000", "2701120000", "SR+30-SS") == "10 0835-1614, 11 0834-1615"
}

test "a minute outside is refused, with its date" {
  expect outcome(london, "2701100801", "2701121600", "0800-1600")
    == "The window of 2027-01-10, 0800-1600, starts before the validity does, at 2027-01-10 0801."
  expect outcome(london, "2701100800", "2701121559", "0800-1600")
    == "The window of 2027-01-12, 0800-1600, ends after the validity does, at 2027-01-12 1559."
}

test "windows that overlap are refused" {
  until = each("2702112359", "2702122359")
  expect outcome(london, "2702100000", until, "SR to next 0725")
    == "The window of 2027-02-10, 0726-0725, and that of 2027-02-11, 0724-0725, overlap."
}

test "a window may start at the minute when the one before it ends" {
  expect outcome(london, "2703100000", "2703120624", "SR to next SR")
    == "10 0628-0626, 11 0626-0624"
}

test "an overlap is named after its later window's other faults, and before any later day's" {
  expect outcome(london, "2703100000", "2703120624", "SR-1 to next SR")
    == "The window of 2027-03-10, 0627-0626, and that of 2027-03-11, 0625-0624, overlap."
  expect outcome(london, "2703100000", "2703120623", "SR-1 to next SR")
    == "The window of 2027-03-11, 0625-0624, ends after the validity does, at 2027-03-12 0623."
}

test "a day's windows are put in order, and those that touch stay separate" {
  expect outcome(london, "2703010000", "2703022359", "1200-1700 0800-1200")
    == "1 0800-1200, 1 1200-1700, 2 0800-1200, 2 1200-1700"
}

test "windows that start together overlap, in the order typed" {
  expect outcome(london, "2703010000", "2703012359", "0800-1200 0800-0900")
    == "The window of 2027-03-01, 0800-1200, and that of 2027-03-01, 0800-0900, overlap."
  expect outcome(london, "2703010000", "2703012359", "0800-1200 0800-1200")
    == "The window of 2027-03-01, 0800-1200, and that of 2027-03-01, 0800-1200, overlap."
}

test "windows of different parts may touch, but not overlap" {
  expect outcome(london, "2703010000", "2703072359", "FRI 2200-0600, SAT 0500-0900")
    == "The window of 2027-03-05, 2200-0600, and that of 2027-03-06, 0500-0900, overlap."
  expect outcome(london, "2703010000", "2703072359", "FRI 2200-0600, SAT 0600-0900")
    == "5 2200-0600, 6 0600-0900"
}

test "the first date with no sunrise is named" {
  expect outcome(tromso, "2711200000", "2712100000", "SR-SS")
    == "There's no sunrise on 2027-11-28: the sun stays down."
  expect outcome(tromso, "2706100000", "2706200000", "SR-SS")
    == "There's no sunrise on 2027-06-10: the sun stays up."
}

test "a missing event is named by its local day, if its UTC date has another" {
  troll = Position { latitude: -71.96, longitude: 2.45 }
  expect outcome(troll, "2711100000", "2711102359", "SR-1200")
    == "There's no sunrise for the local day of 2027-11-11: the sun stays up."
  expect outcome(troll, "2701310000", "2702012359", "1200-SS")
    == "There's no sunset for the local day of 2027-01-31: the sun stays up."
  expect outcome(troll, "2712010000", "2712022359", "SR-1200")
    == "There's no sunrise on 2027-12-01: the sun stays up."
}

test "a validity may end just before the polar night" {
  expect outcome(tromso, "2711260000", "2711272359", "SR-SS").count(", ") == 1
}

test "the day on which a window closes up is named" {
  expect outcome(london, "2712100000", "2712200000", "SR-0800")
    == "The window of 2027-12-14 wouldn't end after it starts: it would run from 2027-12-14 0800 "
      + "to 2027-12-14 0800."
}

// The sunset of 23 October is within seconds of 1126, and our formula puts it just before.
test "a sunrise that drifts across midnight UTC is neither lost nor doubled" {
  expect outcome(dhaka, "2703210000", "2703251300", "SR-SS")
    == "21 0003-1209, 22 0002-1210, 23 0001-1210, 24 0000-1210, 24 2359-1211"
  expect outcome(dhaka, "2710211200", "2710251300", "SR-SS")
    == "21 2359-1126, 23 0000-1125, 24 0000-1125, 25 0001-1124"
  expect outcome(dhaka, "2710221200", "2710222359", "SR-SS")
    == "No window starts on 2027-10-22, the validity's only date."
}
