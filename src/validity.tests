test "each form names the same minute" {
  line = each("2027-01-10 0630", " 2027-01-10   06:30 ", "2701100630")
  expect utc.format(parse_time(line)) == "2027-01-10 0630"
}

test "any time reads back" (minute: NoticeTime) { expect parse_time(utc.format(minute)) == minute }

test "the years are 2000 to 2099" {
  expect parse_time("2000-01-01 0000") == parse_time("0001010000")
  expect parse_time("2099-12-31 2359") == parse_time("9912312359")
  expect parse_time(each("1999-12-31 2359", "2100-01-01 0000")) fails :out_of_range
}

test "a mistake is named" {
  expect parse_time(each("", "2027-01-10", "10/01/2027 0600", "27011006", "éééé00")) fails :bad_form
  expect parse_time(each("2027-02-29 0600", "2713010600")) fails :no_such_date
  expect parse_time(each("2027-01-10 2400", "2701100660")) fails :bad_clock
}

test "a validity ends after it starts" {
  start = parse_time("2027-01-10 0600")
  expect parse_end(each("2027-01-10 0600", "2027-01-09 0700"), start) fails :not_after_start
  expect parse_end("2027-01-10 0601", start) == Validity { start, end: start + 1 }
}

test "a validity that ends at midnight doesn't touch the next day" {
  start = parse_time("2027-01-10 0600")
  expect "{utc.date(parse_end("2027-01-12 0000", start).last_day())}" == "2027-01-11"
  expect "{utc.date(parse_end("2027-01-12 0001", start).last_day())}" == "2027-01-12"
}
