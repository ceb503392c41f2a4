type Digits = Int where 1 <= it <= 4
type Listed = Int where 0 <= it <= max_listed

test "a whole code picks its aerodrome, unless it's just what a listed one is numbered" (
  number: Listed,
  digits: Digits,
  has_letter: Bool,
  count: Listed,
) {
  code = number.zero_pad(digits) + (if has_letter { "A" } else { "" })
  rows = List.filled_by(max_listed, at => "X{at},Farm,0,0\n").join("")
  aerodromes = catalog.parse("code,name,latitude,longitude\n{rows}{code},Glacier,60,9\n")
  listed = aerodromes.search("farm", count)

  var expected = copy code
  for index, aerodrome in listed {
    if code == "{index + 1}" { expected = aerodrome.code }
  }

  expect search(aerodromes, listed, code) is :chosen(picked) and picked.code == expected
}
