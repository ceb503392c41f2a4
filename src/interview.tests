type Digits = Int where 1 <= it <= 4
type Listed = Int where 0 <= it <= max_listed

test "a whole code picks its aerodrome, unless it's just what a listed one is numbered" (
  number: Listed,
  digits: Digits,
  has_letter: Bool,
  count: Listed,
) {
  code = number.zero_pad(digits) + (if has_letter { "A" } else { "" })
  rows = List.filled_by(max_listed, at => "X{at},Farm,0,0\n").join("")
  aerodromes = catalog.parse("code,name,latitude,longitude\n{rows}{code},Glacier,60,9\n")
  listed = aerodromes.search("farm", count)

  var expected = copy code
  for index, aerodrome in listed {
    if code == "{index + 1}" { expected = aerodrome.code }
  }

  expect search(aerodromes, listed, code) is :chosen(picked) and picked.code == expected
}

// These labels are short, or have characters of several bytes or several code points.
const odd_rows = "Q,Z,0,0\nXX01,Ærøskøbing,0,0\nXX02,Ny-A\u{30a}lesund,0,0\n"

test "any short piece of a label is listed, unless it's a whole code" {
  aerodromes = catalog.parse(catalog.built_in + odd_rows)
  everywhere = aerodromes.search("", 100)
  expect everywhere.size == 76
  for aerodrome in everywhere {
    characters = unicode.graphemes(aerodrome.label()).map(each => "{each}")
    for from in 0..characters.size {
      for size in 1..=4 {
        typed = characters[from..].first_items(size).join("").trim()
        if typed.is_empty() { continue }

        named = everywhere.first_where(each => each.code == typed.upper_ascii())
        picked: Text? = match search(aerodromes, [], typed) {
          :chosen(chosen) => chosen.code
          :candidates(_) => none
        }

        expect (typed, picked) == (typed, named?.code)
      }
    }
  }
}
