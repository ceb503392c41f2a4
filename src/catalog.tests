fn codes(typed: Str) -> Text {
  parse(built_in).search(typed, 4).map(each => each.code).join(" ")
}

fn identified(typed: Str) -> Text? { parse(built_in).identify(typed)?.code }

test "part of a code or a name finds aerodromes, in any case" {
  expect codes(each("london", "LONDON")) == "EGLC EGKK EGLL EGSS"
  expect codes("lfp").starts_with("LFPO LFPG")
  expect codes("qqq") == ""
}

test "a code, a label or the only name that has the text picks an aerodrome" {
  expect identified(each("egll", "EGLL London Heathrow", "HEATHROW")) == "EGLL"
  expect identified("zurich") == "LSZH"
  expect identified("tromso") == "ENTC"
}

test "nothing is picked if there's any doubt" {
  expect identified(each("", "london", "qqq")) is none
  expect codes("hthrw") == "EGLL" and identified("hthrw") is none
}

fn complaint(rows: Str) -> Text {
  _ = parse("code,name,latitude,longitude\n{rows}") catch e { return e.message }
  "accepted"
}

test "a bad catalog is refused" {
  expect complaint("NZSP,South Pole,-90,180\n") == "accepted"
  expect complaint("") == "there are no aerodromes in it"
  expect complaint("AAAA,One,1,1\naaaa,Two,2,2\n") == "the code AAAA is in it twice"
  expect complaint(each("A,a,90.1,0", "A,a,NaN,0")).contains("latitude")
  expect complaint(each("A,a,0,-181", "A,a,0,")).contains("longitude")
  expect complaint(each("A,\"a\nb\",0,0", "A,\u{1b}[8m,0,0")).contains("control characters")
  expect complaint(",a,0,0").contains("a code is letters, digits and dashes")
}
