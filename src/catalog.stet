// The catalog of aerodromes, and searching it by code or name.
import csv
import text_search
import unicode
import extra/fuzzy
import ./sun { Latitude, Longitude, Position }

pub const built_in: Str = embed "aerodromes.csv"

type Code = Text where is_code(it), "a code is letters, digits and dashes"

fn is_code(text: Str) -> Bool {
  not text.is_empty() and text.bytes.all(byte => byte.is_letter() or byte.is_digit() or byte == '-')
}

// Names are printed among the questions, so one mustn't be able to add a line or change colors.
type Name = Text where it.bytes.all(byte => byte >= ' '), "a name can't have control characters"

pub data Aerodrome { code: Code, name: Name, latitude: Latitude, longitude: Longitude }

Aerodrome is csv.Csv

pub fn Aerodrome.position(self) -> Position {
  Position { latitude: @latitude, longitude: @longitude }
}

pub fn Aerodrome.label(self) -> Text { "{@code} {@name}" }

// `labels` has each aerodrome's label, so that a search at every key needn't build them.
pub type Catalog { aerodromes: List<Aerodrome>, labels: List<Text> }
  where labels.size == aerodromes.size

pub type BadCatalog { pub message: Text }

pub fn parse(text: Str) -> Catalog {
  aerodromes = csv.decode<Aerodrome>(text, ',') catch e { fail BadCatalog { message: "{e}" } }
  if aerodromes.is_empty() { fail BadCatalog { message: "there are no aerodromes in it" } }

  var codes = Set<Text>()
  for aerodrome in aerodromes {
    code = aerodrome.code.upper_ascii()
    if codes.has(code) {
      fail BadCatalog { message: "the code {code} is in it twice" }
    }

    codes.add(code)
  }

  labels = aerodromes.map(aerodrome => aerodrome.label())
  Catalog { aerodromes, labels }
}

// Returns up to `limit` aerodromes that have the typed letters in order, with the best first.
pub fn Catalog.search(self, typed: Str, limit: Int) -> List<Aerodrome> {
  // A capital would make the search case-sensitive, and notices are typed in capitals.
  query = fuzzy.query(unicode.lower(typed))
  query.best_match_indexes(@labels, limit).map(index => @aerodromes[index])
}

const icao_code_length = 4

// Returns the aerodrome if there's no doubt which is meant. Text as short as a code always leaves
// some, since a code that isn't in the catalog may be in another aerodrome's name. So do scattered
// letters.
pub fn Catalog.identify(self, typed: Str) -> Aerodrome? {
  coded = @aerodromes.first_where(each => each.code.equals_no_case_ascii(typed))
  if coded is some(aerodrome) { return aerodrome }
  if unicode.grapheme_count(typed) <= icao_code_length { return none }
  if @aerodromes.first_where(each => each.label() == typed) is some(aerodrome) { return aerodrome }

  [only] = @search(typed, 2) else return none
  if text_search.fold(only.label()).contains(text_search.fold(typed)) { only } else { none }
}
