// These tests call the real C library.
import sim
import ./calls { read_call }
import ./lengths { Unit, foot, max_length }
import ./option_values { read_length }

test "a monument is found by its exact id" {
  catalog = Catalog.open(grants.readable("testdata/county.csv"))
  at = Point { east: 5_933_900_000, north: 5_933_400_000 }
  expect catalog.find("M-102") == Monument { id: "M-102", description: "pile of stones", at }
  expect catalog.find(each("M-10", "m-102", "M-102\0", "")) is none
}

test "a spreadsheet's quotes, line endings and byte-order mark are read" {
  catalog = Catalog.open(grants.readable("testdata/spreadsheet.csv"))
  near = Point { east: -foot / 2, north: 12_345_678 }
  far = Point { east: max_length, north: -max_length }
  expect catalog.find("A 1") == Monument { id: "A 1", description: "oak, 24\" across", at: near }
  expect catalog.find("B") == Monument { id: "B", description: "piñon", at: far }
}

fn refusal(file: grants.Readable) -> Text? {
  _ = Catalog.open(file) catch e { return e.message }
  none
}

test "a catalog with a fault is refused whole, and the line is named" {
  no_header = "line 1: expected the header id,easting,northing,description"
  expect refusal(grants.readable("testdata/refused/header.csv")) == no_header
  expect refusal(grants.readable("testdata/refused/empty.csv")) == no_header

  no_coordinate = "line 2: a coordinate has to be a number of feet, within a billion of 0"
  expect refusal(grants.readable("testdata/refused/number.csv")) == no_coordinate
  expect refusal(grants.readable("testdata/refused/far.csv")) == no_coordinate

  expect refusal(grants.readable("testdata/refused/cells.csv")) == "line 2: expected four cells"
  expect refusal(grants.readable("testdata/refused/quote.csv")) == "line 2: a quote isn't closed"
  expect refusal(grants.readable("testdata/refused/no_id.csv")) == "line 2: the id is empty"
  expect refusal(grants.readable("testdata/refused/latin1.csv")) == "line 2: the line isn't UTF-8"
  expect refusal(grants.readable("testdata/refused/zero.csv")) == "line 2: the line has a zero byte"
  expect refusal(grants.readable("testdata/refused/same_id.csv"))
    == "line 4: an earlier line has the same id"
}

const origin = Point { east: 0, north: 0 }

// All that fit the phrase in testdata/county.csv.
fn in_county(phrase: Str) -> List<Candidate> {
  Catalog.open(grants.readable("testdata/county.csv")).search(phrase, origin, max_length)
}

fn ids(phrase: Str) -> List<Text> { in_county(phrase).map(each => each.monument.id) }

fn scores(phrase: Str) -> Text {
  in_county(phrase)
    .map(each => "{each.monument.id}:{each.score else panic("it has a score")}")
    .join(" ")
}

// The descriptions that fit the phrase, out of these.
fn fitting(phrase: Str, descriptions: [Str]) -> List<Text> {
  var csv = "id,easting,northing,description\n"
  for index, description in descriptions { csv.add("{index},0,0,{description}\n") }
  Catalog.of_csv(csv).search(phrase, origin, max_length).map(each => each.monument.description)
}

test "a phrase fits whatever its order, case, plurals and synonyms" {
  expect scores(each("the old stone pile", "A Heap of Rocks", "a “stone-pile”"))
    == "M-103:80 M-102:100"
  expect scores("a cairn") == "M-103:50 M-102:67"
}

test "one word in common isn't enough, unless it's the whole name" {
  expect scores("a large white oak") == "M-104:80"
  expect scores(each("an oak", "an oak tree")) == "M-104:50 M-105:67"
  expect scores("an iron pipe") == "M-106:100 M-107:80"
}

test "where a monument stands adds to its score, but doesn't make it a candidate" {
  expect scores("a stone pile near the spring") == "M-103:100 M-102:80"
  expect scores("a hickory at the fork of Mill Road") == ""
}

const names: List<Text> = [
  "a point",
  "a stone",
  "the stone pile",
  "an oak tree",
  "a red oak",
  "an iron pipe",
  "a post",
  "a 2 foot cedar post",
  "a 5/8 rod",
  "pipe No. 4",
]

const units: List<Text> = Unit.all.flat_map(unit => unit.words)

fn in_figures(number: u16) -> List<Text> {
  grouped = (1000 + Int(number)).with_commas()
  [
    "{number}",
    "{number}.05",
    ".{number}",
    grouped,
    "{grouped}.5",
    "{number}/8",
    "{number} 1/2",
    "{grouped} 3/16",
    "{number}½",
    "{number} ¼",
    "¾",
  ]
}

// Writes a distance in each of the ways that a call may, in turn. But its eighths may come to 1 or
// more, which only a phrase allows.
fn spellings(number: u16, unit: Str) -> List<Text> {
  var distances = List<Text>()
  for amount in in_figures(number) {
    for gap in ["", " ", " \t", ". "] {
      distances.push("{amount}{gap}{sim.one_of([unit, unit.upper_ascii(), "{unit}."])}")
    }
  }

  for distance in distances {
    expect (read_length(distance) is none) == (number >= 8 and distance.starts_with("{number}/8"))
  }

  distances
}

test "nothing after a name and a distance changes the candidates" (number: u16, rest: Text) {
  name = sim.one_of(names)
  for distance in spellings(number, sim.one_of(units)) {
    expect ids("{name} {distance} west of {sim.one_of(names)} {rest}") == ids(name)
  }
}

test "every unit that a call may use ends a name" {
  for unit in units { expect ids("a stake 2 {unit} west of a cedar post") == [] }
}

test "a fraction after a size begins a distance in any unit but feet" {
  start = each("4x4 1/2", "4x4½", "4-by-4 ⅝")
  for unit in units {
    expected: List<Text> = if Unit.foot.words.has(unit) { ["M-108"] } else { [] }
    expect ids(as_read("a {start} {unit} west of a cedar post")) == expected
  }
}

// A deed's phrase reaches the library through the reader, which changes its capitals and spaces.
fn as_read(phrase: Str) -> Text {
  call = read_call("north 1 rod to {phrase}") catch _ { panic("the test's call is readable") }
  :phrase(text) = call.target else panic("the test's call has a phrase")
  text
}

test "a foot mark does what \"feet\" does, in the deed and in the catalog" (number: u16) {
  name = sim.one_of(names)
  mark = sim.one_of(["'", "’", "′"])
  side = sim.one_of([" west", "west", "south", "SW", "S", " S", "±", " 6\" west"])
  for amount in in_figures(number) {
    witnessed = "{name} {amount}{mark}{side} of {sim.one_of(names)}"
    expect ids(witnessed) == ids(name) and ids(as_read(witnessed)) == ids(name)

    sized = "a {amount}{mark} cedar post"
    expect ids(sized) == ["M-108"] and ids(as_read(sized)) == ["M-108"]
  }
}

test "the size that opens a deed's phrase changes no candidate" {
  size = each("½\"", "1½” x 2¼”", "¾\u{2033} by 2′", "2½'' x 3½'", "½-inch", "1¼ in.")
  for name in ["pipe", "oak", "stone pile", "rebar"] {
    expect ids(as_read("a {size} {name}")) == ids(name)
  }
}

test "a size in a deed's phrase scores as its plain spelling" {
  (typed, plain) = each(
    ("⅝ inch", "5/8 inch"),
    ("1⅛\"", "1 1/8\""),
    ("5\u{2044}8", "5/8"),
    ("24\u{2011}inch", "24-inch"),
    ("½×¾", "1/2 x 3/4"),
    ("½“ x 24“", "1/2\" x 24\""),
  )
  for name in ["pipe", "oak", "stone pile"] {
    expect scores(as_read("a {typed} {name}")) == scores(as_read("a {plain} {name}"))
  }
}

const pieces: List<Text> = [
  "pipe", "Oak", "stone", "No. 7", "by", "2 in", "2 IN.", "4 x 4 in.", "½“", "1¾ in.", "⅝", "2 ft.",
  "15'", "15'S", "9 links", "(",
]

const marks: List<Text> = ["", " ", ".", ",", ";", ".,", ". ;", "\t", "\u{a0}"]

test "the reader changes no phrase's candidates or scores" (count: u8) {
  middle = List.filled_by(count % 4, _ => " {sim.one_of(pieces)}{sim.one_of(marks)}").join("")
  start = "{sim.one_of(marks)}{sim.one_of(["a pipe", "an oak", "4x4"])}{middle}"
  for piece in pieces {
    phrase = "{start} {piece}{sim.one_of(marks)}"
    expect scores(as_read(phrase)) == scores(phrase)
  }
}

test "a distance before a name doesn't hide the name" (number: u16) {
  for distance in spellings(number, sim.one_of(units)) {
    expect ids("an old {distance} cedar post") == ["M-108"]
  }
}

test "a name ends where the whole of a distance begins" {
  distance = each("2rods5links", "12-1/2 lks", "1 chain and 5 links", "7. 1/2 ft", "2ch½rod")
  expect ids("a stone {distance} west of a red oak") == ids("a stone")
  expect ids("a 2-1/2 foot cedar post") == ["M-108"]
}

test "a distance ends a name even if it begins inside a word" {
  expect ids("a point{each(" ±15 feet", " N45E20ft", "2 rods", "½ rod")} west of a red oak") == []
}

test "a distance ends a name even if a sign follows its unit at once" {
  expect ids("a stake 15 feet{each("±", "+/-", "»", "·")} west of a cedar post") == []
}

test "a comma, or \"by\" after a dash, ends a name that's only a size" {
  expect ids(each("a 2' x 2', 6\" west of a cedar post", "a 4x4—by 2 cedar posts")) == []
}

test "a number that isn't part of a distance stays in the name" {
  rest = each("", " 15 feet", " 1 1/2 rods", ", 1/2 rod", ",15 feet", ", foot of the hill")
  expect ids("stone 7{rest}") == []
}

test "a number before \"in\" in the midst of a name is no size, unless a point follows" {
  numbered = ["monument no. 12", "iron pin"]
  expect fitting("stone no. 12 in the field", numbered) == ["monument no. 12"]
  expect fitting("stone no. 12 in. high", numbered) == []
}

test "a witness with no distance in figures and a known unit is still part of the name" {
  how_far = each(
    "just",
    "fifteen feet",
    "15 inches",
    "15''",
    "15’’",
    "15′′",
    "15 '",
    "15's",
    "15-foot",
    "15 footsteps",
    "2 chênes",
  )
  expect ids("a stake {how_far} west of a cedar post") == ["M-108"]
}

test "a phrase that names nothing has no candidates" {
  expect scores(each("", "the old", "\0", ", ,")) == ""
}

test "a search reaches exactly as far as its radius" {
  catalog = Catalog.open(grants.readable("testdata/county.csv"))
  (east, north) = each((5, 0), (-5, 0), (0, 5), (3, -4))
  near = Point { east: (5071 + east) * foot, north: (4778 + north) * foot }
  expect catalog.search("post", near, 5 * foot).size == 1
  expect catalog.search("post", near, 5 * foot - 1).is_empty()
}

test "a search finds what a look at every monument does" (east: u8, north: u8, reach: u8) {
  catalog = Catalog.open(grants.readable("testdata/county.csv"))
  near = Point { east: (4800 + 8 * Int(east)) * foot, north: (4500 + 8 * Int(north)) * foot }
  radius = 8 * Int(reach) * foot
  expected = ["M-109", "M-103", "M-102"].filter_map(id => catalog.find(id)).filter(stone => {
    F64(stone.at.east - near.east).hypot(F64(stone.at.north - near.north)) <= F64(radius)
  })

  expect catalog.search("stone", near, radius).map(each => each.monument) == expected
}

test "no phrase crashes the library" (phrase: Text) { _ = scores(phrase) }

test "a distance with a no-break space in it ends a name" {
  expect ids("a stake 15\u{a0}feet west of a cedar post") == []
}

const nouns: [Str] = ["piñon", "niche", "palmetto", "cactus"]

// A deed's phrase arrives with only its ASCII letters in lower case.
test "an accented capital is the same as its small letter" {
  expect fitting("a piÑon", nouns) == ["piñon"]
}

test "a plural fits its singular, whether or not that ends in -e" {
  (plural, singular) = each(("niches", "niche"), ("palmettoes", "palmetto"), ("cactuses", "cactus"))
  expect fitting("two {plural}", nouns) == [singular]
}
