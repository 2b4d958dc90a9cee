// Here a crash is a panic in front of the real library. test/crash.py kills its process.
import sim
import ./catalog { Catalogs }
import ./lengths { max_length }

port Fate {
  is_crash_next() -> Bool
}

shared type Crashes { left: Int }

Crashes is Fate {
  fn is_crash_next(edit self) -> Bool {
    @left -= 1
    @left >= 0
  }
}

type Flaky {}

Flaky is Catalogs {
  forward open, of_csv, checksum

  fn find(self, catalog: Catalog, id: Str) -> Monument? {
    if Fate.is_crash_next() { panic("the library crashed") }
    catalog.find(id)
  }

  fn search(self, catalog: Catalog, phrase: Str, near: Point, radius: Size) -> List<Candidate> {
    if Fate.is_crash_next() { panic("the library crashed") }
    catalog.search(phrase, near, radius)
  }
}

fn Lookup.oaks(self) -> List<Text> {
  @search("an oak", Point { east: 0, north: 0 }, max_length).map(each => each.monument.id)
}

test "a search that crashes is asked again" {
  crash_count = each(0, 1, 2)
  sim.allow_panics(crash_count)
  lookup = Lookup.open(grants.readable("testdata/county.csv"))
  with Fate = Crashes { left: crash_count }, Catalogs = Flaky {} {
    expect lookup.oaks() == ["M-104", "M-105"]
  }
}

test "a search that keeps crashing fails, and the next one still works" {
  sim.allow_panics(3)
  lookup = Lookup.open(grants.readable("testdata/county.csv"))
  with Fate = Crashes { left: 3 }, Catalogs = Flaky {} {
    expect lookup.oaks() fails :crashed
    expect lookup.oaks() == ["M-104", "M-105"]
  }
}

test "no candidates are taken from a catalog that has changed" {
  lookup = Lookup.open(grants.readable("testdata/county.csv"))
  other = Catalog.open(grants.readable("testdata/spreadsheet.csv"))
  Catalogs.checksum.answer_next(other.checksum())
  expect lookup.oaks() fails :changed
}

test "an id is asked for three times" {
  sim.allow_panics(5)
  lookup = Lookup.open(grants.readable("testdata/county.csv"))
  with Fate = Crashes { left: 5 }, Catalogs = Flaky {} {
    expect lookup.find("M-105") fails :crashed
    expect lookup.find("M-105")?.description == "red oak"
  }
}

test "a catalog that has changed isn't trusted to have an id, or to lack one" {
  lookup = Lookup.open(grants.readable("testdata/county.csv"))
  other = Catalog.open(grants.readable("testdata/spreadsheet.csv"))
  Catalogs.checksum.answer_next(other.checksum())
  expect lookup.find(each("M-105", "M-999")) fails :changed
}

type Confused {}

Confused is Catalogs {
  forward open, of_csv, checksum

  fn find(self, catalog: Catalog, _id: Str) -> Monument? { catalog.find("M-104") }

  fn search(self, catalog: Catalog, phrase: Str, near: Point, radius: Size) -> List<Candidate> {
    catalog.search(phrase, near, radius).map(each => Candidate { ..each, score: none })
  }
}

test "a monument with another id is never taken for the one that was asked for" {
  sim.allow_panics(3)
  lookup = Lookup.open(grants.readable("testdata/county.csv"))
  with Catalogs = Confused {} { expect lookup.find("M-105") fails :crashed }
}

test "a search's candidate is never passed off as one that a note named" {
  sim.allow_panics(3)
  lookup = Lookup.open(grants.readable("testdata/county.csv"))
  with Catalogs = Confused {} { expect lookup.oaks() fails :crashed }
}
