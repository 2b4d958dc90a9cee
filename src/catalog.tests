// These tests call the real C library.
import ./grid { Point }
import ./lengths { foot, max_length }

test "a monument is found by its exact id" {
  catalog = Catalog.open(grants.readable("testdata/county.csv"))
  at = Point { east: 5_933_900_000, north: 5_933_400_000 }
  expect catalog.find("M-102") == Monument { id: "M-102", description: "pile of stones", at }
  expect catalog.find(each("M-10", "m-102", "M-102\0", "")) is none
}

test "a spreadsheet's quotes, line endings and byte-order mark are read" {
  catalog = Catalog.open(grants.readable("testdata/spreadsheet.csv"))
  near = Point { east: -foot / 2, north: 12_345_678 }
  far = Point { east: max_length, north: -max_length }
  expect catalog.find("A 1") == Monument { id: "A 1", description: "oak, 24\" across", at: near }
  expect catalog.find("B") == Monument { id: "B", description: "piñon", at: far }
}

fn refusal(file: grants.Readable) -> Text? {
  _ = Catalog.open(file) catch e { return e.message }
  none
}

test "a catalog with a fault is refused whole, and the line is named" {
  no_header = "line 1: expected the header id,easting,northing,description"
  expect refusal(grants.readable("testdata/refused/header.csv")) == no_header
  expect refusal(grants.readable("testdata/refused/empty.csv")) == no_header

  no_coordinate = "line 2: a coordinate has to be a number of feet, within a billion of 0"
  expect refusal(grants.readable("testdata/refused/number.csv")) == no_coordinate
  expect refusal(grants.readable("testdata/refused/far.csv")) == no_coordinate

  expect refusal(grants.readable("testdata/refused/cells.csv")) == "line 2: expected four cells"
  expect refusal(grants.readable("testdata/refused/quote.csv")) == "line 2: a quote isn't closed"
  expect refusal(grants.readable("testdata/refused/no_id.csv")) == "line 2: the id is empty"
  expect refusal(grants.readable("testdata/refused/latin1.csv")) == "line 2: the line isn't UTF-8"
  expect refusal(grants.readable("testdata/refused/zero.csv")) == "line 2: the line has a zero byte"
  expect refusal(grants.readable("testdata/refused/same_id.csv"))
    == "line 4: an earlier line has the same id"
}
