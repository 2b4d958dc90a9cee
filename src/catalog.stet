// The county catalog, which the C library in county/ holds. catalog.c answers the port.
import glue
import grants
import ./grid { Point }

pub data Monument { id: Text, description: Text, at: Point }

// How well a monument's description fits a phrase, in percent. It's an int in C.
pub type Score = i32 where 1 <= it <= 100

// A monument that a note names has no score, since it wasn't fitted to any phrase.
pub data Candidate { monument: Monument, score: Score? }

pub foreign type Catalog

pub port Catalogs {
  Catalog.open(file: grants.Readable) -> Catalog fails glue.LibraryError

  // This lets a test spell out its own catalog, since the library can't see a test's simulated
  // disk.
  Catalog.of_csv(csv: Str) -> Catalog fails glue.LibraryError

  Catalog.checksum(self) readonly -> u64

  Catalog.find(self, id: Str) readonly -> Monument?
    guarded claim if result is some(monument) { monument.id == id }

  // Every monument within `radius` of `near` whose description fits the phrase, from west to east.
  Catalog.search(self, phrase: Str, near: Point, radius: Size) readonly -> List<Candidate>
    guarded claim every each in result { each.score is not none }
}
