// Asks the catalog library in a way that survives its crashes. The library has a process of its
// own, and a crash there is a panic of the call that was waiting for it.
import grants
import reopen
import tasks
import ./catalog { Candidate, Catalog, Catalogs, Monument }
import ./grid { Point }

// A crash that comes back this many times in a row isn't likely to go away.
const max_attempts = 3

pub table Trouble | reason: Str {
  crashed         | "the catalog library kept failing, or couldn't reload the catalog"
  changed         | "the catalog's file had changed when it was reloaded after a crash"
}

Trouble is Shown {
  fn text(self) -> Text { @reason }
}

pub type Lookup { catalog: Catalog, checksum: u64 }

// After a crash, the catalog is loaded from its file again when it's next asked.
pub fn Lookup.open(file: grants.Readable) -> Lookup {
  catalog = reopen.after_crash(() => Catalog.open(file))
  checksum = despite_crashes(() => catalog.checksum())
  Lookup { catalog, checksum }
}

pub fn Lookup.find(self, id: Str) -> Monument? {
  claim if succeeds {
    any Catalogs.find(_, asked) returned found { asked == id and found == result }
  }

  claim if succeeds and result is some(monument) { monument.id == id }

  @ask_unchanged(() => @catalog.find(id))
}

pub fn Lookup.search(self, phrase: Str, near: Point, radius: Size) -> List<Candidate> {
  // The result is the whole of one answer from the library, to the very question that was asked.
  claim if succeeds {
    any Catalogs.search(_, asked, center, reach) returned found {
      asked == phrase and center == near and reach == radius and found == result
    }
  }

  @ask_unchanged(() => @catalog.search(phrase, near, radius))
}

// A file that was edited or cut short may lack a rival, and one deed mustn't mix two catalogs.
fn Lookup.ask_unchanged<R: Copy + Owned>(self, ask: concurrent fn() -> R) -> R {
  // The checksum is asked for last, so that it shows any reload that came before the answer.
  (answer, checksum) = despite_crashes(() => (ask(), @catalog.checksum()))
  if checksum != @checksum { fail Trouble.changed }
  answer
}

fn despite_crashes<R: Copy + Owned>(ask: concurrent fn() -> R) -> R {
  for _ in 0..max_attempts {
    return tasks.isolated(() => ask()) catch _ { continue }
  }

  fail Trouble.crashed
}
