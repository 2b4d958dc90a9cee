// Asks the catalog library in a way that survives its crashes. The library has a process of its
// own, and a crash there is a panic of the call that was waiting for it.
import grants
import reopen
import tasks
import ./catalog { Catalog }
import ./grid { Point }
import ./matching { Candidate, Monument }

// A crash that comes back this many times in a row isn't likely to go away.
const max_attempts = 3

pub table Trouble | reason: Str {
  crashed         | "the catalog library kept failing, or couldn't reload the catalog"
}

pub type Lookup { catalog: Catalog }

// After a crash, the catalog is loaded from its file again when it's next asked.
pub fn Lookup.open(file: grants.Readable) -> Lookup {
  Lookup { catalog: reopen.after_crash(() => Catalog.open(file)) }
}

pub fn Lookup.find(self, id: Str) -> Monument? { despite_crashes(() => @catalog.find(id)) }

pub fn Lookup.search(self, phrase: Str, near: Point, radius: Size) -> List<Candidate> {
  despite_crashes(() => @catalog.search(phrase, near, radius))
}

fn despite_crashes<R: Copy + Owned>(ask: concurrent fn() -> R) -> R {
  for _ in 0..max_attempts {
    return tasks.isolated(() => ask()) catch _ { continue }
  }

  fail Trouble.crashed
}
