// Requests take turns to read a family and work on it. This joins the SQL in family_rows.stet to
// the proved code that starts in family.stet, and is itself only tested.
import error
import semaphore
import tasks
import server/db { Tx }
import server/http
import ./access { Dog }
import ./family { Family }
import ./family_rows

// A family can be a whole breed. So only a few are worked on at once, which bounds the memory that
// they take, and leaves the database's other connections for the rest of the routes.
pub locked port Turns = semaphore.Semaphore

pub const max_at_once = 4

// For the routes that call `study`.
pub const route_options = http.Options { cpu: 5s, memory: 512 << 20, slow: :finish }

fn in_turn<R>(work: fn() -> R fails error.Error) -> R {
  semaphore.with_permit(Turns, 20s, work) catch tasks.CancelReason(_) {
    fail error.with_retry_after(error.unavailable("Too many reports are waiting."), 10s)
  }
}

// Reads the families of the dogs that `choose` returns, as they are at one moment, for `work`.
// An unknown `only_trait` is refused, unless `choose` refuses first.
pub fn study<R: Copy + Owned>(
  request: http.Request,
  choose: fn(edit Tx) -> List<Int> fails error.Error,
  work: pure fn(Family) -> R,
  only_trait: Int? = none,
) -> R {
  in_turn(() => {
    rows = db.snapshot(tx => family_rows.read(edit tx, choose(edit tx), only_trait))
    request.compute(() => work(Family(rows)))
  })
}

// Like `study`, for dogs in any number of families. `work` is given a few whole families at a time,
// all as they were at one moment, and what it has made of those before.
pub fn study_in_batches<R: Copy + Owned>(
  request: http.Request,
  choose: fn(edit Tx) -> List<Int> fails error.Error,
  take start: R,
  work: pure fn(Family, R) -> R,
) -> R {
  var made = start
  in_turn(() => db.long_snapshot(edit made, (tx, so_far) => {
    dog_ids = choose(edit tx)
    family_rows.read_in_batches(edit tx, dog_ids, rows => {
      so_far = request.compute(() => work(Family(rows), so_far))
    })
  }))

  made
}

pub fn study_dog<R: Copy + Owned>(
  request: http.Request,
  id: Int,
  work: pure fn(Family) -> R,
  only_trait: Int? = none,
) -> R {
  study(request, tx => [error.found(tx.find<Dog>(access.dogs(), id)).id.value], work, only_trait)
}
