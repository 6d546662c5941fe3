// Shares the processor among fleets. A pack or a page of statuses can take seconds to work out, and
// without turns, one fleet that asked for many would hold up every other's check-ins.
import error
import server/http { Request }
import server/slots
import ./state { State, database }

const max_at_once = 16
const max_per_fleet = 4  // for its scooters, and as many again for its manager
const max_wait = 10s

// For the routes that take turns. With a time limit of its own, a request that's waiting doesn't
// hold one of the server's few slots for quick ones, and long work isn't stopped when it's busy.
// That work may use 40 times `cpu` in all, which has to outlast the time limit.
pub const options = http.Options { time_limit: 30s, cpu: 1s }

// Like `database.read`, once it's the caller's turn.
pub fn read<T: Copy + Owned>(request: Request, work: pure fn(State) -> T fails error.Error) -> T {
  in_turn(() => database.read(request, work))
    else fail error.with_retry_after(error.new(429, code: "busy"), max_wait)
}

// A turn that comes free goes to the fleet that has the fewest. Returns none if none came in time.
fn in_turn<T, E>(work: fn() -> T fails E) -> T? fails E {
  slots.run_when_free("turns", () => max_at_once, max_wait, max_per_fleet, work)
}
