// Shares the processor among fleets. A pack or a page of statuses can take seconds to work out, and
// without turns, one fleet that asked for many would hold up every other's check-ins.
//
// There are 16 turns in all: 10 first turns, and 6 spare ones. Each may take 25 MB of memory, so
// there are no more.
import error
import server/http { Request }
import server/slots
import ./state { State, database }

// A fleet's scooters are one tenant, and its manager is another.
const max_per_tenant = 4

// Work that has started isn't interrupted, so a newcomer needs a turn that the busy can't take. A
// tenant may hold only one of these, so it takes five fleets to hold them all.
const first_turns = 10

// These are just enough for both of one fleet's tenants to have all of their turns.
const spare_turns = slots.Limit { name: "spare turns", max_per_key: 2 * (max_per_tenant - 1) }

// The library keeps a set of slots for each key. All tenants share one set of spare turns, so they
// all give this key.
const everyone = ""

const max_wait = 10s

// For the routes that take turns. With a time limit of its own, a request that's waiting doesn't
// hold one of the server's few slots for quick ones, and long work isn't stopped when it's busy.
// That work may use 40 times `cpu` in all, which has to outlast the time limit.
pub const options = http.Options { time_limit: 30s, cpu: 1s }

// Like `database.read`, once it's the caller's turn.
pub fn read<T: Copy + Owned>(request: Request, work: pure fn(State) -> T fails error.Error) -> T {
  in_turn(() => database.read(request, work))
    else fail error.with_retry_after(error.new(429, code: "busy"), max_wait)
}

// Returns none if no turn came in time.
fn in_turn<T, E>(work: fn() -> T fails E) -> T? fails E {
  until = Clock.monotonic() + max_wait

  // A tenant's other requests wait here, in order. This sets no limit on all tenants together.
  try slots.run_when_free("tenants", () => Int.max_value(), max_wait, max_per_tenant, () => {
    in_first_turn(0s, work)
      else slots.try_run(spare_turns, everyone, work)
      else in_first_turn(until - Clock.monotonic(), work)
  })
}

fn in_first_turn<T, E>(wait: Duration, work: fn() -> T fails E) -> T? fails E {
  slots.run_when_free("first turns", () => first_turns, wait, max_per_tenant: 1, work)
}
