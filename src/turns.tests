import runtime
import tasks

type Seconds = Int where 0 <= it <= 30
type Several = Int where 1 <= it <= 12

// The library counts a fleet's scooters as one tenant and its manager as another, so four fleets
// are eight.
type BusyTenant = Int where 1 <= it <= 8
const other_tenant = 99

// Requests that arrive together, and each work for as long.
data Burst { tenant: Int, count: Int, arrives: Duration = 0s, lasts: Duration }

// When a request's work began and ended, since the first could have arrived.
data Span { tenant: Int, from: Duration, until: Duration }

// Returns a span for each request that wasn't refused.
fn serve(bursts: [Burst]) -> List<Span> {
  began = Clock.monotonic()
  requests = bursts.flat_map(burst => List.filled(burst.count, burst))
  spans = tasks.map_index(requests.size, max_tasks: 1 + requests.size, i => {
    Burst { tenant, arrives, lasts, .. } = requests[i]
    runtime.set_tenant(tenant)
    _ = tasks.sleep(arrives)
    span = in_turn(() => {
      from = Clock.monotonic() - began
      _ = tasks.sleep(lasts)
      Span { tenant, from, until: Clock.monotonic() - began }
    })

    // It starts, or else is refused, once it has waited 10 s at most.
    expect (span?.from else Clock.monotonic() - began) - arrives < 10.1s
    span
  })

  spans.filter_map(span => span)
}

fn most_at_once(spans: [Span]) -> Int {
  spans.map(one => spans.count(other => other.from <= one.from < other.until)).max() else 0
}

test "whatever four fleets ask for, another's quick requests are all done at once" (
  asked: List<(BusyTenant, Several, Seconds, Seconds)>,
  count: Several,
  late: Seconds,
) {
  busy = asked.map(((tenant, several, arrives, lasts)) => {
    Burst { tenant, count: several, arrives: 1s * arrives, lasts: 1s * lasts }
  })

  quick = Burst { tenant: other_tenant, count, arrives: 1s * late + 500ms, lasts: 10ms }
  spans = serve(busy + [quick])
  expect spans.count(span => span.tenant == other_tenant and span.until < quick.arrives + 200ms)
    == count

  // Each pack that's being made takes memory.
  expect most_at_once(spans) <= 16
  for tenant in 1..=8 {
    expect most_at_once(spans.filter(span => span.tenant == tenant)) <= 4
  }
}

test "one fleet alone always has four turns for its scooters, and four for its manager" (
  counts: (Several, Several),
) {
  spans = serve([
    Burst { tenant: 1, count: counts.0, lasts: 2s },
    Burst { tenant: 2, count: counts.1, lasts: 3s },
  ])

  for (tenant, count, lasts) in [(1, counts.0, 2s), (2, counts.1, 3s)] {
    starts = spans.filter(span => span.tenant == tenant).map(span => span.from).sorted()
    expect starts.size == count
    for i, start in starts { expect start < lasts * (i / 4) + 10ms }
  }
}
