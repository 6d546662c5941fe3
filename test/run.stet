// Tries the built server at its largest sizes, on real sockets and files.
//
// It runs in an empty folder, with the program's path in PROGRAM, a free port in PORT, and its
// address in URL.
//
// Each `try_` function starts and ends its own server. Most use the largest fleet, which is slow to
// set up, but each chooses that fleet's settings and has its own scooter. So any of them can be
// left out, and they can run in any order.
import exec
import json { Json }
import random
import settings
import tasks
import unix
import web

data Login is Json { name: Text, password: Text }
data Joined is Json { token: Text }

data Fleet is Json {
  top_speed: Int,
  default_speed: Int,
  reach: Int,
  min_reach: Int? = none,
  max_extra_percent: Int? = none,
}

data Window is Json { from: Text, until: Text }
data Rect is Json { min_x: Int, min_y: Int, max_x: Int, max_y: Int }
data Zone is Json { name: Text, speed: Int, hours: Window, rectangles: List<Rect> }
data Saved is Json { id: Text }
data Registered is Json { id: Text, key: Text }
data CheckIn is Json { offered: Text }
data Scooter is Json { status: Text, last_check_in: CheckIn }
data Pack is Json { bytes: List<u8> }
data Answer is Json { pack_id: Text, reach: Int, pack: Pack? }
data Scooters is Json { scooters: List<Saved>, next: Text? }

// Starts the server, and waits until it says that it's ready.
fn start() -> exec.Child {
  program = settings.program("PROGRAM") else panic("PROGRAM isn't set")
  options = exec.Start { output: :pipe, error: :inherit, overrides: exec.any_environment() }
  :started(server) = exec.start(program, options) else panic("the server didn't start")
  if Exec.stream(server, :output)?.next() is none { panic("the server didn't start") }
  server
}

fn stop_cleanly(server: exec.Child) {
  // On Windows, :term is a kill.
  stopped = exec.stop(server, :term, 10s)
  if stopped is not :exited(0) and Process.system() is not :windows {
    panic("the server didn't stop cleanly")
  }
}

fn signed_in(url: Url, token: Str) -> web.Client {
  web.Client { site: web.site(url), timeout: 60s, auth: web.bearer_from_secret(copy token, url) }
}

fn join(url: Url, name: Str) -> web.Client {
  login = json.encode(Login { name, password: "a long password" })
  signed_in(url, web.Client { site: web.site(url) }.post_json<Joined>("/join", login).token)
}

fn clock_time(minute: Int) -> Text {
  "{(minute / 60 % 24).zero_pad(2)}:{(minute % 60).zero_pad(2)}"
}

// Its strokes are all inside one pack's coverage, and its hours are unlikely to be another's.
fn random_zone(edit rng: random.Rng, strokes: Size) -> Text {
  var rectangles = List<Rect>()
  for _ in 0..strokes {
    (x, y) = (rng.below(188), rng.below(188))
    rectangles.push(Rect { min_x: x, min_y: y, max_x: x + rng.below(4), max_y: y + rng.below(4) })
  }

  from = rng.below(1_440)
  hours = Window { from: clock_time(from), until: clock_time(from + 1 + rng.below(1_439)) }
  json.encode(Zone { name: "zone", speed: rng.below(25), hours, rectangles })
}

// Returns the reply's status, or none if no reply came.
fn status_of_post(client: web.Client, path: Url, body: json.Whole) -> Int? {
  sent = client.send(path, web.Request { method: "POST", body: :json(body) })
  if sent is :response(reply) { Int(reply.status) } else { none }
}

fn expect_full(manager: web.Client, path: Url, body: json.Whole) {
  if status_of_post(manager, path, body) != 409 { panic("a quota wasn't kept") }
}

fn set_fleet(manager: web.Client, chosen: Fleet) {
  _ = manager.request("/fleet", web.Request { method: "PUT", body: :json(json.encode(chosen)) })
}

const widest = Fleet { top_speed: 25, default_speed: 5, reach: 64 }

// No candidate meets a limit of 0, so all seven are made.
const every_reach = Fleet { ..widest, min_reach: 1, max_extra_percent: 0 }

// Draws 2,000 zones with 100,000 strokes, and one of them is as large as a zone may be.
fn draw_largest_city(manager: web.Client) {
  set_fleet(manager, widest)

  var rng = random.new(1)
  for strokes in [10_000, 90] + List.filled(1_998, 45) {
    _ = manager.post_json<Saved>("/zones", random_zone(edit rng, strokes))
  }

  expect_full(manager, "/zones", random_zone(edit rng, 1))
}

fn register(manager: web.Client) -> Registered {
  manager.post_json<Registered>("/scooters", `{"name":"SN"}`)
}

// The last one is also the last to be listed.
fn register_largest_fleet(manager: web.Client) -> List<Registered> {
  var fleet = tasks.map_index(9_999, max_tasks: 8, _ => register(manager))
  fleet.push(register(manager))
  expect_full(manager, "/scooters", `{"name":"SN"}`)
  fleet
}

// The zones are all around x = 100.
fn report(memory: Int, carried: Str? = none, x: Int = 100, page_size: Int? = none) -> Text {
  position = json.object().put("x", x).put("y", 100)
  said = json.object().object("position", position).put("memory", memory).put("pack", carried)
  said.put("page_size", page_size).finish()
}

// Fails unless the check-in is answered.
fn check_in(scooter: web.Client, body: json.Whole) -> Answer {
  scooter.post_json<Answer>("/check-in", body)
}

fn check_in_status(scooter: web.Client, body: json.Whole) -> Int? {
  status_of_post(scooter, "/check-in", body)
}

data Busy { manager: web.Client, scooters: List<web.Client> }

fn busy_fleet(url: Url, name: Str) -> Busy {
  manager = join(url, name)
  draw_largest_city(manager)
  set_fleet(manager, every_reach)
  Busy { manager, scooters: List.filled_by(4, _ => signed_in(url, register(manager).key)) }
}

// Four check-ins and four previews at once, which each take seconds.
fn Busy.ask_for_large_packs(self) {
  tasks.each_index(8, i => {
    if @scooters.get(i) is some(scooter) {
      _ = check_in_status(scooter, report(524_288))
    } else {
      _ = @manager.send("/preview?x=100&y=100&memory=524288", web.Request {})
    }
  })
}

// A small fleet checks in while four others are busy. The server is then killed, to end their work.
fn try_crowding(url: Url) {
  var server = start()
  crowd = tasks.map_index(4, i => busy_fleet(url, "busy{i}"))
  manager = join(url, "small")
  var rng = random.new(3)
  _ = manager.post_json<Saved>("/zones", random_zone(edit rng, 1))
  scooter = signed_in(url, register(manager).key)
  (waited, _) = tasks.all(
    () => {
      _ = tasks.sleep(1s)
      began = Clock.monotonic()
      status = check_in_status(scooter, report(256))
      took = Clock.monotonic() - began
      _ = exec.stop(server, :kill, 0s)
      if status == 200 { took } else { forever }
    },
    () => tasks.each_index(4, i => crowd[i].ask_for_large_packs()),
  )

  if waited > 2s { panic("four busy fleets held up another's check-in") }
}

// The largest fleet, in the largest city.
data Largest { url: Url, manager: web.Client, scooters: List<Registered> }

fn set_up_largest(url: Url) -> Largest {
  server = start()
  manager = join(url, "ann")
  draw_largest_city(manager)
  scooters = register_largest_fleet(manager)
  stop_cleanly(server)
  Largest { url, manager, scooters }
}

// Starts a server, on which the fleet has these settings.
fn Largest.start_with(self, chosen: Fleet) -> exec.Child {
  server = start()
  set_fleet(@manager, chosen)
  server
}

// Returns the scooter's id, and a client with its key.
fn Largest.scooter(self, number: Int) -> (Text, web.Client) {
  (@scooters[number].id, signed_in(@url, @scooters[number].key))
}

// There are more strokes than a pack can count, so this is the largest pack. It takes seconds to
// make, and meanwhile the scooter checks in from open country.
fn try_largest_pack(largest: Largest) {
  server = largest.start_with(widest)
  (id, scooter) = largest.scooter(0)
  (slow, later) = tasks.all(
    () => check_in(scooter, report(2_000_000)),
    () => {
      _ = tasks.sleep(1s)
      check_in(scooter, report(2_000_000, x: 5_000))
    },
  )

  full = slow.pack else panic("no pack was sent")
  if full.bytes.size != 21 + 13 * 65_535 { panic("the largest pack isn't full") }
  if largest.manager.get_json<Scooter>("/scooters/{id}").last_check_in.offered != later.pack_id {
    panic("a slow check-in replaced a later one")
  }

  stop_cleanly(server)
}

fn try_small_memories(largest: Largest) {
  server = largest.start_with(widest)
  (_, scooter) = largest.scooter(1)
  for memory in [34, 4_096, 128] {
    size = check_in(scooter, report(memory)).pack?.bytes.size else panic("no pack was sent")
    if not (memory - 13 < size <= memory) { panic("a pack doesn't just fit") }
  }

  stop_cleanly(server)
}

// The most rectangles, in the largest pages. A repeat and a status make no pack. While it's being
// made, the scooter is refused for lack of room, and that counts since it arrived last.
fn try_largest_pages(largest: Largest) {
  server = largest.start_with(widest)
  (id, scooter) = largest.scooter(2)
  began = Clock.monotonic()
  (answer, _) = tasks.all(
    () => check_in(scooter, report(2_000_000, page_size: 4_096)),
    () => {
      _ = tasks.sleep(1s)
      check_in_status(scooter, report(33))
    },
  )

  making = Clock.monotonic() - began
  shown = largest.manager.get_json<Scooter>("/scooters/{id}")
  if shown.status != "outdated" or shown.last_check_in.offered != answer.pack_id {
    panic("a slow check-in and a later refusal weren't saved in order")
  }

  padded = answer.pack else panic("no pack was sent")
  if padded.bytes[21 + 13 * 65_535..] != List.filled(4_088, u8(255)) {
    panic("the largest pack isn't padded to 209 pages")
  }

  repeated = report(2_000_000, answer.pack_id, page_size: 4_096)
  expect_quick_repeats(largest.manager, id, making, () => check_in(scooter, repeated))
  stop_cleanly(server)
}

// A first check-in makes seven candidates. Repeats and statuses make none.
fn try_every_reach(largest: Largest) {
  server = largest.start_with(every_reach)
  (id, scooter) = largest.scooter(3)
  began = Clock.monotonic()
  chosen = check_in(scooter, report(128))
  choosing = Clock.monotonic() - began
  if chosen.reach == 64 { panic("the pack didn't shrink") }

  repeated = report(128, chosen.pack_id)
  expect_quick_repeats(largest.manager, id, choosing, () => check_in(scooter, repeated))
  stop_cleanly(server)
}

// Goes by the quickest of a few, since a busy machine may hold up any one.
fn expect_quick_repeats<E>(
  manager: web.Client,
  id: Str,
  choosing: Duration,
  repeat: fn() -> Answer fails E,
) {
  var quickest = choosing
  for _ in 0..5 {
    repeated = Clock.monotonic()
    if repeat().pack is not none { panic("a repeat got a pack") }
    if manager.get_json<Scooter>("/scooters/{id}").status != "current" { panic("it isn't current") }
    quickest = min(quickest, Clock.monotonic() - repeated)
  }

  if quickest > choosing / 4 { panic("a repeat or a status is as slow as choosing") }
}

// A fleet that asks for too much is told to wait, and its neighbor isn't held up. The server is
// then killed, and a pack from before the flood is still due once it's back.
fn try_flood(largest: Largest) {
  server = largest.start_with(widest)
  (_, scooter) = largest.scooter(4)
  carried = check_in(scooter, report(128)).pack_id

  neighbor = join(largest.url, "bo")
  var rng = random.new(2)
  _ = neighbor.post_json<Saved>("/zones", random_zone(edit rng, 10_000))
  (_, statuses) = tasks.all(
    () => {
      keep_checking_in(largest.url, neighbor, 13s)
      _ = exec.stop(server, :kill, 0s)
    },
    () => flood(largest.url, largest.scooters[100..400]),
  )

  if not statuses.has(429) or statuses.any(status => status is not 200 | 429) {
    panic("a flood wasn't answered with packs and 429s")
  }

  restarted = start()
  answer = check_in(scooter, report(128, carried))
  if answer.pack is not none { panic("a restart changed the pack") }
  stop_cleanly(restarted)
}

// They all check in at once. Returns the statuses of those that are answered before the server is
// killed.
fn flood(url: Url, scooters: [Registered]) -> List<Int> {
  tasks
    .map_index(scooters.size, i => check_in_status(signed_in(url, scooters[i].key), report(128)))
    .filter_map(status => status)
}

// A new scooter checks in each second.
fn keep_checking_in(url: Url, manager: web.Client, span: Duration) {
  until = Clock.monotonic() + span
  while Clock.monotonic() < until and tasks.sleep(1s) is :woke {
    (scooter, began) = (signed_in(url, register(manager).key), Clock.monotonic())
    _ = check_in(scooter, report(128))
    if Clock.monotonic() - began > 5s { panic("another fleet held up a check-in") }
  }
}

// No other check uses this default speed, so only the last scooter is current, and it stays so
// through a kill.
fn try_listing(largest: Largest) {
  server = largest.start_with(Fleet { ..widest, default_speed: 4 })
  (_, scooter) = largest.scooter(9_999)
  carried = check_in(scooter, report(128)).pack_id
  _ = check_in(scooter, report(128, carried))
  _ = exec.stop(server, :kill, 0s)

  (restarted, manager) = (start(), largest.manager)
  if count_listed(manager, is_outdated: true) != (9_999, 50) { panic("a scooter isn't listed") }

  // A page examines at most 1,000 scooters.
  if count_listed(manager, is_outdated: false) != (1, 10) { panic("a search didn't go on") }
  stop_cleanly(restarted)
}

// Returns how many scooters are listed, and on how many pages.
fn count_listed(manager: web.Client, is_outdated: Bool) -> (Int, Int) {
  var count = 0, pages = 0, from = ""
  loop {
    page = manager.get_json<Scooters>("/scooters?limit=200&outdated={is_outdated}&from={from}")
    count += page.scooters.size
    pages += 1
    from = page.next else return (count, pages)
  }
}

fn main() {
  url = settings.url("URL") else panic("URL isn't set")
  try_crowding(url)

  largest = set_up_largest(url)
  try_largest_pack(largest)
  try_small_memories(largest)
  try_largest_pages(largest)
  try_every_reach(largest)
  try_flood(largest)
  try_listing(largest)
}
