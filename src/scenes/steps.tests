// What managers and scooters do in a scene, and how their replies are read.
import codec
import json
import server/scenarios { Reply, TestClient, anonymous, as_user }
import ../grid { Cell }
import ../samples

pub fn sign_up(name: Str) -> TestClient {
  as_user(name).with_login(anonymous().post("/join", "name={name}&password={name}+password", :form))
}

pub fn log_in(name: Str) -> TestClient {
  as_user(name)
    .with_login(anonymous().post("/login", "name={name}&password={name}+password", :form))
}

// Adds a member to a JSON object. `value` is any JSON.
pub fn with_member(object: Str, name: Str, value: Str) -> Text {
  object.trim_suffix(`}`) + "," + json.quote(name) + ":" + value + `}`
}

// Sets a top speed of 25 and a default speed of 6, with these other settings.
pub fn choose(manager: TestClient, others: Str) -> Reply {
  manager.put("/fleet", `{"top_speed":25,"default_speed":6,` + others + `}`)
}

pub const school = `{"name":"school","speed":10,"hours":{"from":"07:30","until":"09:00"},`
  + `"cells":[{"x":100,"y":100},{"x":101,"y":100}],"rectangles":[]}`

pub const market = `{"name":"market","speed":0,"cells":[],`
  + `"rectangles":[{"min_x":104,"min_y":100,"max_x":105,"max_y":101}]}`

// Between the school and the market.
pub const by_school = Cell { x: 102, y: 100 }

// Returns the new zone's path.
pub fn draw(manager: TestClient, drawn: Str) -> Text {
  "/zones/{manager.post("/zones", drawn).text_at("id")}"
}

pub fn draw_cell(manager: TestClient, x: Int, y: Int, speed: Int) -> Text {
  draw(manager, json.encode(samples.one_cell(x, y, speed)))
}

// Returns the two zones' paths.
pub fn close_two_cells(manager: TestClient) -> List<Text> {
  samples.two_closed_cells().zones.map(closed => draw(manager, json.encode(closed)))
}

pub data Registered { path: Text, client: TestClient }

pub fn register(manager: TestClient, name: Str) -> Registered {
  reply = manager.post("/scooters", json.object().put("name", name).finish())
  Registered {
    path: "/scooters/{reply.text_at("id")}",
    client: as_user(name).with_header("authorization", "Bearer {reply.text_at("key")}"),
  }
}

// The body of a check-in.
pub fn report(position: Cell, memory: Int, carried: Str? = none, page_size: Int? = none) -> Text {
  said = json.object().put("position", position).put("memory", memory).put("pack", carried)
  if page_size is some(size) { said.put("page_size", size).finish() } else { said.finish() }
}

pub fn Registered.send(self, body: Str) -> Reply { @client.post("/check-in", body) }

// 34 bytes hold one rectangle.
pub fn Registered.check_in(
  self,
  position: Cell,
  memory: Int = 34,
  carried: Str? = none,
  page_size: Int? = none,
) -> Reply {
  @send(report(position, memory, carried, page_size))
}

// Fetches a pack and then reports it, as a scooter does once it has installed one.
pub fn Registered.update(self, position: Cell, memory: Int) -> Text {
  id = @check_in(position, memory).text_at("pack_id")
  expect @check_in(position, memory, id).status() == 200
  id
}

// Follows `next`, a scooter at a time.
pub fn listed_paths(manager: TestClient, filter: Str) -> List<Text> {
  var paths = List<Text>(), from = ""
  loop {
    page = json.parse(manager.get("/scooters?{filter}&limit=1&from={from}").body)
    for listed in page.at("scooters").items() { paths.push("/scooters/{listed.at("id").text()}") }
    from = page.at("next").opt_text() else return paths
  }
}

pub fn answer_without_pack(id: Str, reach: Int, fit: Str) -> Text {
  json.object().put("pack_id", id).put("reach", reach).put("fit", fit).finish()
}

// The reach and the fit, such as "8 good", in a reply or under `prefix`.
pub fn choice_in(reply: Reply, prefix: Str = "") -> Text {
  "{reply.int_at("{prefix}reach")} {reply.text_at("{prefix}fit")}"
}

pub fn bytes_at(reply: Reply, path: Str) -> List<u8> {
  codec.from_base64(reply.text_at(path)) else panic("a pack's bytes are in base64")
}
