// A fleet's settings.
import server/scenarios { kill, start }
import ../main { with_server }
import ./steps { choose, sign_up }

with scenarios

test "a fleet's settings are its own, and survive a crash" {
  with_server(() => {
    (ann, bo) = (sign_up("ann"), sign_up("bo"))
    chosen = `{"top_speed":20,"default_speed":5,"reach":8}`
    expect ann.put("/fleet", chosen).status() == 200

    kill()
    start([])
    expect ann.get("/fleet").body == chosen
    expect bo.get("/fleet").body == `{"top_speed":25,"default_speed":6,"reach":32}`
  })
}

test "a default speed over the top speed, or a reach out of range, is refused" {
  with_server(() => {
    ann = sign_up("ann")
    expect ann.put("/fleet", `{"top_speed":20,"default_speed":21,"reach":8}`).status() == 400
    expect ann.put("/fleet", `{"top_speed":20,"default_speed":5,"reach":0}`).status() == 400
    expect ann.put("/fleet", `{"top_speed":20,"default_speed":5,"reach":65}`).status() == 400
  })
}

test "an optional setting is kept until a PUT leaves it out or gives null" {
  with_server(() => {
    ann = sign_up("ann")
    unset = ann.get("/fleet").body
    chosen = choose(ann, `"reach":32,"min_reach":32,"max_extra_percent":0`).body
    expect chosen == unset.replace(`}`, `,"min_reach":32,"max_extra_percent":0}`)
    for reach in ["0", "33", "2.5"] {
      expect choose(ann, `"reach":32,"min_reach":` + reach).status() == 400
    }

    for percent in ["101", "2.5", "-1", `"7"`] {
      expect choose(ann, `"reach":32,"max_extra_percent":` + percent).status() == 400
    }

    kill()
    start([])
    expect ann.get("/fleet").body == chosen
    expect choose(
      ann,
      each(`"reach":32`, `"reach":32,"min_reach":null,"max_extra_percent":null`),
    ).body == unset
    expect ann.get("/fleet").body == unset
  })
}
