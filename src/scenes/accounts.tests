// Joining and leaving.
import json
import server/scenarios { Reply, anonymous, as_user, day, start, wait }
import ../main { with_server }
import ./steps { log_in, sign_up, with_member }

with scenarios

const secret_code = "Open sesame, 2027"

// `code` is any JSON.
fn join_with(name: Str, code: Str?) -> Reply {
  login = json.object().put("name", name).put("password", "{name} password").finish()
  given = code else return anonymous().post("/join", login)
  anonymous().post("/join", with_member(login, "code", given))
}

test "with a join code, only those who have it can join, and old accounts work as before" {
  with_server(() => {
    ann = sign_up("ann")
    since = scenarios.checkpoint()
    start(["JOIN_CODE={secret_code}"])
    expect ann.get("/fleet").status() == 200 and log_in("ann").get("/fleet").status() == 200

    near_misses = ["", "wrong", secret_code.lower_ascii(), secret_code[1..], "{secret_code} "]
    for code in near_misses.map(miss => some(json.quote(miss))) + [none, "null", "7", `"\u0000"`] {
      (free, taken) = (join_with("bo", code), join_with("ann", code))
      expect free.status() == 403 and taken.status() == 403 and free.body == taken.body
      expect not free.contains(secret_code)
    }

    expect anonymous().post("/login", "name=bo&password=bo+password", :form).status() == 401
    expect join_with("ann", json.quote(secret_code)).status() == 409

    joined = join_with("bo", json.quote(secret_code))
    expect as_user("bo").with_login(joined).get("/fleet").status() == 200
    by_form = "name=cy&password=cy+password&code={secret_code.percent_encode()}"
    expect anonymous().post("/join", by_form, :form).status() == 200

    expect not joined.contains(secret_code) and since.places_reached(secret_code).is_empty()
    expect scenarios.count_files_containing(secret_code) == 0
  })
}

test "the join code is checked before the password, and a health check needs no code" {
  with_server(() => {
    start(["JOIN_CODE={secret_code}"])
    weak = `{"name":"ann","password":"x"}`
    with_code = with_member(weak, "code", json.quote(secret_code))
    expect anonymous().post("/join", weak).status() == 403
    expect anonymous().post("/join", with_code).status() == 400
    expect anonymous().get("/healthz").status() == 200
  })
}

test "with no join code, or an empty one, anyone may join" {
  with_server(() => {
    if each(false, true) { start(["JOIN_CODE="]) }
    for name, code in Map.of_pairs([("ann", none), ("bo", some(`"wrong"`)), ("cy", some("7"))]) {
      expect join_with(name, code).status() == 200
    }
  })
}

test "an old session needs the password to delete the account" {
  with_server(() => {
    ann = sign_up("ann")
    wait(day)
    expect ann.delete("/me").status() == 403
    expect ann.call("DELETE", "/me", `{"password":"ann password"}`).status() == 204
  })
}
