// Signing up, logging in and out, and leaving.
import server/scenarios {
  TestClient, anonymous, as_user, checkpoint, count_files_containing, count_writes_containing, day,
  run_command, start, wait,
}
import ../main { with_server, with_stopped_server }
import ./helpers { open_search, send_login, sign_up, wide_search }

const right_code = "north-sea-unit-412"

fn with_code(code: Str) -> TestClient { anonymous().with_header("Join-Code", code) }

test "once a join code is set, signing up needs it, and logging in doesn't" with scenarios {
  with_server(() => {
    expect send_login(with_code("ignored"), "/join", "ann").status() == 200
    since = checkpoint()
    start(["JOIN_CODE={right_code}"])
    expect send_login(anonymous(), "/login", "ann").status() == 200

    wrong_codes: List<Text> = ["North-Sea-Unit-412", "north-sea-unit-41", "{right_code}2", ""]
    for stranger in [anonymous()] + wrong_codes.map(code => with_code(code)) {
      for name in ["bo", "ann", ""] {
        refusal = send_login(stranger, "/join", name)
        expect refusal.status() == 403 and refusal.text_at("error") == "bad_code"
        expect not refusal.contains(right_code)
      }
    }

    expect send_login(anonymous(), "/login", "bo").status() == 401
    joined = send_login(with_code(right_code).with_header("idempotency-key", "k"), "/join", "bo")
    expect as_user("bo").with_login(joined).get("/searches").status() == 200
    expect send_login(anonymous().with_header("idempotency-key", "k"), "/join", "bo").status()
      == 403
    expect send_login(with_code(right_code), "/join", "ann").status() == 409

    wait(1m)
    expect not joined.contains(right_code) and since.places_reached(right_code).is_empty()
    expect count_writes_containing(right_code) == 0
  })
}

// test/join_code.stet tries an empty code.
test "a malformed join code stops the server before it touches its data" with scenarios {
  code = each("short", " {right_code}", "{right_code}\n", "north_sea_unit_412")
  with_stopped_server(["JOIN_CODE={code}"], () => {
    ended = run_command("")
    expect ended.exit_code == 2
    expect ended.stderr.contains("JOIN_CODE: must be 16 to 100 ASCII letters, digits or hyphens")
    expect not (ended.stdout + ended.stderr).contains(code.trim())
    expect count_files_containing("") == 0

    start(["JOIN_CODE={right_code}"])
    expect count_files_containing("") > 0
  })
}

test "logging out ends the session, and logging in again shows the same searches" with scenarios {
  with_server(() => {
    ann = sign_up("ann")
    search = open_search(ann, body: wide_search)
    expect ann.post("/logout", "").status() == 204 and ann.get("/searches").status() == 401

    back = as_user("ann").with_login(send_login(anonymous(), "/login", "ann"))
    expect "/searches/{back.get("/searches").text_at("searches.0.id")}" == search.path
  })
}

test "an old session needs the password to delete the account" with scenarios {
  with_server(() => {
    ann = sign_up("ann")
    wait(day)
    expect ann.delete("/me").status() == 403
    expect ann.call("DELETE", "/me", `{"password":"ann password"}`).status() == 204
  })
}
