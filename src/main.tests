// These tests run the real server on a simulated network, disk and clock.
import server/scenarios { Reply, TestClient, anonymous, as_user, day, wait }

fn with_server(scene: fn()) { scenarios.run(main, scene) }

fn sign_up(name: Str) -> TestClient {
  as_user(name).with_login(anonymous().post("/join", "name={name}&password={name}+password", :form))
}

const small_search = `
  {
    "name": "Unit 412",
    "grid": {"columns": 4, "rows": 3, "cell_meters": 1800},
    "scenarios": [{"name": "surface", "drifts": true}, {"name": "bottom", "drifts": false}]
  }
  `

test "a member opens a search" with scenarios {
  with_server(() => {
    expect anonymous().post("/searches", small_search).status() == 401
    opened = sign_up("ann").post("/searches", small_search)
    expect opened.status() == 201 and opened.text_at("scenarios.1.name") == "bottom"
  })
}

test "a search needs a grid and distinct scenarios" with scenarios {
  with_server(() => {
    ann = sign_up("ann")
    no_rows = ann.post("/searches", small_search.replace(`"rows": 3`, `"rows": 0`))
    expect no_rows.status() == 400 and no_rows.text_at("field") == "grid.rows"
    twins = ann.post("/searches", small_search.replace("surface", "bottom"))
    expect twins.status() == 400 and twins.text_at("field") == "scenarios"
  })
}

test "an old session needs the password to delete the account" with scenarios {
  with_server(() => {
    ann = sign_up("ann")
    wait(day)
    expect ann.delete("/me").status() == 403
    expect ann.call("DELETE", "/me", `{"password":"ann password"}`).status() == 204
  })
}
