// Opening and listing searches, and choosing their teams.
import server/scenarios { anonymous, wait }
import ../main { with_server }
import ./helpers { open_search, sign_up, small_search, wide_search }

test "a member opens a search" with scenarios {
  with_server(() => {
    expect anonymous().post("/searches", small_search).status() == 401
    opened = sign_up("ann").post("/searches", small_search)
    expect opened.status() == 201 and opened.text_at("scenarios.1.name") == "bottom"
  })
}

test "a search needs a grid and distinct scenarios" with scenarios {
  with_server(() => {
    ann = sign_up("ann")
    no_rows = ann.post("/searches", small_search.replace(`"rows": 3`, `"rows": 0`))
    expect no_rows.status() == 400 and no_rows.text_at("field") == "grid.rows"
    twins = ann.post("/searches", small_search.replace("surface", "bottom"))
    expect twins.status() == 400 and twins.text_at("field") == "scenarios"
  })
}

test "a member's searches come in pages of a size that they choose" with scenarios {
  with_server(() => {
    ann = sign_up("ann")
    paths = List.filled_by(3, _ => open_search(ann, body: wide_search).path)
    first = ann.get("/searches?limit=2")
    second = ann.get("/searches?limit=2&from={first.text_at("next").percent_encode()}")
    expect first.int_at("searches.size") == 2 and second.int_at("searches.size") == 1
    expect not second.contains(`"next"`)

    ids = [
      first.text_at("searches.0.id"),
      first.text_at("searches.1.id"),
      second.text_at("searches.0.id"),
    ]
    expect ids.map(id => "/searches/{id}").sorted() == paths.sorted()
    for limit in [0, 201] {
      refusal = ann.get("/searches?limit={limit}")
      expect refusal.status() == 400 and refusal.text_at("field") == "limit"
    }
  })
}

test "only the team sees a search, and only its lead manages it" with scenarios {
  with_server(() => {
    (ann, bo, cy) = (sign_up("ann"), sign_up("bo"), sign_up("cy"))
    search = open_search(ann, ["bo"])
    expect search.by(bo).get().text_at("name") == "Unit 412"
    expect bo.get("/searches").int_at("searches.size") == 1
    expect search.by(cy).get().status() == 404 and cy.get("/searches").int_at("searches.size") == 0
    expect search.by(bo).post("/pilots", `{"name":"cy"}`).status() == 403
    expect search.post("/pilots", `{"name":"nobody"}`).status() == 400
    expect search.post("/pilots", `{"name":"ann"}`).status() == 409

    cys_seat = search.add_pilot("cy")
    anns_seat = "{search.path}/pilots/{search.by(cy).get("/pilots").text_at("pilots.0.id")}"
    expect bo.delete(cys_seat).status() == 403 and ann.delete(anns_seat).status() == 409
    expect cy.delete(cys_seat).status() == 204 and search.by(cy).get().status() == 404

    expect bo.delete(search.path).status() == 403
    expect ann.delete(search.path).status() == 204 and search.by(bo).get().status() == 404
  })
}

test "a deleted account takes its seats and the searches that it led" with scenarios {
  with_server(() => {
    (ann, bo) = (sign_up("ann"), sign_up("bo"))
    (anns, bos) = (open_search(ann, ["bo"]), open_search(bo, ["ann"]))
    expect ann.delete("/me").status() == 204
    wait(1m)
    expect anns.by(bo).get().status() == 404
    expect bos.get("/pilots").int_at("pilots.size") == 1
  })
}
