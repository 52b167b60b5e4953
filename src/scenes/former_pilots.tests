// What becomes of an opinion when its pilot leaves, is removed or deletes their account.
import tasks
import server/scenarios { TestClient, set_disk_fault, wait }
import ../main { with_server }
import ./helpers {
  SearchClient, divided_team, flight, open_search, restart, sign_up, sure_of, wide_search,
  with_sonar,
}

// Each pilot's name and role, with a star if they have an opinion.
fn roster(search: SearchClient) -> Text {
  team = search.get("/pilots")
  List
    .filled_by(team.int_at("pilots.size"), at => {
      star = if team.json_at("pilots.{at}.has_opinion") == "true" { "*" } else { "" }
      "{team.text_at("pilots.{at}.name")} {team.text_at("pilots.{at}.role")}{star}"
    })
    .join(", ")
}

data ThinnedTeam {
  search: SearchClient,
  ann: TestClient,
  bo: TestClient,
  cy: TestClient,
  di: TestClient,
}

// Only Ann and Bo are left. Cy, Di and Ed agreed with Ann, and Fay gave no opinion.
fn thinned_team() -> ThinnedTeam {
  (fay, ed, di) = (sign_up("fay"), sign_up("ed"), sign_up("di"))
  (cy, bo, ann) = (sign_up("cy"), sign_up("bo"), sign_up("ann"))
  search = open_search(ann, body: wide_search)
  seats = Map.of(["bo", "cy", "di", "ed", "fay"], name => (Text(name), search.add_pilot(name)))
  expect search.by(bo).seal(sure_of("bottom", 8, 8)).status() == 204
  for pilot in [ann, cy, di, ed] {
    expect search.by(pilot).seal(sure_of("bottom", 1, 1)).status() == 204
  }

  for name in ["cy", "di", "fay"] { expect ann.delete(seats[name]).status() == 204 }
  expect ed.delete(seats["ed"]).status() == 204 and search.by(fay).get().status() == 404
  ThinnedTeam { search, ann, bo, cy, di }
}

test "the lead can't drop an opinion by removing its pilot" with scenarios {
  with_server(() => {
    (ann, bo) = (sign_up("ann"), sign_up("bo"))
    search = open_search(ann)
    seat = search.add_pilot("bo")
    expect search.by(bo).seal(sure_of("bottom", 3, 2)).status() == 204
    expect ann.delete(seat).status() == 204
    _ = search.open_round(1, with_sonar())
    expect search.get("/map").json_at("rows.2.3") == "1"
  })
}

test "a removed pilot can no longer revise an opinion, or see the map" with scenarios {
  with_server(() => {
    (ann, bo) = (sign_up("ann"), sign_up("bo"))
    search = open_search(ann)
    seat = search.add_pilot("bo")
    expect search.by(bo).seal(sure_of("bottom", 3, 2)).status() == 204
    expect ann.delete(seat).status() == 204
    expect search.by(bo).seal(sure_of("bottom", 0, 0)).status() == 404
    expect search.open_round(1, with_sonar()).status() == 201
    expect search.by(bo).get("/map").status() == 404
      and search.by(bo).report([flight]).status() == 404
  })
}

test "a former pilot is listed while their opinion counts, but has no access" with scenarios {
  with_server(() => {
    ThinnedTeam { search, ann, bo, cy, di: _ } = thinned_team()
    expect roster(search.by(bo)) == "ann lead*, bo pilot*, cy former*, di former*, ed former*"
    expect search.by(cy).get().status() == 404 and search.by(cy).get("/pilots").status() == 404
    expect cy.get("/searches").int_at("searches.size") == 0
    cys_id = search.by(bo).get("/pilots").text_at("pilots.2.id")
    expect ann.delete("{search.path}/pilots/{cys_id}").status() == 404

    expect search.post("/pilots", `{"name":"cy"}`).text_at("role") == "pilot"
    expect search.post("/pilots", `{"name":"fay"}`).status() == 201
    expect search.open_round(1, with_sonar()).status() == 201
    expect roster(search.by(cy))
      == "ann lead*, bo pilot*, cy pilot*, di former*, ed former*, fay pilot"
    expect search.by(bo).odds() == "0.8000 at (1, 1), 0.2000 at (8, 8)"
  })
}

test "a search counts its sealed opinions, whoever is still on the team" with scenarios {
  with_server(() => {
    ThinnedTeam { search, ann, bo, cy: _, di: _ } = thinned_team()
    expect ann.post("/searches", wide_search).int_at("opinion_count") == 0
    expect search.by(bo).seal(sure_of("bottom", 9, 9)).status() == 204
    expect search.by(bo).get().int_at("opinion_count") == 5
    page = bo.get("/searches")
    expect page.int_at("searches.0.opinion_count") == 5 and not page.contains(`"next"`)
  })
}

test "a deleted account's opinion is left out of a pool, but not taken out of one" with scenarios {
  with_server(() => {
    (ann, bo) = (sign_up("ann"), sign_up("bo"))
    (early, late) = (open_search(ann, ["bo"]), open_search(ann, ["bo"]))
    for search in [early, late] {
      expect search.seal(sure_of("surface", 0, 0)).status() == 204
      expect search.by(bo).seal(sure_of("bottom", 1, 0)).status() == 204
    }

    expect early.open_round(1, with_sonar()).status() == 201
    expect bo.delete("/me").status() == 204
    wait(1m)
    expect early.open_round(2, with_sonar()).status() == 201
    expect late.open_round(1, with_sonar()).status() == 201
    expect early.get("/map").json_at("rows.0") == "[0.5,0.5,0,0]"
    expect late.get("/map").json_at("rows.0") == "[1,0,0,0]"
  })
}

test "the count of pooled opinions outlasts an author's account" with scenarios {
  with_server(() => {
    ThinnedTeam { search, ann: _, bo, cy: _, di } = thinned_team()
    expect search.open_round(1, with_sonar()).status() == 201
    expect di.delete("/me").status() == 204
    wait(1m)
    restart()
    expect roster(search.by(bo)) == "ann lead*, bo pilot*, cy former*, ed former*"
    expect search.by(bo).get().int_at("opinion_count") == 5

    expect search.open_round(2, with_sonar()).status() == 201
    expect search.by(bo).get().int_at("opinion_count") == 5
    expect search.by(bo).odds() == "0.8000 at (1, 1), 0.2000 at (8, 8)"
  })
}

test "an opinion stops counting the moment that its author's account is deleted" with scenarios {
  with_server(() => {
    ThinnedTeam { search, ann: _, bo, cy: _, di } = thinned_team()
    set_disk_fault(:slow(1s))  // This keeps any clean-up in the background from finishing first.
    expect di.delete("/me").status() == 204
    expect search.by(bo).get().int_at("opinion_count") == 4
    expect search.open_round(1, with_sonar()).status() == 201
    expect search.by(bo).get().int_at("opinion_count") == 4
    expect search.by(bo).odds() == "0.7500 at (1, 1), 0.2500 at (8, 8)"
  })
}

test "an account that's deleted during closing is in both the pool and its count, or in neither"
    with scenarios {
  with_server(() => {
    (_, bo, search) = divided_team()
    replies = simulate(only: [], () => {
      tasks.map_index(2, i => if i == 0 {
        search.open_round(1, with_sonar())
      } else {
        bo.delete("/me")
      })
    })

    expect replies[1].status() == 204
    if replies[0].status() != 201 {
      expect replies[0].text_at("error") == "changed"
        and search.open_round(1, with_sonar()).status() == 201
    }

    shown = (search.get().int_at("opinion_count"), search.get("/map").json_at("rows.0"))
    expect shown == (2, "[0.5,0.5,0,0]") or shown == (1, "[1,0,0,0]")
  })
}
