// Sealing an opinion, and keeping it secret.
import json
import server/scenarios { Reply, anonymous }
import server/two_worlds
import ../main { with_server }
import ../opinion { Opinion }
import ./helpers {
  SearchClient, divided_team, flight, one_cell_east, open_search, sign_up, sure_of, with_sonar,
}

fn disagree(hopeful: SearchClient, gloomy: SearchClient) -> Reply {
  expect hopeful.seal(sure_of("surface", 0, 0)).status() == 204
  gloomy.seal(sure_of("bottom", 1, 0))
}

test "a pilot reads back and revises only their own opinion" with scenarios {
  with_server(() => {
    (ann, bo) = (sign_up("ann"), sign_up("bo"))
    search = open_search(ann, ["bo"])
    expect search.by(bo).seal(sure_of("surface", 0, 0)).status() == 204
    expect search.by(bo).seal(sure_of("bottom", 3, 2)).status() == 204
    expect search.by(bo).get("/opinion").body == sure_of("bottom", 3, 2)
    expect search.get("/opinion").status() == 404

    team = search.get("/pilots")
    expect team.json_at("pilots.0.has_opinion") == "false"
    expect team.json_at("pilots.1.has_opinion") == "true"
  })
}

test "an opinion has to fit the search" with scenarios {
  with_server(() => {
    ann = sign_up("ann")
    search = open_search(ann)
    expect search.seal(sure_of("stolen", 0, 0)).text_at("field") == "beliefs[0].scenario"
    expect search.seal(sure_of("bottom", 4, 0)).text_at("field") == "beliefs[0].marks[0].area"
    expect search.seal(sure_of("bottom", 0, 3)).text_at("field") == "beliefs[0].marks[0].area"
    expect search.seal(`{"beliefs": []}`).status() == 400

    once = json.decode<Opinion>(sure_of("bottom", 0, 0)).beliefs
    twice = json.encode(Opinion { beliefs: once + once })
    expect search.seal(twice).text_at("field") == "beliefs[1].scenario"
  })
}

test "not even the lead can tell what a pilot thinks, short of closing" with scenarios {
  two_worlds.run(
    with_server,
    worlds => {
      (ann, bo, cy) = (sign_up("ann"), sign_up("bo"), sign_up("cy"))
      search = open_search(ann, ["bo", "cy"])
      _ = worlds.secretly_either(
        owner: bo,
        outsiders: [ann, cy, anonymous()],
        () => search.by(bo).seal(sure_of("surface", 0, 0)),
        () => search.by(bo).seal(sure_of("bottom", 3, 2)),
      )

      for outsider in [ann, cy, anonymous()] {
        _ = search.by(outsider).report([flight])
        _ = search.by(outsider).trial(with_sonar())
      }
    },
    except: ["POST /searches/:id/close"],
  )
}

test "even after closing, the lead can't tell which pilot said what" with scenarios {
  set_time_limit(5m)
  two_worlds.run(with_server, worlds => {
    (ann, bo, cy) = (sign_up("ann"), sign_up("bo"), sign_up("cy"))
    search = open_search(ann, ["bo", "cy"])
    _ = worlds.secretly_either(
      owner: bo,
      outsiders: [ann, anonymous()],
      () => disagree(search.by(bo), search.by(cy)),
      () => disagree(search.by(cy), search.by(bo)),
    )

    expect search.open_round(1, with_sonar(one_cell_east)).status() == 201
    expect search.report([flight]).status() == 204
    expect search.trial(with_sonar(one_cell_east)).status() == 200
    expect search.open_round(2, with_sonar()).status() == 201
    expect search.get("/rounds/2").status() == 200
  })
}

// How long a round takes to plan shows where the odds are. A used key is only noticed after that.
test "the lead can't time a plan on the opinions, and then revise their own" with scenarios {
  with_server(() => {
    (ann, _, search) = divided_team()
    prying = ann.with_header("idempotency-key", "used")
    _ = open_search(prying)
    expect search.by(prying).open_round(1, with_sonar()).text_at("error") == "key_reused"
    expect search.seal(sure_of("bottom", 3, 2)).status() == 409
  })
}
