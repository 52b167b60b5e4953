// Trying out a round without opening it.
import json
import tasks
import server/scenarios { anonymous }
import ../currents { Period }
import ../main { with_server }
import ../round_routes { Conditions }
import ../samples { flowing, just }
import ./helpers {
  SearchClient, afloat_or_sunk, divided_team, drifting, flight_over, just_in_time, lookout_from,
  misspelled_sonar, odds_in, open_search, restart, sign_up, sure_of, with_sonar,
}

// A search that's at round 1, with all of its odds still at (5, 5).
fn ready_for_trials() -> SearchClient {
  search = afloat_or_sunk(5)
  expect search.open_round(1, drifting([])).status() == 201
  search
}

fn expect_only_round_1(search: SearchClient) {
  expect search.get().int_at("round") == 1 and search.get("/rounds/2").status() == 404
  refusal = search.report(proposed: [1], round: 2)
  expect refusal.status() == 409 and refusal.text_at("error") == "wrong_round"
  expect search.get("/map?minute=1").status() == 400
}

test "a trial shows what a boat would find, and opens no round" with scenarios {
  with_server(() => {
    search = ready_for_trials()
    trial = search.trial(just_in_time())
    expect trial.status() == 200 and trial.int_at("round.number") == 2
    expect trial.int_at("round.forecast_minutes") == 200
    expect json.parse(trial.body).at("round").at("chance").float().is_near(0.3, 1e-9)
    expect trial.json_at("round.sweeps")
      == `[{"number":1,"cell":{"column":8,"row":5},"equipment":"lookout","start_minute":94,"end_minute":106,"is_reported":false}]`
    expect odds_in(trial.json_at("map")) == "1.0000 at (5, 5)"

    var slower = just_in_time()
    slower.boat.knots = 9
    too_slow = search.trial(slower)
    expect too_slow.json_at("round.sweeps") == "[]" and too_slow.json_at("round.chance") == "0"

    expect_only_round_1(search)
    restart()
    expect_only_round_1(search)
  })
}

test "a trial's currents don't move the search's map" with scenarios {
  with_server(() => {
    search = ready_for_trials()
    mistyped = search.trial(drifting([flowing(400, 5000)]))
    expect odds_in(mistyped.json_at("map")) == "0.5000 at (5, 5), 0.5000 off"
    for _ in 0..2 {
      trial = search.trial(drifting([flowing(400, 500)]))
      expect trial.int_at("round.drift_minutes") == 400
      expect odds_in(trial.json_at("map")) == "0.5000 at (5, 5), 0.5000 at (17, 5)"
    }

    expect search.odds() == "1.0000 at (5, 5)"
  })
}

test "opening a round gives just what its trial showed" with scenarios {
  with_server(() => {
    search = ready_for_trials()
    conditions = Conditions {
      currents: [flowing(100, 250)],
      forecast: [flowing(300, 500)],
      boat: lookout_from(0, 0, 300),
    }

    trial = search.trial(conditions)
    expect trial.int_at("round.sweeps.size") > 0
    expect search.open_round(2, conditions).body == trial.json_at("round")
    expect search.get("/map").body == trial.json_at("map")
    expect search.trial(conditions).int_at("round.number") == 3
  })
}

test "a trial takes in the sweeps so far, and leaves the round open for more" with scenarios {
  with_server(() => {
    (search, bo) = (ready_for_trials(), sign_up("bo"))
    _ = search.add_pilot("bo")
    tide = drifting([flowing(200, 500)])
    expect odds_in(search.trial(tide).json_at("map")) == "0.5000 at (5, 5), 0.5000 at (11, 5)"

    expect search.by(bo).report([flight_over(just(5, 5), 0)]).status() == 204
    expect odds_in(search.trial(tide).json_at("map")) == "0.8333 at (5, 5), 0.1667 at (11, 5)"
  })
}

test "anyone on the team may ask for a trial, and nobody else" with scenarios {
  with_server(() => {
    (search, bo, cy) = (ready_for_trials(), sign_up("bo"), sign_up("cy"))
    seat = search.add_pilot("bo")
    trial = search.by(bo).trial(just_in_time())
    expect trial.status() == 200 and trial.body == search.trial(just_in_time()).body
    expect search.by(bo).open_round(2, just_in_time()).status() == 403

    expect search.caller.delete(seat).status() == 204
    misspelled = json.encode(just_in_time()).replace("surface", "sky")
    for outsider in [bo, cy] {
      expect search.by(outsider).trial(just_in_time()).status() == 404
      expect search.by(outsider).post("/trial", misspelled).status() == 404
    }

    expect search.by(anonymous()).trial(just_in_time()).status() == 401
  })
}

test "a trial refuses a bad body just as opening a round does" with scenarios {
  with_server(() => {
    search = ready_for_trials()
    good = json.encode(just_in_time())
    bad: List<(Text, Text)> = [
      (json.encode(Conditions { ..just_in_time(), forecast: [flowing(199, 500)] }), "forecast"),
      (json.encode(drifting([Period { minutes: 200, flows: Map() }])), "currents[0].flows"),
      (good.replace(`"surface":60`, `"sky":60`), "boat.equipment[0].detects"),
      (
        good.replace(`"minutes_per_cell":12`, `"minutes_per_cell":0`),
        "boat.equipment[0].minutes_per_cell",
      ),
    ]

    for (body, field) in bad {
      refusal = search.post("/trial", body)
      expect refusal.status() == 400 and refusal.text_at("field") == field
      expect refusal.body == search.post("/rounds/1/next", body).body
    }
  })
}

test "there's no trial until round 1 has opened" with scenarios {
  with_server(() => {
    (ann, bo, search) = divided_team()
    for pilot in [ann, bo] {
      refusal = search.by(pilot).trial(with_sonar())
      expect refusal.status() == 409 and refusal.text_at("error") == "sealed"
    }

    expect search.by(bo).trial(misspelled_sonar()).text_at("field") == "boat.equipment[0].detects"
    expect search.by(bo).seal(sure_of("bottom", 3, 2)).status() == 204

    // This closing stops short of round 1.
    prying = ann.with_header("idempotency-key", "used")
    _ = open_search(prying)
    expect search.by(prying).open_round(1, with_sonar()).text_at("error") == "key_reused"
    expect search.trial(with_sonar()).text_at("error") == "sealed"

    expect search.open_round(1, with_sonar()).status() == 201
      and search.by(bo).trial(with_sonar()).status() == 200
  })
}

test "a trial that races with a report and the next round shows one moment, and disturbs neither"
    with scenarios {
  with_server(() => {
    (search, tide) = (ready_for_trials(), drifting([flowing(200, 500)]))
    replies = simulate(only: [], () => tasks.map_index(3, i => {
      if i < 2 { return search.trial(tide) }
      expect search.report([flight_over(just(5, 5), 0)]).status() == 204
      search.open_round(2, tide)
    }))

    moments: List<(Int, Text)> = [
      (2, "0.5000 at (5, 5), 0.5000 at (11, 5)"),
      (2, "0.8333 at (5, 5), 0.1667 at (11, 5)"),
      (3, "0.8333 at (5, 5), 0.1667 at (17, 5)"),
    ]

    for trial in replies[..2] {
      expect moments.has((trial.int_at("round.number"), odds_in(trial.json_at("map"))))
    }

    expect replies[2].status() == 201 and search.odds() == moments[1].1
  })
}

test "trials don't use up rounds, and there's none of a round that couldn't open" with scenarios {
  with_server(() => {
    search = ready_for_trials()
    for number in 2..=200 {
      expect search.trial(drifting([])).int_at("round.number") == number
      expect search.open_round(number, drifting([])).int_at("number") == number
    }

    refusal = search.trial(drifting([]))
    expect refusal.status() == 409 and refusal.text_at("error") == "too_many_rounds"
    expect search.open_round(201, drifting([])).status() == 409

    unforecast = Conditions { ..just_in_time(), forecast: [flowing(199, 500)] }
    expect search.trial(unforecast).text_at("field") == "forecast"
    expect search.open_round(201, unforecast).text_at("field") == "forecast"
  })
}

test "a trial neither repeats an answer for an idempotency key, nor uses one up" with scenarios {
  with_server(() => {
    plain = ready_for_trials()
    search = plain.by(plain.caller.with_header("idempotency-key", "k"))
    expect search.trial(drifting([])).int_at("round.number") == 2
    expect search.open_round(2, just_in_time()).status() == 201
    expect search.trial(drifting([])).int_at("round.number") == 3
  })
}
