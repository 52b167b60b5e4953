// Reporting empty sweeps, so that each counts once. The rounds here have no forecast.
import tasks
import server/scenarios
import ../grid { Area }
import ../main { with_server }
import ../round { OtherSweep }
import ./helpers { SearchClient, divided_team, flight, one_cell_east, with_sonar }

fn surface_to_bottom_odds(search: SearchClient) -> Text {
  (search.probability("surface") / search.probability("bottom")).to_fixed(3)
}

test "each empty sweep counts against just what it could have detected" with scenarios {
  with_server(() => {
    (_, bo, search) = divided_team()

    // Both scenarios are now in the cell that gets swept.
    _ = search.open_round(1, with_sonar(one_cell_east))
    expect search.by(bo).report(proposed: [1]).status() == 204
    expect surface_to_bottom_odds(search) == "4.000"
    expect search.by(bo).report([flight]).status() == 204
    expect surface_to_bottom_odds(search) == "1.000"

    round = search.get("/rounds/1")
    expect round.json_at("sweeps.0.is_reported") == "true"
    expect round.json_at("sweeps.1.is_reported") == "false"
    expect round.text_at("other_sweeps.0.name") == "flight"
    expect round.int_at("other_sweeps.0.minute") == 0
  })
}

test "a report with a repeated or impossible sweep changes nothing" with scenarios {
  with_server(() => {
    (_, bo, search) = divided_team()
    expect search.by(bo).report([flight]).text_at("error") == "wrong_round"
    _ = search.open_round(1, with_sonar())
    expect search.report([flight]).status() == 204

    pilot = search.by(bo)
    for repeat in [pilot.report([flight]), pilot.report(proposed: [2, 1, 1])] {
      expect repeat.text_at("error") == "already_reported"
    }

    expect pilot.report(proposed: List.filled(201, 1)).status() == 400
    for bad in [`{}`, `{"proposed": [1, 3]}`, `{"proposed": [0]}`] {
      expect pilot.post("/rounds/1/empty-sweeps", bad).status() == 400
    }

    impossible = [
      OtherSweep { ..flight, detects: Map.of_pairs([("sky", 75)]) },
      OtherSweep { ..flight, minute: 1 },
      OtherSweep { ..flight, area: Area { ..flight.area, east: 4 } },
    ]

    for sweep in impossible { expect pilot.report([sweep]).status() == 400 }
    expect surface_to_bottom_odds(search) == "0.250"
  })
}

test "sweeps that two pilots report at the same time each count once" with scenarios {
  with_server(() => {
    (ann, bo, search) = divided_team()
    _ = search.open_round(1, with_sonar())
    reports = [(ann, 1), (bo, 1), (bo, 2)]
    statuses = simulate(only: [], () => {
      tasks.map_index(3, i => search.by(reports[i].0).report(proposed: [reports[i].1]).status())
    })

    expect statuses.sorted() == [204, 204, 409]
    expect surface_to_bottom_odds(search) == "16.000"
  })
}

test "a report that races with the next round is either counted or refused" with scenarios {
  with_server(() => {
    (_, bo, search) = divided_team()
    _ = search.open_round(1, with_sonar())
    replies = simulate(only: [], () => tasks.map_index(2, i => {
      if i == 0 { search.open_round(2, with_sonar()) } else { search.by(bo).report([flight]) }
    }))

    expected = if replies[1].status() == 204 { "0.250" } else { "1.000" }
    expect surface_to_bottom_odds(search) == expected
  })
}

test "whatever fails, what was acknowledged is kept, and a retry doesn't count twice"
    with scenarios {
  with_server(() => {
    (_, bo, search) = divided_team()
    (closed, reported) = simulate(
      () => (search.open_round(1, with_sonar(one_cell_east)), search.by(bo).report([flight]))
    )

    (closed_again, reported_again) =
      (search.open_round(1, with_sonar(one_cell_east)), search.by(bo).report([flight]))
    if closed.end is :status(201) { expect closed_again.text_at("error") == "closed" }
    if reported.end is :status(204) { expect reported_again.text_at("error") == "already_reported" }
    expect search.get("/map").json_at("scenarios.0.rows.0") == "[0,0.2,0,0]"
  })
}
