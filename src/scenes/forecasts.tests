// Opening a round with a forecast.
import json
import server/scenarios
import ../currents { Patch, Period }
import ../main { with_server }
import ../round_routes { Conditions }
import ../samples { flowing, just }
import ./helpers { afloat_or_sunk, just_in_time, marking, restart }

test "a round shows its forecast's length, and the forecast doesn't move the map" with scenarios {
  with_server(() => {
    search = afloat_or_sunk(5)
    round = search.open_round(1, just_in_time())
    expect round.int_at("forecast_minutes") == 200 and round.int_at("drift_minutes") == 0
    expect search.odds() == "1.0000 at (5, 5)"

    restart()
    expect search.get("/rounds/1").body == round.body
  })
}

test "a forecast may be left out or empty" with scenarios {
  with_server(() => {
    search = afloat_or_sunk(5)
    empty = json.encode(Conditions { ..just_in_time(), forecast: [] })
    left_out = empty.replace(`"forecast":[],`, "")
    expect left_out != empty
    for (route, body) in [("close", left_out), ("rounds/1/next", empty)] {
      round = search.post("/{route}", body)
      expect round.int_at("forecast_minutes") == 0 and round.int_at("sweeps.size") == 0
    }
  })
}

test "a bad forecast leaves the search as it was" with scenarios {
  with_server(() => {
    search = afloat_or_sunk(5)
    off_grid = Patch { area: just(20, 0), east_mm_s: 0, north_mm_s: 0 }
    bad = [
      (flowing(199, 500), "forecast"),
      (flowing(10_081, 500), "forecast"),
      (Period { minutes: 200, flows: Map() }, "forecast[0].flows"),
      (flowing(200, 500, 0, [off_grid]), "forecast[0].flows"),
    ]

    for (period, field) in bad {
      refusal = search.open_round(1, Conditions { ..just_in_time(), forecast: [period] })
      expect refusal.status() == 400 and refusal.text_at("field") == field
      expect search.seal(marking(just(5, 5), ["surface", "bottom"])).status() == 204
    }

    week = Conditions { ..just_in_time(), forecast: [flowing(10_080, 500)] }
    expect search.open_round(1, week).int_at("forecast_minutes") == 10_080
    for (period, field) in bad {
      next = Conditions { ..week, currents: week.forecast, forecast: [period] }
      expect search.open_round(2, next).text_at("field") == field
    }

    expect search.odds() == "1.0000 at (5, 5)"
  })
}
