// Drawn searches, from their opinions through several rounds, against plain_search.tests.
import json
import sim
import server/scenarios { Reply, TestClient }
import ../boat { Detection, Equipment }
import ../currents { Flow, Period }
import ../main { with_server }
import ../opinion { Opinion }
import ../plain_search { PlainMap, scenario_names }
import ../report { Report }
import ../round { OtherSweep }
import ../round_routes { Conditions }
import ../samples { any_area, any_belief, boat_with, just }
import ./helpers { SearchClient, deep_search, flight, open_search, restart, sign_up }

fn some_scenarios() -> List<Text> {
  certain = sim.one_of(scenario_names)
  scenario_names.filter(name => name == certain or Sim.below(2) == 1)
}

fn any_detection() -> Detection {
  Map.of(some_scenarios(), name => (name, 99 - Sim.below(100)))
}

// A search on the server, and what it should hold.
data Mirrored {
  search: SearchClient,
  model: PlainMap,
  number: Int = 0,
  equipment: List<Equipment> = [],
  reported: Set<Text> = Set(),
  forecast_minutes: Int = 0,
  tolerance: F64 = 1e-9,
}

// Each pilot may revise their opinion, and the lead may have none.
fn mirrored_search(team: [TestClient]) -> Mirrored {
  search = open_search(team[0], ["bo", "cy"], deep_search)

  var opinions = Map<Int, Opinion>()
  for _ in 0..=Sim.below(5) {
    pilot = Sim.below(3)
    opinion = Opinion { beliefs: some_scenarios().map(name => any_belief(name)) }
    expect search.by(team[pilot]).seal(json.encode(opinion)).status() == 204
    opinions[pilot] = opinion
  }

  Mirrored { search, model: PlainMap(opinions.values()) }
}

// The pilot tries it out first.
fn Mirrored.open_any_round(edit self, pilot: TestClient) {
  var tide = Period { minutes: 600, flows: Map() }
  for name in ["deep", "surface"] {
    // A far move leaves only some of the grid's cells close enough to be followed.
    moves: List<Int> = if Sim.below(6) == 5 { [0, 52, -52] } else { [0, 1, -1] }
    (east, north) = (sim.one_of(moves), sim.one_of(moves))
    tide.flows[name] = Flow { east_mm_s: 50 * east, north_mm_s: 50 * north }
    @model.carry(name, east, north)
  }

  var forecast = List<Period>()
  @model.forecast = Map()
  if Sim.below(2) == 1 {
    @tolerance = 1e-4  // A share is rounded to millionths, of which a sweep may leave a hundredth.
    forecast.push(Period { minutes: 200, flows: Map() })
    for name in ["deep", "surface"] {
      (east, north) = (sim.one_of([1, -1, 0, 2]), sim.one_of([0, 1, -1]))
      forecast[0].flows[name] = Flow { east_mm_s: 300 * east, north_mm_s: 300 * north }
      @model.forecast[name] = (east, north)
    }
  }

  @forecast_minutes = 200 * forecast.size
  @equipment = ["sonar", "radio"].map(name => Equipment {
    name,
    minutes_per_cell: 20,
    detects: any_detection(),
  })

  conditions = Conditions { currents: [tide], forecast, boat: boat_with(200, @equipment) }
  trial = @search.by(pilot).trial(conditions)
  round = @search.open_round(@number + 1, conditions)
  expect round.status() == 201
  if @number == 0 {
    expect trial.text_at("error") == "sealed"
  } else {
    expect trial.json_at("round") == round.body
    expect trial.json_at("map") == @search.by(pilot).get("/map").body
  }

  @number += 1
  @reported = Set()
}

// The report may repeat a sweep, or name one that the plan lacks, and then none of it counts.
fn Mirrored.send_any_report(edit self, pilot: TestClient) {
  report = Report {
    proposed: List.filled_by(1 + Sim.below(2), _ => 1 + Sim.below(6)),
    other: List.filled_by(Sim.below(3), _ => {
      minute = Sim.below(@forecast_minutes + 1)
      OtherSweep {
        name: "flight {Sim.below(6)}",
        area: any_area(),
        detects: any_detection(),
        minute,
      }
    }),
  }

  shown = @search.by(pilot).get("/rounds/{@number}")
  status = @search.by(pilot).report(report.other, report.proposed, @number).status()
  var after = copy self
  expect status == after.take_report(report, shown)
  if status == 204 { self = after }
}

// Returns the status that the report should get. It goes by the sweeps that the pilot was shown.
fn Mirrored.take_report(edit self, report: Report, shown: Reply) -> Int {
  for number in report.proposed {
    if number > shown.int_at("sweeps.size") { return 400 }
    if not @reported.add("sweep {number}") { return 409 }
    sweep = "sweeps.{number - 1}"
    cell = just(shown.int_at("{sweep}.cell.column"), shown.int_at("{sweep}.cell.row"))
    minute = (shown.int_at("{sweep}.start_minute") + shown.int_at("{sweep}.end_minute")) / 2
    for item in @equipment {
      if item.name == shown.text_at("{sweep}.equipment") {
        @model.sweep(cell, item.detects, minute)
      }
    }
  }

  for sweep in report.other {
    if not @reported.add(sweep.name) { return 409 }
    @model.sweep(sweep.area, sweep.detects, sweep.minute else 0)
  }

  204
}

fn Mirrored.is_about(self, shown: json.Node, probability: F64) -> Bool {
  shown.float().is_near(probability, @tolerance) and (shown.float() > 0.0) == (probability > 0.0)
}

fn Mirrored.expect_same_map(self, pilot: TestClient) {
  map = json.parse(@search.by(pilot).get("/map").body)
  var combined = List.filled(12, 0.0)
  for i, name in scenario_names {
    layer = map.at("scenarios").item(i)
    cells = List.filled_by(12, at => @model.in_cell(name, at % 4, at / 4))
    expect layer.at("name").text() == name
    expect @is_about(layer.at("off_grid"), @model.off_grid(name))
    expect @is_about(layer.at("probability"), cells.sum() + @model.off_grid(name))
    for at, probability in cells {
      expect @is_about(layer.at("rows").item(at / 4).item(at % 4), probability)
      combined[at] += probability
    }
  }

  for at, probability in combined {
    expect @is_about(map.at("rows").item(at / 4).item(at % 4), probability)
  }

  ranked = combined.filter(probability => probability > 0.0).sorted_by(probability => -probability)
  expect map.at("likeliest").items().count() == min(ranked.size, 10)
  for rank, probability in ranked.first_items(10) {
    likely = map.at("likeliest").item(rank)
    at = likely.at("cell").at("row").int() * 4 + likely.at("cell").at("column").int()
    expect @is_about(likely.at("probability"), probability)
    expect @is_about(likely.at("probability"), combined[at])
  }
}

fn Mirrored.expect_same_map_later(self, pilot: TestClient) {
  minute = Sim.below(@forecast_minutes + 1)
  map = json.parse(@search.by(pilot).get("/map?minute={minute}").body)
  for i, name in scenario_names {
    for at in 0..12 {
      shown = map.at("scenarios").item(i).at("rows").item(at / 4).item(at % 4).float()
      expect shown.is_near(@model.in_area(name, just(at % 4, at / 4), minute), @tolerance)
    }
  }
}

test "two searches each agree with a plain model, from opinions to their last sweeps" (
  _seed: sim.Seed,
) with scenarios {
  set_time_limit(2m)
  with_server(() => {
    team = [sign_up("ann"), sign_up("bo"), sign_up("cy")]
    var searches = [mirrored_search(team), mirrored_search(team)]
    for _ in 0..12 {
      edit search = searches[Sim.below(2)]
      if search.number == 0 or Sim.below(4) == 3 {
        search.open_any_round(team[Sim.below(3)])
      } else {
        search.send_any_report(team[Sim.below(3)])
      }

      if Sim.below(12) == 11 { restart() }

      search.expect_same_map(team[Sim.below(3)])
      search.expect_same_map_later(team[0])
    }
  })
}
