// What several scripts send. Most of it is as large as the server allows.
import json { Json }
import /src/boat { Boat, BoatMinutes, Detection, Equipment, Percent }
import /src/currents { Flow, Patch, Period, PeriodMinutes, Speed }
import /src/grid { Area, CellMeters, Coordinate, Grid, Position }
import /src/opinion { Belief, Mark, Opinion }
import /src/search { Name, Scenario }

pub data NewSearch is Json { name: Text = "Unit 412", grid: Grid, scenarios: List<Scenario> }
pub data Conditions is Json { currents: List<Period> = [], forecast: List<Period> = [], boat: Boat }
pub data Flight is Json { name: Text, area: Area, detects: Detection, minute: Int? = none }
pub data Report is Json { proposed: List<Int> = [], other: List<Flight> = [] }

pub const week = 10_080
pub const everywhere = Area { west: 0, east: 99, south: 0, north: 99 }
pub const southwest = Area { west: 0, east: 49, south: 0, north: 49 }
const southeast = Area { west: 50, east: 99, south: 0, north: 49 }
const northwest = Area { west: 0, east: 49, south: 50, north: 99 }
const northeast = Area { west: 50, east: 99, south: 50, north: 99 }

pub fn just(column: Coordinate, row: Coordinate) -> Area {
  Area { west: column, east: column, south: row, north: row }
}

// The names of the largest search's first scenarios, of which it has 8.
pub fn cases(count: Size) -> List<Name> { List.filled_by(count, at => "case {at}") }

pub fn detecting(names: [Name], percent: Percent) -> Detection {
  Map.of(names, name => (name, percent))
}

pub fn largest_search(cell_meters: CellMeters) -> NewSearch {
  NewSearch {
    grid: Grid { columns: 100, rows: 100, cell_meters },
    scenarios: cases(8).map(name => Scenario { name, drifts: true }),
  }
}

pub fn largest_opinion() -> Opinion {
  marks = List.filled(100, Mark { area: everywhere, weight: 1000 })
  Opinion { beliefs: cases(8).map(scenario => Belief { scenario, weight: 1000, marks }) }
}

// It has a sensor for each scenario.
pub fn fastest_boat(minutes: BoatMinutes) -> Boat {
  equipment = cases(8).map(name => {
    Equipment { name: "sensor for {name}", minutes_per_cell: 1, detects: detecting([name], 50) }
  })

  Boat { home: Position { column: 0, row: 0 }, knots: 100, minutes, equipment }
}

// Its flights detect all but the last scenario.
pub fn largest_report() -> Report {
  detects = detecting(cases(7), 99)
  other = List.filled_by(200, at => Flight { name: "flight {at}", area: everywhere, detects })
  Report { other }
}

// All 8 scenarios have the same flow.
pub fn period(minutes: PeriodMinutes, east: Speed, north: Speed, patches: [Patch] = []) -> Period {
  flow = Flow { east_mm_s: east, north_mm_s: north, patches }
  Period { minutes, flows: Map.of(cases(8), name => (name, flow)) }
}

// The whole grid goes around. The hidden patches put an edge between every two cells.
pub fn eddy(speed: Speed) -> List<Patch> {
  hidden = List.filled_by(100, at => Patch { area: just(at, at), east_mm_s: 0, north_mm_s: 0 })
  hidden + [
    Patch { area: northeast, east_mm_s: -speed, north_mm_s: speed },
    Patch { area: northwest, east_mm_s: -speed, north_mm_s: -speed },
    Patch { area: southwest, east_mm_s: speed, north_mm_s: -speed },
    Patch { area: southeast, east_mm_s: speed, north_mm_s: speed },
  ]
}

// Carries all of the grid's odds to the corner at its center, at top speed.
pub const sink = Flow {
  east_mm_s: 0,
  north_mm_s: 0,
  patches: [
    Patch { area: southwest, east_mm_s: 10_000, north_mm_s: 10_000 },
    Patch { area: northwest, east_mm_s: 10_000, north_mm_s: -10_000 },
    Patch { area: southeast, east_mm_s: -10_000, north_mm_s: 10_000 },
    Patch { area: northeast, east_mm_s: -10_000, north_mm_s: -10_000 },
  ],
}

// Spreads an even map over 200 by 200 cells of 600 meters, with the grid in their middle. Odds that
// leave the grid for water that's twice as fast end up twice as far apart.
pub fn spreading() -> List<Period> {
  slow_east = Patch { area: everywhere, east_mm_s: 5_000, north_mm_s: 0 }
  slow_north = Patch { area: everywhere, east_mm_s: 0, north_mm_s: 5_000 }
  [
    period(200, 10_000, 0, [slow_east]),
    period(100, -10_000, 0),  // This puts the west half on the grid.
    period(200, 0, 10_000, [slow_north]),
    period(200, -5_000, -10_000),  // And this the east half.
    period(200, 0, 10_000, [slow_north]),
    period(250, 2_000, -6_000),
  ]
}
