# Reviews

## 2027-01-08, second review, at 4b4c2b4

One new bug was found, in planning without a forecast. The first review's bug, below, is still there. The first point for the owner is likely to matter more often than either.

### Bug: without a forecast, a plan can ignore four reachable cells that have 85 percent of the odds

**Input.** Open a search of 100 by 100 cells of 10,000 meters, with "surface", which drifts, and "bottom", which doesn't. Seal this opinion:

```json
{"beliefs": [
  {"scenario": "surface", "weight": 1, "marks": [
    {"area": {"west": 0, "east": 99, "south": 0, "north": 99}, "weight": 1},
    {"area": {"west": 0, "east": 4, "south": 0, "north": 4}, "weight": 9}
  ]},
  {"scenario": "bottom", "weight": 9, "marks": [
    {"area": {"west": 0, "east": 99, "south": 0, "north": 99}, "weight": 1},
    {"area": {"west": 80, "east": 81, "south": 80, "north": 81}, "weight": 19}
  ]}
]}
```

Close it with no currents, no forecast and this boat:

```json
{"home": {"column": 0, "row": 0}, "knots": 8, "minutes": 10080, "equipment": [
  {"name": "sonar", "minutes_per_cell": 120, "detects": {"bottom": 80}},
  {"name": "lookout", "minutes_per_cell": 2, "detects": {"surface": 60}},
  {"name": "radio", "minutes_per_cell": 1, "detects": {"surface": 80}}
]}
```

**The right answer** is a plan that sweeps the four cells from (80, 80) to (81, 81) with the sonar, with a `chance` of about 0.76. They're 4,582 minutes from home, and six sweeps there fit. The program itself gives 0.77 if the lookout is left out, 0.76 if the radio is, and 0.75 with the sonar alone. This boat could sail any of those plans.

**What it did.** It answered 201 at once, with 234 sweeps that all lie within 36 columns and rows of home, and a `chance` of 0.09. One sonar sweep of the map's likeliest cell would give 0.17. So a third piece of equipment wastes the week, and nothing warns of it. A trial gives the same, and 0.77 at 8.5 knots, which suggests a faster boat that isn't needed. README.md allows a plan that isn't the best, but not one that isn't useful.

It's rare. Of 2,675 searches drawn to resemble this one, 18 fell more than 0.2 short of their own sonar-only plan. All 18 had three pieces of equipment, one of which took a minute a cell, and at least four days. Of 608 broader draws, the worst got 0.21 where 0.41 could be had.

### For the owner to decide

README.md or NOTES.md gives each of these rules. Each was tried, and could hurt a team. The searches have 20 by 12 cells, of 1,000 meters unless it says otherwise.

- **With a forecast, repeated sweeps clear odds that were never in the swept water, and the program's own plans do that.** The rule 1 − share × detection lowers a whole square, so the next sweep of the same part counts as if it were fresh. Take cells of 20,000 meters, half on each scenario at (5, 5), and a forecast of 720 minutes at 250 east and 200 north. An 8-knot boat at (2, 5) has 720 minutes, and a 12-minute lookout that detects "surface" at 60. All 19 of its sweeps are of (5, 5), which 31 percent of the drifting square has left for good before the first. The plan states a `chance` of 0.50, but finds a simulated glider 0.34 of the time. Once it's reported, "surface" has 0.0003, where about 0.24 is right, so the team would give that scenario up. It follows the ticket's formula, but goes against what rule 6 in NOTES.md seems to promise.
- **A wrong forecast can all but erase a scenario.** With half on each at (5, 5), forecast 480 minutes at 500 east, and report the plan's 22 lookout sweeps of columns 6 to 15. Then open round 2 with the real currents, 100 west. The boat never searched where those took the odds, yet "surface" has under 0.000001, and nothing warns of it.
- **A mistaken report is for good, and any pilot can make one.** It can't be tried out or taken back. One flight that detects 90, reported as "f", "F" and "f ", counted three times, and took "surface" from 0.5 to 0.001 instead of 0.09.
- **Opening a round in slow water beside fast changes where the odds go.** Mark (5, 5), under a patch of 10 east in a flow of 500 east. One request of 720 minutes leaves everything in columns 5 and 6. Two of 360 put 0.17 in column 17.

### What was tried

All of it ran against the built server. Nothing else was wrong.

- About 3,700 plans, most without a forecast, nearly all against the same boat with less equipment. About 280, most on smaller maps with a forecast, were also set against half the time or speed. The worst of those got 0.37 where 0.50 could be had.
- Data that three earlier releases saved and were killed on, the first release included. Maps were unchanged, repeats were still refused, and reports, trials and rounds went on.
- A data file that couldn't grow, which gave 507 and lost nothing that was accepted. A second server on the same data, through a link, which refused to start. Eight large trials at once in 256 MB, of which some got 503 or 507, and the server stayed up.
- The quotas: 100 of the largest opinions, closed with a 2 MB body in 16 seconds, a 51st search and a 101st opinion. Deleting a search of 200 rounds of 2 MB. Deleting the lead of 50 searches of 200 rounds, with a kill straight after, which the restart finished.
- A forecast of 10,080 patched periods, with seven reports and three maps at its last minute all at once. Each was answered within 40 seconds, and the round listed all seven.
- Odd numbers, repeated and misspelled fields, names that differ by case or accents, pages of searches, and README.md's example as it's written. A misspelled field gets 400, but a misspelled query such as `map?minutes=100` shows minute 0 without a word.

## 2027-01-08, at 4f46da6

One bug was found, in planning with a forecast. None was found in trials as such, or in the maps.

### Bug: with a forecast, a plan can ignore a reachable cell that has 90 percent of the odds

**Input.** Open a search of 100 by 100 cells of 2,000 meters, with "surface", which drifts, and "bottom", which doesn't. Seal this opinion:

```json
{"beliefs": [
  {"scenario": "surface", "weight": 1, "marks": [{"area": {"west": 0, "east": 99, "south": 0, "north": 99}}]},
  {"scenario": "bottom", "weight": 9, "marks": [{"area": {"west": 80, "east": 80, "south": 80, "north": 80}}]}
]}
```

Close it with no currents, this boat, and a tide as the forecast: eight periods of 360 minutes, in which "surface" runs east at 250 and -250 mm/s by turns, with no patches.

```json
{"home": {"column": 0, "row": 0}, "knots": 6, "minutes": 2880, "equipment": [
  {"name": "lookout", "minutes_per_cell": 2, "detects": {"surface": 60}},
  {"name": "sonar", "minutes_per_cell": 25, "detects": {"bottom": 80}}
]}
```

**The right answer** is a plan that sweeps (80, 80) with the sonar, with a `chance` of about 0.9. That cell is 1,222 minutes from home, and the tide doesn't move its odds. A single sweep of it fits, and has a chance of 0.72. The program itself gives 0.90 if the lookout is left out, if the forecast is left out, or if the current is a steady 250 east.

**What it did.** It answered 201 in under a second, with 619 sweeps that all lie within 20 columns and rows of home, and a `chance` of 0.0018. The boat spends its two days there, and nothing warns that a plan 500 times as good exists. A trial and a later round give the same. A trial at 10 knots gives 0.90, so it also tells the team that they need a faster boat when they don't.

README.md says that a plan is useful, though it may not be the best. The gaps in NOTES.md don't cover this, since the missed odds don't move and the plan doesn't end early.

On this opinion, 20 of 240 mixes of cell size, tide and boat had a chance of about 0.01 or less where 0.9 could be had. All had a lookout of 1 to 3 minutes a cell. Another is 5,000-meter cells, 10 knots, 4,320 minutes, a 3-minute lookout and a tide of 500, which gives 0.0017.

### For the owner to decide

NOTES.md names these gaps. Each was tried, and could hurt a team.

- **On a large map in fast water, more boat time can give a far worse plan,** since it aims by where the odds are only every so often. Take 100 by 100 cells of 100 meters, with 90 percent on "surface" at (10, 50), and the rest spread evenly over seven scenarios that don't drift. The forecast is 1,000 mm/s east. A 10-knot boat at (10, 50) has an 8-minute lookout that detects "surface" at 60, and a 25-minute sonar that detects the rest at 80. It gets a `chance` of 0.88 with 720 minutes, and 0.11 with 2,880.
- **A plan that ends early doesn't say so.** On the largest map, with seven scenarios spiraling into its center at 2 m/s and a lookout that detects 2 percent, a boat that had a week was home at minute 2,064. Half of the odds lay on the bottom, where its sonar could have gone on searching.
- **Rounding can make the order of reports matter.** Of two equally likely cells, sweeping one 8 times at 99 percent and then the other leaves 91 and 9 percent. The same sweeps by turns leave 50 and 50.
- **A search can be shut for good with no map.** A close with a used idempotency key got 409, but shut the opinions. The only author then deleted their account. Closing now gets `no_opinions`, and a new opinion gets `closed`.
- **A lead who deletes their account deletes the team's search,** with all of its reports, even while it's under way. Nobody else can take it over.

### What was tried

All of it ran against the built server.

- About 5,600 drawn searches of three rounds each, with patches, forecasts, reports and some kills, against a separate model that drifts in exact fractions. Every map, map at a minute and `chance` agreed, every voyage fitted, and every trial equaled the round that then opened.
- Several hundred plans on large maps, with and without a forecast, which found the bug.
- Strangers, removed pilots, odd and bad bodies, idempotency keys, round 200, and eight callers at once opening a round or reporting.
- The largest maps, with eddies, sinks, fast tides and 624 patched periods. All were answered. The slowest trial or round took 48 seconds, and the slowest report 22. Twelve heavy trials at once held up no report.
- A kill during closing, which sending it again finished. A data file that's cut short stops the server from starting after a clean stop. After a kill, the server logs it and goes on without the lost writes.
