# Reviews

## 2027-01-08, at 4f46da6

One bug was found, in planning with a forecast. None was found in trials as such, or in the maps.

### Bug: with a forecast, a plan can ignore a reachable cell that has 90 percent of the odds

**Input.** Open a search of 100 by 100 cells of 2,000 meters, with "surface", which drifts, and "bottom", which doesn't. Seal this opinion:

```json
{"beliefs": [
  {"scenario": "surface", "weight": 1, "marks": [{"area": {"west": 0, "east": 99, "south": 0, "north": 99}}]},
  {"scenario": "bottom", "weight": 9, "marks": [{"area": {"west": 80, "east": 80, "south": 80, "north": 80}}]}
]}
```

Close it with no currents, this boat, and a tide as the forecast: eight periods of 360 minutes, in which "surface" runs east at 250 and -250 mm/s by turns, with no patches.

```json
{"home": {"column": 0, "row": 0}, "knots": 6, "minutes": 2880, "equipment": [
  {"name": "lookout", "minutes_per_cell": 2, "detects": {"surface": 60}},
  {"name": "sonar", "minutes_per_cell": 25, "detects": {"bottom": 80}}
]}
```

**The right answer** is a plan that sweeps (80, 80) with the sonar, with a `chance` of about 0.9. That cell is 1,222 minutes from home, and the tide doesn't move its odds. A single sweep of it fits, and has a chance of 0.72. The program itself gives 0.90 if the lookout is left out, if the forecast is left out, or if the current is a steady 250 east.

**What it did.** It answered 201 in under a second, with 619 sweeps that all lie within 20 columns and rows of home, and a `chance` of 0.0018. The boat spends its two days there, and nothing warns that a plan 500 times as good exists. A trial and a later round give the same. A trial at 10 knots gives 0.90, so it also tells the team that they need a faster boat when they don't.

README.md says that a plan is useful, though it may not be the best. The gaps in NOTES.md don't cover this, since the missed odds don't move and the plan doesn't end early.

On this opinion, 20 of 240 mixes of cell size, tide and boat had a chance of about 0.01 or less where 0.9 could be had. All had a lookout of 1 to 3 minutes a cell. Another is 5,000-meter cells, 10 knots, 4,320 minutes, a 3-minute lookout and a tide of 500, which gives 0.0017.

### For the owner to decide

NOTES.md names these gaps. Each was tried, and could hurt a team.

- **On a large map in fast water, more boat time can give a far worse plan,** since it aims by where the odds are only every so often. Take 100 by 100 cells of 100 meters, with 90 percent on "surface" at (10, 50), and the rest spread evenly over seven scenarios that don't drift. The forecast is 1,000 mm/s east. A 10-knot boat at (10, 50) has an 8-minute lookout that detects "surface" at 60, and a 25-minute sonar that detects the rest at 80. It gets a `chance` of 0.88 with 720 minutes, and 0.11 with 2,880.
- **A plan that ends early doesn't say so.** On the largest map, with seven scenarios spiraling into its center at 2 m/s and a lookout that detects 2 percent, a boat that had a week was home at minute 2,064. Half of the odds lay on the bottom, where its sonar could have gone on searching.
- **Rounding can make the order of reports matter.** Of two equally likely cells, sweeping one 8 times at 99 percent and then the other leaves 91 and 9 percent. The same sweeps by turns leave 50 and 50.
- **A search can be shut for good with no map.** A close with a used idempotency key got 409, but shut the opinions. The only author then deleted their account. Closing now gets `no_opinions`, and a new opinion gets `closed`.
- **A lead who deletes their account deletes the team's search,** with all of its reports, even while it's under way. Nobody else can take it over.

### What was tried

All of it ran against the built server.

- About 5,600 drawn searches of three rounds each, with patches, forecasts, reports and some kills, against a separate model that drifts in exact fractions. Every map, map at a minute and `chance` agreed, every voyage fitted, and every trial equaled the round that then opened.
- Several hundred plans on large maps, with and without a forecast, which found the bug.
- Strangers, removed pilots, odd and bad bodies, idempotency keys, round 200, and eight callers at once opening a round or reporting.
- The largest maps, with eddies, sinks, fast tides and 624 patched periods. All were answered. The slowest trial or round took 48 seconds, and the slowest report 22. Twelve heavy trials at once held up no report.
- A kill during closing, which sending it again finished. A data file that's cut short stops the server from starting after a clean stop. After a kill, the server logs it and goes on without the lost writes.
