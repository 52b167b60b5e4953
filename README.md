# Where the Glider Went

This HTTP service helps a team find a lost underwater glider, without letting the loudest pilot's theory decide where to look. The team lists some *scenarios*, such as drifting on the surface or lying on the bottom. Each pilot then seals an opinion about which of them happened, and where. The service pools those opinions into a map, moves the drifting scenarios with the currents, and proposes sweeps that fit the boat's time. Each trip of the boat is a *round*, and every sweep that finds nothing updates the map for the next one.

The map holds *odds*. Those are a weight for each scenario in each cell of a grid, which says how likely it is that the glider is there, compared with everywhere else. A cell's probability is its odds divided by those of the whole map. So when an empty sweep lowers the odds in one place, every other place becomes more probable.

## Starting the server

Build the server, and start it:

    stet build
    tmp/main

It listens on 127.0.0.1:8080 and saves its data in data/. Set `HOST`, `PORT` or `DATA` to change those.

**Set `JOIN_CODE` before others can reach the server.** Without it anyone can sign up, and members are trusted, so one could fill its memory. See [Signing up](#signing-up).

## A search, start to finish

To follow this example, start a server that has no data and no join code, and paste each block in turn into one shell.

Ann and Bo sign up. Ann opens a search, which makes her its lead, and adds Bo. The team lays the grid over its own chart, with column 0 and row 0 at the southwest corner.

```sh
API=127.0.0.1:8080
field() { sed "s/.*\"$1\":\"\([^\"]*\)\".*/\1/"; }
ANN="Authorization: Bearer $(curl -s $API/join --json '{"name": "ann", "password": "a long password"}' | field token)"
BO="Authorization: Bearer $(curl -s $API/join --json '{"name": "bo", "password": "another password"}' | field token)"

SEARCH=$API/searches/$(curl -s $API/searches -H "$ANN" --json '{
  "name": "Unit 412",
  "grid": {"columns": 20, "rows": 12, "cell_meters": 1000},
  "scenarios": [{"name": "surface", "drifts": true}, {"name": "bottom", "drifts": false}]
}' | field id)
curl $SEARCH/pilots -H "$ANN" --json '{"name": "bo"}'
```

Each weights the scenarios, and marks where they could have begun. Weights run from 1 to 1,000, and only their proportions matter. An area includes its edges, and a mark's weight is spread evenly over it. Leave out a scenario that you think impossible.

```sh
curl -X PUT $SEARCH/opinion -H "$ANN" --json '{"beliefs": [
  {"scenario": "surface", "weight": 3, "marks": [{"area": {"west": 5, "east": 9, "south": 4, "north": 7}}]},
  {"scenario": "bottom", "weight": 1, "marks": [{"area": {"west": 4, "east": 10, "south": 3, "north": 8}}]}
]}'
curl -X PUT $SEARCH/opinion -H "$BO" --json '{"beliefs": [
  {"scenario": "bottom", "weight": 1, "marks": [
    {"area": {"west": 7, "east": 8, "south": 5, "north": 6}, "weight": 4},
    {"area": {"west": 2, "east": 2, "south": 9, "north": 9}, "weight": 1}
  ]}
]}'
```

Opinions stay sealed after closing. **But if there are only one or two, the pooled map gives them away:** one opinion is the whole map, and either of two pilots can subtract their own.

Ann closes the opinions, with the currents since the glider went quiet, a forecast of those to come, and the boat that she has. The reply is round 1: numbered sweeps of one cell each, their start and end minutes, the minute that the boat gets home, and the chance that they find the glider. [The next section](#the-conditions-of-a-round) explains each field of the request.

```sh
CONDITIONS='{
  "currents": [{"minutes": 720, "flows": {"surface": {
    "east_mm_s": 110, "north_mm_s": 40,
    "patches": [{"area": {"west": 12, "east": 19, "south": 0, "north": 11}, "east_mm_s": 20, "north_mm_s": -60}]
  }}}],
  "forecast": [
    {"minutes": 240, "flows": {"surface": {"east_mm_s": 150, "north_mm_s": 30}}},
    {"minutes": 240, "flows": {"surface": {"east_mm_s": -90, "north_mm_s": 10}}}
  ],
  "boat": {
    "home": {"column": -5, "row": 0}, "knots": 9.5, "minutes": 480,
    "equipment": [
      {"name": "sonar", "minutes_per_cell": 25, "detects": {"bottom": 80}},
      {"name": "lookout", "minutes_per_cell": 8, "detects": {"surface": 60}}
    ]
  }
}'
curl $SEARCH/close -H "$ANN" --json "$CONDITIONS"
```

Anyone on the team reports the sweeps that found nothing: proposed ones by number, and any others by a name of their own and the `minute` that they were made. The map changes at once. Bo asks for a trial of the next round, with the currents since the last one opened, and Ann then opens it. **Get every report in before that,** since a sweep can't be reported for a past round.

```sh
curl $SEARCH/rounds/1/empty-sweeps -H "$BO" --json '{
  "proposed": [1, 2, 3],
  "other": [{"name": "coast guard flight", "minute": 90, "area": {"west": 8, "east": 14, "south": 3, "north": 9}, "detects": {"surface": 40}}]
}'
curl $SEARCH/map -H "$BO"
curl "$SEARCH/map?minute=300" -H "$BO"
curl $SEARCH/trial -H "$BO" --json "$CONDITIONS"
curl $SEARCH/rounds/1/next -H "$ANN" --json "$CONDITIONS"
```

The map has the ten `likeliest` cells, and every cell's probability as `rows[row][column]`. Each of its `scenarios` has its own `rows`, its whole `probability`, and the part of that which has drifted `off_grid`.

## The conditions of a round

Closing, opening the next round and asking for a trial all take the same body.

- `currents` lists periods in order, and may be empty. Each has a flow for every drifting scenario, in millimeters a second. Optional `patches` override it in their areas.
- `forecast` is optional, and has the same form. It runs from the round's opening, which is the boat's minute 0, for at least the boat's minutes and at most a week. The round shows its length as `forecast_minutes`.
- `detects` is the percent chance, for each scenario, that one sweep notices a glider that's in the cell. A scenario that isn't listed can't be detected.
- `home` is where the boat starts and ends, and may be off the grid.

## Routes

| Route | Who | What it does |
|-|-|-|
| `POST /join` | anyone with the join code, if one is set | Makes an account, and returns a token |
| `POST /login` | anyone | Returns a token |
| `POST /logout`, `DELETE /me` | a member | Ends the session, or deletes the account |
| `POST /searches` | a member | Opens a search |
| `GET /searches` | a member | Lists theirs. Pass a page's `next` as `?from=` |
| `GET /searches/:id` | the team | Shows it, with its current `round`, which is 0 until closing has opened the first, and its `opinion_count` |
| `DELETE /searches/:id` | the lead | Deletes it |
| `GET /searches/:id/pilots` | the team | Lists the team, and who has given an opinion. Anyone who has gone, but whose opinion counts, has the `role` "former" |
| `POST /searches/:id/pilots` | the lead | Adds a member by name |
| `DELETE /searches/:id/pilots/:pilot` | the lead, or that pilot | Removes one by id |
| `PUT`, `GET /searches/:id/opinion` | the team | Seals, revises or reads the caller's own opinion |
| `POST /searches/:id/close` | the lead | Closes and pools the opinions, and opens round 1 |
| `GET /searches/:id/map` | the team | Shows the current map, or with `?minute=`, where the forecast takes it |
| `GET /searches/:id/rounds/:number` | the team | Shows a round's sweeps, and which were reported |
| `POST /searches/:id/rounds/:number/empty-sweeps` | the team | Reports sweeps that found nothing |
| `POST /searches/:id/rounds/:number/next` | the lead | Ends that round, and opens the next |
| `POST /searches/:id/trial` | the team | Shows the next round and its map, without opening it |
| `GET /healthz` | anyone | Says that the server is up |

A refusal has an `error` code, a `message` and, for bad input, the `field`. NOTES.md has the limits and the finer rules.

## Trying out a round

Opening a round can't be undone, so anyone on the team may first send the same body to `POST /searches/:id/trial`. The reply has the `round` that the lead would open with it now, and the `map` that the team would then see at minute 0. It takes in every sweep that's been reported so far.

A trial is never saved, it ignores an idempotency key, its sweeps can't be reported, and the current round stays open. A bad body gets the same 400 as when a round is opened. A good one gets 409 in two cases:

- `sealed`: round 1 hasn't opened, and a trial of it would give the opinions away. To try things out first, close with no currents and a boat of 0 minutes, and send the currents since the glider went quiet with round 2.
- `too_many_rounds`: the search has had all of its 200 rounds, so no other could open.

## Searching with a forecast

With a forecast, the plan aims at where the odds will be when the boat gets there, and the boat may wait for them. Its speed is over the ground, so currents don't change its legs. Without one, the odds are taken to stay put during the round, so keep such rounds short in a fast current.

The saved map stays the map of minute 0. When a round opens, each cell's odds lie evenly over its square, which travels through the forecast in one piece. An empty sweep multiplies just the part of the square that's in its area, at its minute, by 1 − detection. The round's other sweeps find that part already lowered, and the rest untouched, and the saved map has what's left of each square. A plan's `chance` goes by the same rule. Sweeps may be reported in any order, together or apart. To tell an aircraft where to look, `GET /searches/:id/map?minute=N` shows the current map moved by the forecast's first N minutes. Any other name in that query gets 400.

- **Maps don't show which part of a square was swept.** The map at a minute, and the next round's currents, spread what's left evenly over the square.
- **Where a square's parts can't be followed any further, a simpler rule leaves more odds, and never fewer.** Once sweeps that each covered only some of a square have left under 10^-300 of it, more of those don't lower it. Short of that, every part is followed, even when currents gather a whole map under hundreds of sweeps. A report can then take a minute.
- **A long sweep counts at a single minute.** A proposed one's is halfway from its start to its end, rounded down. An `other` sweep gives its own, from 0 to `forecast_minutes`, and may only leave it out if the round has no forecast. Report a long flight in parts.
- **Sweeps aren't worked out again if the forecast was wrong.** The next round's `currents` run from the last round's opening, and they alone move the saved map. Sweeps that were reported still count against the odds that the forecast put under them.
- **A forecast gets 400 if it's over 200 million steps of work.** For each cell that's followed, a period's flow takes one step if it has no patches. Otherwise it takes one for each half cell that its fastest speed would cross, rounded up. The cells are the grid's, and any outside it where the saved map has odds for that scenario. If the request has `currents`, they count four times over, up to (columns + 100) × (rows + 100). So on the largest grid, a forecast's patched flows may together cross 10,000 cells, or 2,500 after currents. The opinions make no difference to that.

## How the map drifts

Each cell's center moves at the speed of the water that it's in, and changes speed where it crosses a patch's edge. A patch over column 5 reaches from 4.5 to 5.5. After the request's last period, the cell's odds are shared among the cells that it overlaps.

**Odds are followed for 50 columns and 50 rows beyond each edge of the grid,** corners included, as if its cells went on. Out there they move at the flow's own speed and can't be swept, but a later current or a forecast can bring them back. Whatever share is farther out when a round opens stays off for good, and so does what a release without this rule left off the grid. `off_grid` counts both kinds.

**Exactly on an edge or a corner, the glider takes the fastest way that's open, and stays put if there's none.** A tie goes to the way that runs more to the east, and then to the north.

- On an edge, it can go with the water on either side, unless that water pushes toward the edge. If both sides do, it slides along the edge at the average of their velocities along it.
- From a corner, it can go into water that carries it clear of the corner, or along an edge that does. So currents that spiral into a corner hold it there.

## Whose opinions count

The search's `opinion_count` is how many opinions are sealed, and from round 1 on, how many were pooled. It's null if they were pooled by a release that didn't count them. An opinion counts even if its author leaves or is removed, and they stay in the list of pilots for as long as they have an account.

## Signing up

Setting `JOIN_CODE` keeps strangers from making accounts. A code is 16 to 100 ASCII letters, digits or hyphens, and the server won't start with any other. `POST /join` then needs it in a `Join-Code` header, or gets 403 `bad_code`. Logging in needs no code.

## What's proved

The compiler has proved each rule in this section for every input, where a test only tries some. To check the proofs and run the tests, use `stet prove --thorough` and `stet test --thorough --scripts`.

The proofs take the store and the server library at their word, and say nothing of a request that panics or of how long one takes. Unless a line says "no route", it's proved of the functions that a route calls. Signing in, passing them the real caller and the current data, and reading and writing JSON are only tested.

The rules about odds are proved of the saved map. Turning it into the probabilities and the `likeliest` cells that the team sees, at minute 0 or later, is only tested.

**Sealed opinions**

- Until closing, a teammate's opinion is taken exactly when it fits the search's scenarios and grid, apart from the quota. It's saved in its author's row, and nowhere else.
- No route adds or revises an opinion after closing, or changes someone else's except by deleting the whole search.
- What another pilot's opinion says only comes out through the pooled map, though the team sees who has given one. That's proved for every GET, for sealing an opinion, for reports and trials, and for planning a round, including a refusal to close. It's only tested for the step that saves a round, and for changes to accounts, searches and teams.
- No route pools the opinions, or plans on them, until they're closed.
- Only the team sees the map, and only once there is one, which is from closing. They can ask for any minute of the current round's forecast, and no other.

**Pooling**

- Everyone on the team sees the author of every stored opinion in the list of pilots, unless that account is gone. The roles and the order in that list are only tested.
- A search's `opinion_count` is how many opinions are stored until round 1 opens, and then the count that was saved with that round. No route opens round 1 without saving how many were stored, or changes that afterward.
- Closing pools every opinion that's stored for the search, once each, even if its pilot has left the team.
- Each cell's odds are the sum of what each opinion gives it, by its weights.
- Whatever numbers they write, no pilot's opinion adds over a millionth more to the map than another's.
- Pooling gives a scenario some odds in a cell exactly when a pilot marked that cell for it.

**Rounds**

- A round's map is the pool, or the last saved map, moved by the request's `currents` and not by its forecast. The planner is given that map and that forecast. The round isn't saved if an opinion or the map changed during the planning.
- A forecast is only accepted if it lasts from the boat's minutes to a week.
- Currents don't move a scenario that doesn't drift, don't change any scenario's total odds, and don't bring back what was too far out to follow.
- Odds that land in a cell are given up exactly when it's over 50 columns or rows from the grid. Which cell they land in, and that those outside the grid go on drifting, is only tested.
- The boat can sail to each proposed sweep in turn at its stated speed, wait for it, make it, and be home within its minutes. That's in straight lines, with no allowance for land or currents. The team is shown those same sweeps. Nothing is proved about how good they are, whether there are any, or the `chance` that the round states.
- No route edits a search's grid or scenarios, reopens it, opens a round out of order or changes a past one.

**Trials**

- Only the team gets a trial, and only once there's a map and before round 200 has opened.
- In that time, if the lead opens the next round with a trial's body, and nothing has changed in between, the round and the map are exactly those that the trial showed. A body that's refused for one is refused for the other, in the same way. That a good body is accepted is only tested.

**Empty sweeps**

A cell's share is how much of the odds that it has left lay in the swept water. If several of a report's sweeps each cover part of one square, their shares divide up what they find between them. Where a forecast moves the odds, working out the shares is only tested, and the rules below take them as given. So it's only tested that a square's unswept part is spared.

- A scenario that doesn't drift, or any in a round with no forecast, is swept in just the cells of the sweep's area.
- A sweep multiplies each cell's odds by 1 − share × detection, as Bayes' rule says, and moves none of them. Odds are rounded up to whole units, and after a sweep the map has at least 5 x 10^14 of them. NOTES.md says how the rounding can add up.
- It never lowers the odds of a scenario that its equipment couldn't detect, of a cell that had no share in the swept water, on the grid or outside it, or of what's off for good. It never takes a cell's odds to zero.
- On the grid, odds that it could have found always fall against those that it couldn't, unless they'd fall by less than one unit.
- A teammate's report on the current round is taken exactly when it's within the limits, and each of its sweeps is possible and new, with a minute if it needs one, and none beyond the forecast. A number or a name that the round already lists is refused, but a sweep that's reported again under another name counts again.
- The saved map takes in each of a report's sweeps once, with that sweep's own area, minute and equipment and the round's own forecast and earlier sweeps, and the saved round lists them. That holds even if other reports were saved while it was being worked out. No other map or round changes.

**Signing up**

- `POST /join` only makes an account after the request has passed the check of its join code, and no other route signs anyone up with a password. The check itself is only tested.

The compiler also checks, for routes that are added later too, that an opinion is only unsealed for its author's GET or to open a round, and that a sweep is only applied by a report. It checks that a trial saves nothing, too.

## What's checked as it runs

Every saved change is checked against the quotas, and against these rules: only the lead deletes a search, chooses its team, closes the opinions or opens a round; and only the team changes the map or a round.

## What's only tested

**Accounts and teams**

- Teams can't see each other's searches.
- With a join code set, a missing or wrong one is refused, and the code isn't saved, logged or shown. A malformed one stops the server before it touches its data.
- A former pilot has no access and takes no seat. A deleted account's opinions stop counting at once, unless they're already pooled.

**Opinions and closing**

- After closing, the lead can't tell which pilot gave which opinion.
- Conditions that don't suit the search leave it open. A closing that stops short of round 1 is finished by sending it again, and a pilot's revision can't hold it up.

**Drift**

- Drift ends within a hundredth of a cell of where each scenario's own currents lead, from the grid or from within 50 cells of it. It's compared with an exact model on drawn currents, and NOTES.md says where its precision runs out.
- Drift follows the rule for edges and corners, and cutting a period into shorter ones doesn't change the map.

**Plans**

- A plan is useful, waits for odds where that pays, moves on to the parts of a square that it hasn't swept, and has the chance that it states. It's a greedy one, and may not be the best.
- A plan's chance is never over 0.01 less than that of sailing straight to one cell, sweeping it once and sailing home.
- On drawn searches, a plan's chance is never over 0.1 less than the same boat's with less equipment or fewer minutes. Smaller differences between trials may be the planner's doing, and not the boat's.

**Empty sweeps**

- A refused report saves nothing, and a sweep counts once even with races, retries and crashes.
- However often a round's sweeps overlap, each cell keeps the odds that they'd all miss a glider that's anywhere in its square, by the exact model of drift. The order of sweeps, and how they're split into reports, don't change the map.

**Maps**

- Whole searches, from opinions through several rounds and restarts, with and without forecasts, show the same probabilities as a plain model, at minute 0 and later. That includes valid conditions being accepted.
- The map's query takes no name but `minute`.

**Trials**

- A trial uses up no round or idempotency key, and one that races with a report or the next round shows the search at a single moment. The 409 codes for trials are only tested too.

**Large searches and old data**

- With the heaviest forecast that's allowed, a trial, the map at its last minute and a report of 200 sweeps are still answered. So are a plan and 400 sweeps on a map that currents have gathered.
- Data from before opinions were counted, odds were followed outside the grid or rounds had forecasts still opens.
