# Notes

## Open questions
None.

## Rules that must always hold
1. Nobody else can read my opinion, even after closing. Nobody sees the map until opinions are closed, and what they say makes no difference to whether closing is refused.
2. Only I can change my opinion, and nobody can add or revise one after closing.
3. A cell that any pilot considered possible is never erased by pooling alone.
4. Every pilot has an equal say, the lead included, however large the numbers that they write.
5. The team can always see how many opinions count, and every author who still has an account.
6. Currents move only the drifting scenarios, and never make a scenario more or less likely. Odds within 50 cells of the grid go on drifting with them.
7. Wherever the supplied currents settle the path, drift ends within a hundredth of a cell of where they lead. Settled or not, cutting a request's period into shorter ones with the same flows gives the same map, to that precision.
8. A forecast never moves the saved map, so no minute of drift is counted twice.
9. An empty sweep lowers only odds that its equipment could have detected, and that the round's forecast puts in the swept water at the sweep's minute. It counts once. However often a round is swept, the part of a square that no sweep reached is never lowered.
10. Once a round is open, neither its map at any minute nor the report of a single sweep is refused as too much work.
11. Proposed sweeps, including travel out and back and any waiting, always fit within the boat's available minutes.
12. A plan's chance is never over 0.01 less than that of sailing straight to one cell, sweeping it once and sailing home, where that fits.
13. A trial changes no later answer. If the lead opens the round with its body, and nothing has changed in between, the round and the map are exactly those that it showed.
14. When a join code is set, nobody gets an account without it.

## Other rules
These are the ones that neither SPEC.md nor README.md gives.

### Accounts and teams
- A sign-up without the right join code gets its 403 whether or not its name is taken.
- A lead may add any member to a team without asking.
- A search stays until its lead deletes it, and anyone outside its team gets 404.
- A former pilot can't be removed again (404).
- Deleting an account deletes its opinions and the searches that it led. Other teams' maps that are already pooled don't change.

### Closing and opening rounds
- The lead may close once there's one opinion, without waiting for the rest.
- A valid request to close shuts the opinions at once, before round 1 is planned. If it then fails, as on a restart or with a used idempotency key, they stay shut, and there's no map until the lead sends it again. Nor is there a trial, since trials before and after an account is deleted would differ by that pilot's opinion.
- If a report arrives while a round is being planned, or an account with an opinion is deleted, the planning gets 409 `changed`, and can be sent again. A trial never does, since it goes by the search as it was when its work began.
- Pooled odds are kept to about one part in 10^13 or better.

### Drift
- Where patches of current overlap, the later one wins.
- Within a round, a forecast follows odds however far out it takes them, so they can come back from any distance. They can be swept while it has them on the grid.
- A path that comes within a billionth of a millimeter of a patch's corner, or ends that close to an edge, may count as on it.
- Currents that magnify rounding are still answered, though they can take drift beyond rule 7. Two eddies that took turns every six hours were followed within it for 50 days, but not for 100. A tide that's timed to magnify an error a hundredfold broke it in three days.

### Plans
- The boat sails between the centers of cells, and each leg is rounded up to a whole minute.
- A plan may sweep a cell more than once. It's empty if nothing detectable is in reach, and ends early once every sweep has under a millionth of the best one's chance.
- More equipment or more minutes can make a plan worse. The widest known gap is where currents gather over 200,000 squares and keep them moving: equipment that detects 2 percent got 0.48 in a day, and 0.31 in a week.
- With a forecast, a plan on a large map aims by where the odds are every few minutes. On the largest, with a week's voyage, that can be hours apart, though the likeliest squares are followed closely for as long as memory allows. Its `chance` still goes by each sweep's own minute.
- After several seconds of planning, a plan leaves any cell that over 1,000 squares have gathered in, and after as many again it ends early.

### Reports
- A report or a current can't be taken back.
- Repeating a sweep's number or name in a round gets 409 `already_reported`.
- Reports on one search are saved in turn. One that can't get its turn within 10 minutes gets 503 `busy`.
- An `other` sweep that left out its `minute`, or was saved before sweeps had one, is shown with 0.
- A sweep's share of a cell's odds is rounded to millionths.
- A sweep rounds odds up, to about one part in 10^15. A cell that's swept down that far stops losing odds, so it comes back too high if the rest is then swept as hard. Of two equally likely cells, sweeping one 8 times at 99 percent and then the other as often leaves 91 and 9 percent. With 5 sweeps each, or 15 at 80 percent, they stay even.

### The map
- Cells that tie in `likeliest` are listed row by row from the south, and from the west within a row.
- An unknown name in the map's query gets its 400 before a bad `minute` does, and before any 404 or 409. An empty name, as in `?=100`, gets one with no `field`.

### Limits
- A grid has up to 100 by 100 cells of up to 100 km, and a search up to 8 scenarios, 50 team members and 100 opinions. A name has up to 100 bytes.
- A member leads up to 50 searches, in which they can store about 4 GB of plans and 20 GB of forecasts.
- A page of searches has up to 50, unless `?limit=` gives another number from 1 to 200.
- An opinion has up to 100 marks for each scenario, and up to 256 KiB.
- A boat has up to a week of minutes, 0.1 to 100 knots and up to 8 pieces of equipment, with different names. Its home is within 10,000 columns and rows of the grid's southwest corner.
- Equipment detects at most 99 percent.
- A current runs at up to 10 m/s east or north, for up to a year a period. A round's request has up to 2 MiB.
- Flows that have patches may together cross about 10,000 cells in a round's `currents` on the largest grid, and more on a smaller one. Each cell outside the grid that has odds to follow counts as one more of the grid's, for its own scenario's flows. To drift further, open a round with a boat of 0 minutes.
- A report has up to 200 sweeps and 256 KiB, and a round up to 500 `other` sweeps.
