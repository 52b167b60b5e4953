# Notes

## Open questions
None.

## Rules that must always hold
1. Nobody else can read my opinion, even after closing, and nobody sees the map until opinions are closed.
2. Only I can change my opinion, and nobody can add or revise one after closing.
3. A cell that any pilot considered possible is never erased by pooling alone.
4. Every pilot has an equal say, the lead included, however large the numbers that they write.
5. Currents move only the drifting scenarios, and never make a scenario more or less likely. Odds within 50 cells of the grid go on drifting with them.
6. An empty sweep lowers only odds that its equipment could have detected, and that the round's forecast puts in the swept water at the sweep's minute. It counts once. However often a round is swept, the part of a square that no sweep reached is never lowered.
7. Proposed sweeps, including travel out and back and any waiting, always fit within the boat's available minutes.
8. Wherever the supplied currents settle the path, drift ends within a hundredth of a cell of where they lead.
9. Within one request, cutting a period into shorter ones with the same flows gives the same map, to that precision.
10. The team can always see how many opinions count, and every author who still has an account.
11. When a join code is set, nobody gets an account without it.
12. A forecast never moves the saved map, so no minute of drift is counted twice.
13. What the sealed opinions say makes no difference to whether closing is refused.
14. Once a round is open, neither its map at any minute nor the report of a single sweep is refused as too much work.
15. A trial changes nothing: every later answer is what it would have been without it.
16. If the lead opens the round with a trial's body, and nothing has changed in between, the round and the map are exactly those that the trial showed.
17. A plan's chance is never over 0.01 less than that of sailing straight to one cell, sweeping it once and sailing home, where that fits.

## Other rules
- With `JOIN_CODE` set, a sign-up without that exact `Join-Code` header gets 403 `bad_code`, whether or not its name is taken. The code is never saved, logged or shown, and logging in doesn't need it.
- A join code is 16 to 100 ASCII letters, digits or hyphens. Given any other, even an empty one, the server says so and exits before it touches its data.
- Members are trusted. A lead may add one to a team without asking, and within the quotas one member can store about 4 GB of plans and 20 GB of forecasts.
- A search's grid and scenarios are fixed when it's opened. It stays until its lead deletes it, and anyone outside its team gets 404.
- The lead may close once there's one opinion, without waiting for the rest.
- A report or a current can't be taken back.
- An opinion still counts if its pilot leaves the team or is removed, so the lead can't silence anyone. Its author stays in the list of pilots as `former`, but has no access, takes none of the team's places, and can't be removed again (404).
- A search's `opinion_count` is how many opinions are sealed, and from round 1 on, how many were pooled, which never changes. It's null for a search that was pooled before counts were kept.
- Deleting an account deletes its opinions and the searches that it led, and it's no longer listed. Other teams' maps that are already pooled don't change.
- Equipment detects at most 99 percent, so no sweep rules a cell out. Pooled odds are kept to about one part in 10^13 or better.
- A sweep rounds odds up, to about one part in 10^15. A cell that's swept down that far stops losing odds, so it comes back too high if the rest is then swept as hard. Of two equally likely cells, sweeping one 8 times at 99 percent and then the other as often leaves 91 and 9 percent. With 5 sweeps each, or 15 at 80 percent, they stay even.
- Where patches of current overlap, the later one wins. Beyond the grid, the flow's own speed applies.
- A path that comes within a billionth of a millimeter of a patch's corner, or ends that close to an edge, may count as on it.
- Currents that magnify rounding are still answered, though they can take drift beyond rule 8. Two eddies that took turns every six hours were followed within it for 50 days, but not for 100. A tide that's timed to magnify an error a hundredfold broke it in three days.
- Odds are followed for 50 columns and 50 rows beyond each edge of the grid, corners included. Whatever share is farther out when a round opens stays off for good, and so does what was off the grid before such odds were followed. Both kinds count as `off_grid`. Those that are followed can be swept while a forecast has them on the grid.
- Without a forecast, the odds stay put during a round, so keep such rounds short in a fast current.
- Within a round, a forecast follows odds however far out it takes them, so they can come back from over 50 cells away. A sweep's share of a cell's odds is rounded to millionths.
- An `other` sweep that left out its `minute`, or was saved before sweeps had one, is shown with 0.
- The boat sails straight between the centers of cells, and knows nothing of land. Each leg is rounded up to a whole minute.
- A plan may sweep a cell more than once. It's empty if nothing detectable is in reach, and ends early once every sweep has under a millionth of the best one's chance.
- More equipment or more minutes shouldn't make a plan far worse, though they can make it a little worse. The widest known gap is where currents gather over 200,000 squares and keep them moving: equipment that detects 2 percent got 0.48 in a day, and 0.31 in a week.
- With a forecast, a plan on a large map aims by where the odds are every few minutes. On the largest, with a week's voyage, that can be hours apart, though the likeliest squares are followed closely for as long as memory allows. Its `chance` still goes by each sweep's own minute.
- After several seconds of planning, a plan leaves any cell that over 1,000 squares have gathered in, and after as many again it ends early.
- In a round that an earlier release opened, the saved map and the plan's `chance` stay as they were. Later reports allow for the parts that its reported sweeps covered.
- Reports on one search are saved in turn. One that can't get its turn within 10 minutes gets 503 `busy`.
- An unknown name in the map's query gets its 400 before a bad `minute` does, and before any 404 or 409. An empty name, as in `?=100`, gets one with no `field`.
- A report is taken whole or not at all, and only for the current round, so get reports in before opening the next. Repeating a sweep's number or name in a round gets 409 `already_reported`.
- A valid request to close shuts the opinions at once, before round 1 is planned. If it then fails, as on a restart or with a used idempotency key, they stay shut, and there's no map until the lead sends it again.
- If a report arrives while a round is being planned, or an account with an opinion is deleted, the planning gets 409 `changed`, and can be sent again.
- There's no trial of round 1, even for the lead. Before closing it would break rule 1. After a closing that stopped short it could too, since trials before and after an account is deleted would differ by that pilot's opinion.
- There's no trial after round 200, since no round would open. A bad body gets its 400 before either of those refusals, as it does when a round is opened.
- A trial goes by the search as it was when its work began, so a report that arrives meanwhile doesn't get it 409 `changed`. It ignores an idempotency key, and doesn't use one up.
- A grid has up to 100 by 100 cells of up to 100 km, and a search up to 8 scenarios, 50 team members, 100 opinions and 200 rounds. A member leads up to 50 searches. A name has up to 100 bytes.
- An opinion has up to 100 marks for each scenario, and up to 256 KiB.
- A boat has up to a week of minutes, 0.1 to 100 knots and 8 pieces of equipment, and its home is within 10,000 columns and rows of the grid's southwest corner.
- A current runs at up to 10 m/s east or north, for up to a year a period. A round's request has up to 2 MiB. Flows that have patches may together cross about 10,000 cells a round on the largest grid, and more on a smaller one. Each cell outside the grid that has odds to follow counts as one more of the grid's, for its own scenario's flows. To drift further, open a round with a boat of 0 minutes.
- A report has up to 200 sweeps and 256 KiB, and a round up to 500 `other` sweeps.
