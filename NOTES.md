# Notes

## Open questions
- Should the team see every opinion that counts? Anyone can sign up, so a lead can add accounts of their own, seal an opinion from each, and remove them. With three of those, the lead had 80 percent of the map, while the team's list showed just the lead and one pilot. Listing departed authors would show it. Here only the current team is listed.
- Should odds that are off the grid when a round opens be able to drift back? A tide that takes the glider over the edge and back leaves it in its own cell if both halves are in one request. If a round opens between them, it's all off the grid for good, and no sweep is ever proposed for it. Following it would change the saved maps, so here the team has to lay a grid that's wide enough.
- Should a sweep be reportable for a past round? Here it can only be reported in the current one, against the map as it has drifted since. For a drifting scenario, that lowers the odds of water that wasn't swept, and spares the water that was. Doing it right would mean saving each round's map and currents.
- Should sign-up be closed, or storage rationed, before strangers can reach this? Within the quotas, one member can store about 4 GB of plans. One filled a server with 2 GB of memory in 42 seconds, by 3,350 requests of 166 bytes, until rounds got 507. A tighter quota wouldn't help while accounts are free. Any member can also put any other on a team without asking.
- Should currents be refused if they magnify rounding beyond rule 8? Positions are kept to about a billionth of a millimeter, and changing flows can magnify any error without limit. Two eddies that took turns every six hours were followed within the rule for 50 days, but not for 100. A tide that's timed to magnify an error a hundredfold broke it in 11 turns, or three days. Here such currents are still answered.
- Should odds be kept more finely than one part in 10^15? A cell that's swept down that far stops losing odds, so it comes back too high if the rest of the map is then swept as hard. Of two equally likely cells, sweeping one 8 times at 99 percent and then the other as often leaves them at 91 and 9 percent, and not 50 each. With 5 sweeps each, or 15 at 80 percent, they stay even. Finer odds would change the saved maps, so here they're still rounded up.

## Rules that must always hold
1. Nobody else can read my opinion, even after closing, and nobody sees the map until opinions are closed.
2. Only I can change my opinion, and nobody can add or revise one after closing.
3. A cell that any pilot considered possible is never erased by pooling alone.
4. Every pilot has an equal say, the lead included, however large the numbers that they write.
5. Currents move only the drifting scenarios, and never make a scenario more or less likely.
6. An empty sweep lowers the odds only for scenarios that its equipment could have detected, and it counts once.
7. Proposed sweeps, including travel out and back, always fit within the boat's available minutes.
8. Wherever the supplied currents settle the path, drift ends within a hundredth of a cell of where they lead.
9. Within one request, cutting a period into shorter ones with the same flows gives the same map, to that precision.

## Other rules
- A search's grid and scenarios are fixed when it's opened. It stays until its lead deletes it, and anyone outside its team gets 404.
- The lead may close once there's one opinion, without waiting for the rest.
- A report or a current can't be taken back.
- An opinion still counts if its pilot leaves the team or is removed, so the lead can't silence anyone.
- Deleting an account deletes its opinions and the searches that it led. Other teams' maps that are already pooled don't change.
- Equipment detects at most 99 percent, so no sweep rules a cell out. Odds are kept to about one part in 10^13 or better, and a sweep rounds what's left of them up.
- Where patches of current overlap, the later one wins. Beyond the grid, the flow's own speed applies.
- A path that comes within a billionth of a millimeter of a patch's corner, or ends that close to an edge, may count as on it.
- What's off the grid when a round opens stays off it. It keeps its odds, and can't be swept.
- The map doesn't drift during a round, so keep rounds short in a fast current.
- The boat sails straight between the centers of cells, and knows nothing of land. Each leg is rounded up to a whole minute.
- A plan may sweep a cell more than once. It's empty if nothing detectable is in reach, and ends early once every sweep has under a millionth of the best one's chance.
- A report is taken whole or not at all, and only for the current round. Repeating a sweep's number or name in a round gets 409 `already_reported`. A late sweep can be reported as an `other` one in the current round, but that's only right for scenarios that haven't drifted since.
- A valid request to close shuts the opinions at once, before round 1 is planned. If it then fails, as on a restart or with a used idempotency key, they stay shut, and there's no map until the lead sends it again.
- If a report arrives while a round is being planned, or an account with an opinion is deleted, the planning gets 409 `changed`, and can be sent again.
- A grid has up to 100 by 100 cells of up to 100 km, and a search up to 8 scenarios, 50 team members, 100 opinions and 200 rounds. A member leads up to 50 searches. A name has up to 100 bytes.
- An opinion has up to 100 marks for each scenario, and up to 256 KiB.
- A boat has up to a week of minutes, 0.1 to 100 knots and 8 pieces of equipment, and its home is within 10,000 columns and rows of the grid's southwest corner.
- A current runs at up to 10 m/s east or north, for up to a year a period. A round's request has up to 2 MiB. Flows that have patches may together cross about 10,000 cells a round on the largest grid, and more on a smaller one. To drift further, open a round with a boat of 0 minutes.
- A report has up to 200 sweeps and 256 KiB, and a round up to 500 `other` sweeps.
