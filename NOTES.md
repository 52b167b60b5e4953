# Notes

## Open questions
- Are opinions opened to the team after closing? Here they aren't: only the pooled map is shown. In a team of two, each can still work out the other's opinion from that map.
- Does every pilot count the same? Here they do, the lead included.

## Rules that must always hold
1. Nobody else can read my opinion, and nobody sees the map until opinions are closed.
2. Only I can change my opinion, and nobody can add or revise one after closing.
3. A cell that any pilot considered possible is never erased by pooling alone.
4. Every pilot has an equal say, however large the numbers that they write.
5. Currents move only the drifting scenarios, and never make a scenario more or less likely.
6. An empty sweep lowers the odds only for scenarios that its equipment could have detected, and it counts once.
7. Proposed sweeps, including travel out and back, always fit within the boat's available minutes.
