# Notes

## Open questions
- The spec doesn't say how many picks make a candidate, how few stations are too few, how far apart is "widely separated" or how close is "about equally well". Each is a setting with a default.
- Should a quake whose best place is on the region's edge be deferred? It may really lie outside. The spec gives only two reasons to defer, so it isn't.

## Rules that must always hold
1. Each of my picks is in exactly one event or is unassigned, even when quakes overlap in time.
2. An event has at most one P pick and one S pick from each station.
3. Each timing error that I'm shown is the real one for the event's place and start time, and is within my tolerance.
4. I'm never given a location that too few stations support. The event is deferred, and I'm told why.
5. I'm never given a location when a place far from it fits about equally well. The event is deferred, and I'm told where that place is.
6. The order of my input never changes the answer.
7. Picks are only left as noise if no source that's tried explains enough of them.
