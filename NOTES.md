# Notes

## Open questions
- The spec doesn't say how many picks make a candidate, how few stations are too few, how far apart is "widely separated" or how close is "about equally well". Each is a setting with a default.
- Should a quake whose best place is on the region's edge be deferred? It may really lie outside. The spec gives only two reasons to defer, so it isn't. Only places inside the region are tried, even as rivals, so leave room around the stations. In a trial, a quake 100 km outside the region was located on its edge. The alternative is a third reason to defer.
- Should picks of one arrival on several channels be merged? If their times differ they count as separate picks, so enough of them make a second event beside the first. Giving each pick again 10 ms later gives two located quakes. Merging them could hide a real second quake.
- Should stations at one site count as one toward the minimum? Each name counts, so two sensors at one of three sites make four stations.
- Should a faraway place that fits as well, but shares only half of an event's picks or fewer, defer it? It's taken for another quake, so it doesn't, even if its other picks are too few to make an event and are left as noise. The alternative is to defer in that case, which would also defer more small events in noise.

## Rules that must always hold
1. Each of my picks is in exactly one event or is unassigned, even when quakes overlap in time.
2. An event has at most one P pick and one S pick from each station.
3. Each timing error that I'm shown is the real one for the event's place and start time, and is within my tolerance.
4. I'm never given a location that too few stations support. The event is deferred, and I'm told why.
5. I'm never given a location when a place that's tried, far from it in my region, fits about equally well. The event is deferred, and I'm told where that place is.
6. The order of my input never changes the answer.
7. Picks are only left as noise if no source that's tried explains enough of them.
8. Every event has at least my minimum of picks, and every place that I'm shown is inside my region.
9. An event is only deferred as ambiguous if the other place really is far away, shares most of its picks and fits about as well.

## Other rules
- A rival may lie between the nodes that events are placed on, so it can fit a little better than the event's best guess.
- A pick is its station, wave and time, to the microsecond. One that's given twice counts once.
- A deferred event keeps its picks, so they aren't listed as unassigned, and no weaker event can have them.
- An event with too few stations gets only that reason, even if it's ambiguous too.
- Nothing is remembered between runs. Events are numbered by start time, so new picks can renumber them.
- A pick from a station that isn't listed, or a station with two positions, stops the run. So does a pick outside the years 1 to 9999.
- Leap seconds aren't counted. A pick at 23:59:60.5 is read as 00:00:00.5.
- A table is never extrapolated. A place can't explain a pick from a station that's beyond the table's distances.
- The Earth is a sphere of radius 6,371 km, and stations' elevations are ignored. Depths are below sea level, and may be as high as -10 km.
- Distances are rounded to the meter, and travel times to the millisecond.
- A region whose west edge has a greater longitude than its east edge crosses the date line.
- A timing error is positive if the pick is late.
