# Seismic pick associator

A library, with a small command, that sorts P and S picks into candidate earthquakes. Each event comes with its place, its start time, its picks and their timing errors, and noise is left unassigned. An event is deferred, with the reason, if too few stations support it or a faraway place fits about equally well.

## Running it

    stet build src/associate/main.stet -o tmp/associate
    tmp/associate --stations demo/stations.csv --times demo/times.csv \
      --south 46 --north 47 --west 7.3 --east 8.7 --max-depth 30 demo/picks.csv

The demo has two overlapping quakes, which are located, and two that are deferred. Here's how one of those begins:

    event 3: deferred, a place 49.7 km away fits about equally well
      best guess 2027-01-05T03:02:00.175Z, latitude 46.72321, longitude 8.04495, depth 0 km
      or perhaps 2027-01-05T03:02:00.086Z, latitude 46.27679, longitude 8.04495, depth 3 km
        2027-01-05T03:02:04.540Z  P  RV3  +0.018 s

When more picks arrive, run it again with the old and new ones together. Adding `demo/late.csv` to the command settles both. Add `--json` for output that a program can read. The exit code is 1 for bad input, 2 for a bad command line and 3 if the output couldn't be written.

The inputs are CSV files with a header row. Rows and columns may be in any order, and other columns are ignored.

| File | Columns | |
|-|-|-|
| Stations | `station`, `latitude`, `longitude` | Degrees. |
| Travel times | `wave`, `distance_km`, `depth_km`, `seconds` | Each wave needs a time for each of its distances at each of its depths, and has to cover the region's depths. Times in between are interpolated, and mustn't fall with distance. |
| Picks | `station`, `wave`, `time` | The wave is `P` or `S`. The time is RFC 3339, with `Z` or an offset. |

| Setting | Default | Meaning |
|-|-|-|
| `--tolerance` | `1s` | The largest timing error that an event's pick may have. |
| `--spacing` | 1 km | The largest step between the places that are tried. An S wave should cross it well within the tolerance. |
| `--min-picks` | 5 | A smaller group of picks is left as noise. |
| `--min-stations` | 4 | An event with picks from fewer stations is deferred. |
| `--separation` | 20 km | Places at least this far apart, counting depth, are widely separated. |
| `--margin` | 1 | Scores that differ by no more than this are about equal. |
| `--refinements` | 5 | How many times the step between epicenters is halved in looking for a rival, up to 10. |

The defaults suit a small network. **With dozens of stations or much noise, raise `--min-picks`** to 8 or more, or noise will line up by chance into false events, and the search will be slow.

**Distrust an event on the region's edge.** A quake outside the region can be located there. And keep the tolerance well above the picks' real errors, since picks near its limit can be left out, or make a second event.

## Using the library

`associate` in associator.stet does the work, and reads no files. In your own project, run `stet add THIS_FOLDER quake/associator`, and then:

```stet
import quake/associator { Network, Region, Settings }
import quake/associator/input

pub fn count_located(stations_csv: Str, times_csv: Str, picks_csv: Str, region: Region) -> Int {
  (p_times, s_times) = input.travel_tables(times_csv)
  stations = Network(input.stations(stations_csv), p_times, s_times)
  picks = input.picks(picks_csv)
  catalog = associator.associate(stations, region, picks, Settings { tolerance: 500ms })
  catalog.events.count(event => event.status is :located)
}
```

Stations, tables and picks can also be built directly, as `associator.Station`, `TravelTable` and `Pick`. `quake/associator/report` writes a catalog as text or JSON.

## How it decides

A *source* is a node of a grid over the region, with a start time that makes some pick exactly on time. It takes the closest pick of each station's wave within the tolerance. Each pick scores 1 if it's on time, falling to 0 at the tolerance. The source with the best score becomes an event, and that repeats on the remaining picks until no source has enough of them. Ties go to the earliest source, and then to the most southern, western and shallow.

A *rival* to an event is a widely separated source that has more than half of the event's picks within the tolerance, and whose score is within the margin of the event's, or above it. It may also use any pick that no stronger event has taken. An event with a rival is deferred.

A place between nodes loses a little on each pick at the nearest node, which can add up to more than the margin. So if the grid has no rival, its rows and columns are brought twice as close, `--refinements` times over, and the best rival on the first grid that has one is reported. At the defaults the finest step is 31 m, where an exact tie loses less than the margin for up to 130 picks at worst, if S waves travel at 3.5 km/s. Add a refinement each time that you double the picks or the spacing, or halve the tolerance or the margin.

The search is by branch and bound, which gives the same answer as trying every source. A made-up day of 83,000 picks from 50 stations, in a region 170 km across, took 100 seconds and 30 MB with `--min-picks 10`, and all 1,000 of its quakes were located. The refinements are half of that time. A spacing of 0.1 km is about 25 times slower than the default. If nearly all of an event's stations are at one site, so many places score alike that it can take 20 seconds or more.

## What's proved, and what's tested

The proofs are about calls that return, and take distances and travel times as the program works them out.

Proved of every catalog that `associate` returns:
- Each pick is in exactly one event or is unassigned, and no pick is made up.
- An event has at most one pick per wave from each station.
- Each timing error, of an event or of its rival, is within the tolerance, and equals the pick's time less the start time and the travel time.
- The places of an event and of its rival are inside the region.
- An event is deferred for too few stations exactly when it has too few, and the count that it reports is right.
- Shuffling or repeating the picks doesn't change the catalog. Nor does shuffling the stations or the tables' rows, once they've been read.

Proved too, **given one fact of geometry that's only tested**: that the bounds on a block's distances and depths hold for each of its nodes, and are exact for a single node. That's `geometry_holds` in src/search.stet, which rests on sines and cosines.
- No source explains `--min-picks` of the unassigned picks. A place between nodes, or a start time that makes no pick exactly on time, still might.
- No source with `--min-picks` picks scores better than an event.
- A located event has no rival on the grid, or on any of its refinements. Places between those nodes, or outside the region, aren't covered.

In the last two, the other source may use the event's own picks, unassigned ones and those of any event with a lower score. What happens between events whose scores are equal is only tested.

It's also proved that `associate` refuses only an unknown station or depths that a table doesn't cover, that of the picks offered to a source, one within the tolerance is only passed over for one that's at least as close, and that an event's item in the JSON is marked `located` exactly when the event is.

Checked on every call, so that a fault in the search would stop the run and not give a wrong catalog. It's proved that these checks can't be skipped:
- An event has at least `--min-picks` picks, one of them exactly on time, and they add up to the score that the search gave it.
- A rival that's reported is widely separated, has more than half of the event's picks within the tolerance, and scores within the margin or above it.

Only tested:
- That fact of geometry, on generated regions anywhere on Earth.
- That distances are right, that a network and a table hold the positions and times that they were given, and that the grid and its refinements cover the region at their spacings.
- That the refinements are fine enough to find a mirror image that falls between nodes, on drawn lines of up to 40 stations.
- How ties are broken, and which of several rivals is reported. Whole catalogs are compared with those of a plain model that tries every source. Its scenes have overlapping quakes, noise and ties, and include a 50 m grid, a high latitude, a pole, the date line, the whole Earth, a two-hour record and uneven tables. It's too slow for fine refinements, so only scenes with a very coarse grid have any.
- That real quakes are recovered, and that the printed timing errors agree with a separate calculation, on a made-up record of four hours (test/long_record.sh, which needs Python 3). No real record has been tried.
- That another project can add the library and call it (test/as_package.sh).
- Reading the CSV files, the rest of the output, and that the program finishes without a panic.

The claims are at the top of `associate`, and the longer proofs are in src/proofs/.
