# Seismic pick associator

A library, with a small command, that sorts P and S picks into candidate earthquakes. Each event comes with its place, its start time, its picks and their timing errors, and noise is left unassigned. An event is deferred, with the reason, if too few stations support it or a faraway place fits about equally well.

## Running it

    stet build
    tmp/main --stations demo/stations.csv --times demo/times.csv \
      --south 46 --north 47 --west 7.3 --east 8.7 --max-depth 30 demo/picks.csv

The demo has two overlapping quakes, which are located, and two that are deferred. Here's how one of those begins:

    event 3: deferred, a place 49.7 km away fits about equally well
      best guess 2027-01-05T03:02:00.175Z, latitude 46.72321, longitude 8.04495, depth 0 km
      or perhaps 2027-01-05T03:02:00.086Z, latitude 46.27679, longitude 8.04495, depth 3 km
        2027-01-05T03:02:04.540Z  P  RV3  +0.018 s

When more picks arrive, run it again with the old and new ones together. Adding `demo/late.csv` to the command settles both. Add `--json` for output that a program can read. The exit code is 1 for bad input, 2 for a bad command line and 3 if the output couldn't be written.

The inputs are CSV files with a header row. Rows and columns may be in any order, and other columns are ignored.

| File | Columns | |
|-|-|-|
| Stations | `station`, `latitude`, `longitude` | Degrees. |
| Travel times | `wave`, `distance_km`, `depth_km`, `seconds` | Each wave needs a time for each of its distances at each of its depths, and has to cover the region's depths. Times in between are interpolated, and mustn't fall with distance. |
| Picks | `station`, `wave`, `time` | The wave is `P` or `S`. The time is RFC 3339, with `Z` or an offset. |

| Setting | Default | Meaning |
|-|-|-|
| `--tolerance` | `1s` | The largest timing error that an event's pick may have. |
| `--spacing` | 1 km | The largest step between the places that are tried. An S wave should cross it well within the tolerance. |
| `--min-picks` | 5 | A smaller group of picks is left as noise. |
| `--min-stations` | 4 | An event with picks from fewer stations is deferred. |
| `--separation` | 20 km | Places at least this far apart, counting depth, are widely separated. |
| `--margin` | 1 | Scores that differ by no more than this are about equal. |

The defaults suit a small network. **With dozens of stations or much noise, raise `--min-picks`** to 8 or more, or noise will line up by chance into false events, and the search will be slow.

## Using the library

`associate` in src/associator.stet does the work, and reads no files. From a module in src/:

```stet
import ./associator
import ./grid { Region }
import ./input
import ./network { Network }
import ./settings { Settings }

pub fn count_located(stations_csv: Str, times_csv: Str, picks_csv: Str, region: Region) -> Int {
  (p_times, s_times) = input.travel_tables(times_csv)
  stations = Network(input.stations(stations_csv), p_times, s_times)
  picks = input.picks(picks_csv)
  catalog = associator.associate(stations, region, picks, Settings { tolerance: 500ms })
  catalog.events.count(event => event.status is :located)
}
```

Stations, tables and picks can also be built directly, as `network.Station`, `travel.TravelTable` and `fit.Pick`.

## How it decides

A *source* is a node of a grid over the region, with a start time that makes some pick exactly on time. It takes the closest pick of each station's wave within the tolerance. Each pick scores 1 if it's on time, falling to 0 at the tolerance. The source with the best score becomes an event, and that repeats on the remaining picks until no source has enough of them. Ties go to the earliest source, and then to the most southern, western and shallow.

A *rival* to an event is a widely separated source that has more than half of the event's picks within the tolerance, and whose score is within the margin of the event's, or above it. It may also use any pick that no stronger event has taken. An event with a rival is deferred.

The search is by branch and bound, which gives the same answer as trying every source. A made-up day of 83,000 picks from 50 stations, in a region 170 km across, took 40 seconds and 30 MB with `--min-picks 10`, and all 1,000 of its quakes were located. A spacing of 0.1 km is about 50 times slower than the default.

## What's proved, and what's tested

Proved of every catalog that `associate` returns:
- Each pick is in exactly one event or is unassigned, and no pick is made up.
- An event has at most one pick per wave from each station.
- Each timing error is within the tolerance, and equals the pick's time less the event's start time and the travel time. Working out distances and travel times is only tested.
- An event is deferred for too few stations exactly when it has too few, and the count that it reports is right.
- Shuffling or repeating the picks doesn't change the catalog. Shuffling the stations or the tables' rows is only tested.

It's also proved that `associate` refuses only an unknown station or depths that a table doesn't cover, and that of the picks offered to a source, one within the tolerance is only passed over for one that's at least as close.

Only tested:
- That the best source is the one that's found, that no group of enough picks is left as noise, and that an event is deferred as ambiguous exactly when it has a rival. Whole catalogs are compared with those of a plain model that tries every source, on generated scenes with overlapping quakes, noise and ties.
- That real quakes are recovered, on made-up records of up to four hours (test/long_record.sh, which needs Python 3).
- Reading the CSV files, writing the output, and that the program finishes without a panic.

Checked on every call: the search's score for a source agrees with the picks that it's given.
