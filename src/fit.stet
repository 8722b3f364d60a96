// Picks, and how well a place and a start time explain them.
import csv
import time
import ./earth { Place }
import ./network { Network, StationName, Wave }

// Starting at the year 1 leaves room for a quake's start time, which RFC 3339 has to express.
const year_1_ms = -62_135_596_800_000

pub type PickTime = Moment
  where year_1_ms <= it.ms() <= time.max_millis, "must be in the years 1 to 9999"

// Picks with the same time, station and wave are the same pick.
pub data Pick { time: PickTime, station: StationName, wave: Wave }

pub Pick is csv.Csv

// Travel times are in whole milliseconds, and are at most a day.
pub type Tolerance = Duration where 1ms <= it <= 24h, "must be from 1ms to 24h"

// Where and when a quake may have started.
pub data Source { place: Place, time: Moment }

// The residual is the pick's timing error: how much later it is than the source predicts.
pub data Arrival { pick: Pick, residual: Duration }

// A source, with picks that it explains.
pub data Candidate { source: Source, arrivals: List<Arrival> }

pub spec fn has_one_per_station_and_wave(arrivals: [Arrival]) -> Bool {
  arrivals.all_distinct(arrival => (arrival.pick.station, arrival.pick.wave))
}

// The start time, the travel time and the timing error add up to the time that was picked.
pub spec fn is_timed_right(network: Network, source: Source, arrival: Arrival) -> Bool {
  network.travel_time(source.place, arrival.pick.station, arrival.pick.wave) is some(travel)
    and source.time.micros() + travel.micros() + arrival.residual.micros()
      == arrival.pick.time.micros()
}

// The arrivals have real timing errors that are within the tolerance, and at most one of them is
// from each station's wave.
pub spec fn explains(
  network: Network,
  source: Source,
  arrivals: [Arrival],
  tolerance: Duration,
) -> Bool {
  has_one_per_station_and_wave(arrivals) and every arrival in arrivals {
    is_timed_right(network, source, arrival) and -tolerance <= arrival.residual <= tolerance
  }
}

pub spec fn is_close(network: Network, source: Source, pick: Pick, tolerance: Duration) -> Bool {
  network.travel_time(source.place, pick.station, pick.wave) is some(travel)
    and -tolerance.micros()
      <= pick.time.micros() - source.time.micros() - travel.micros()
      <= tolerance.micros()
}

// If the pick is within the tolerance, an arrival of its station and wave is at least as close.
spec fn is_served(
  network: Network,
  source: Source,
  pick: Pick,
  arrivals: [Arrival],
  tolerance: Duration,
) -> Bool {
  travel = network.travel_time(source.place, pick.station, pick.wave) else return true
  error = (pick.time - source.time - travel).abs()
  error > tolerance or any arrival in arrivals {
    arrival.pick.station == pick.station
      and arrival.pick.wave == pick.wave
      and arrival.residual.abs() <= error
  }
}

// Returns the pick's timing error, if that's within the tolerance.
pub fn timing_error(
  network: Network,
  source: Source,
  pick: Pick,
  tolerance: Tolerance,
) -> Duration? {
  claim (result is not none) == is_close(network, source, pick, tolerance)

  error = pick.time - source.time - try network.travel_time(source.place, pick.station, pick.wave)
  if error.abs() <= tolerance { error } else { none }
}

// Returns the picks that a source explains, in their given order. Where a station has several picks
// of one wave within the tolerance, it takes the closest, and of two that are as close, the first.
pub fn explain(
  network: Network,
  source: Source,
  picks: [Pick],
  tolerance: Tolerance,
) -> List<Arrival> {
  claim explains(network, source, result, tolerance)
  claim every arrival in result { picks.has(arrival.pick) }

  // A pick within the tolerance is only passed over for one that's at least as close.
  claim every pick in picks { is_served(network, source, pick, result, tolerance) }

  var arrivals = List<Arrival>()
  for pick in picks {
    residual = timing_error(network, source, pick, tolerance) else continue
    earlier =
      arrivals.find_where(held => held.pick.station == pick.station and held.pick.wave == pick.wave)
    if earlier is some(at) {
      if arrivals[at].residual.abs() <= residual.abs() { continue }
      _ = arrivals.remove(at)
    }

    arrivals.push(Arrival { pick, residual })
  }

  arrivals
}

// What a pick adds to a source's score: the whole tolerance if it's exactly on time, and nothing
// at the tolerance's edge. So a stray pick can't drag a source away from the picks that agree.
pub fn credit(residual: Duration, tolerance: Tolerance) -> Duration { tolerance - residual.abs() }

// A Duration stops growing at this many microseconds, which is some 36,000 years.
pub const max_score = 1 << 60

// The score in microseconds, with no limit.
pub spec fn exact_score(arrivals: [Arrival], tolerance: Duration) -> Int {
  arrivals.sum(arrival => tolerance.micros() - arrival.residual.abs().micros())
}

pub spec fn Candidate.score(self, tolerance: Duration) -> Int {
  min(exact_score(@arrivals, tolerance), max_score)
}

pub fn score(arrivals: [Arrival], tolerance: Tolerance) -> Duration {
  claim if arrivals.all(arrival => -tolerance <= arrival.residual <= tolerance) {
    0s <= result and result.micros() == min(exact_score(arrivals, tolerance), max_score)
  }

  var total = 0s
  for arrival in arrivals { total += credit(arrival.residual, tolerance) }
  total
}
