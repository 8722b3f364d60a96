// Decides whether the evidence pins an event's location down.
part proofs/verdict

import ./fit { Arrival, Candidate, Pick, Source }
import ./network { Network }
import ./pool { Pool }
import ./search { Goal, Incumbent, Searcher }
import ./settings { Settings }

// Any status but `located` defers the event.
pub type Status = located | too_few_stations(found: Int, needed: Int) | ambiguous(Rival)

// A faraway source that fits about as well as the event's own. It doesn't take its picks.
pub type Rival = Candidate

fn station_count(arrivals: [Arrival]) -> Int {
  Set.of(arrivals.map(arrival => arrival.pick.station)).size
}

// An event is deferred for too few stations exactly when it has too few, and the numbers are right.
pub spec fn reports_stations(status: Status, arrivals: [Arrival], min_stations: Int) -> Bool {
  stations = Set.of(arrivals.map(arrival => arrival.pick.station)).size
  match status {
    :too_few_stations(found, needed) =>
      found == stations and needed == min_stations and found < needed
    :located | :ambiguous(_) => stations >= min_stations
  }
}

// The other source is widely separated from the event's, has more than half of the event's picks
// within the tolerance, and scores within the margin. Its own timing errors are real.
pub spec fn is_rival(
  other: Rival,
  source: Source,
  arrivals: [Arrival],
  network: Network,
  settings: Settings,
) -> Bool {
  opaque
  tolerance = settings.tolerance
  shared = arrivals.count(own => fit.is_close(network, other.source, own.pick, tolerance))
  source.place.km_to(other.source.place) >= settings.separation_km
    and shared * 2 > arrivals.size
    and fit.explains(network, other.source, other.arrivals, tolerance)
    and other.score(tolerance)
      >= settings.lowest_rival_score(fit.score(arrivals, tolerance)).micros()
}

// No source that counts is a rival by way of the free picks.
pub spec fn has_no_rival(
  source: Source,
  arrivals: [Arrival],
  searcher: Searcher,
  pool: Pool,
  settings: Settings,
) -> Bool {
  opaque
  every other: Rival {
    if search.is_open(other, searcher, pool, 1) {
      not is_rival(other, source, arrivals, searcher.network, settings)
    }
  }
}

pub spec fn is_reported_right(
  rival: Rival,
  source: Source,
  arrivals: [Arrival],
  searcher: Searcher,
  pool: Pool,
  settings: Settings,
) -> Bool {
  is_rival(rival, source, arrivals, searcher.network, settings)
    and searcher.grid.region.contains(rival.source.place)
    and rival.arrivals.all(arrival => pool.is_free(arrival.pick))
}

// The event's own picks have to be free still, so that a rival can explain them too.
pub fn judge(
  searcher: Searcher,
  pool: Pool,
  source: Source,
  arrivals: [Arrival],
  settings: Settings,
) -> Status {
  proved require searcher.tolerance == settings.tolerance
  proved require search.is_open(Candidate { source, arrivals }, searcher, pool, 1)

  claim if result is :located and search.geometry_holds(searcher.network, searcher.grid) {
    has_no_rival(source, arrivals, searcher, pool, settings)
  }

  claim reports_stations(result, arrivals, settings.min_stations)
  claim if result is :ambiguous(rival) {
    is_reported_right(rival, source, arrivals, searcher, pool, settings)
  }

  found = station_count(arrivals)
  if found < settings.min_stations { return :too_few_stations(found, settings.min_stations) }
  rival = best_rival(searcher, pool, source, arrivals, settings) else return :located
  :ambiguous(rival)
}

// A rival is scored on all of the free picks, since a few that the event can't explain may support
// it just as well as some of the event's support the event.
fn best_rival(
  searcher: Searcher,
  pool: Pool,
  source: Source,
  arrivals: [Arrival],
  settings: Settings,
) -> Rival? {
  proved require searcher.tolerance == settings.tolerance
  proved require search.is_open(Candidate { source, arrivals }, searcher, pool, 1)

  claim if result is some(rival) {
    is_reported_right(rival, source, arrivals, searcher, pool, settings)
  }

  claim if result is none and search.geometry_holds(searcher.network, searcher.grid) {
    has_no_rival(source, arrivals, searcher, pool, settings)
  }

  goal = rival_goal(searcher, source, arrivals, settings)
  picks = searcher.free_near(pool, goal.from, goal.to)
  prove every other: Rival {
    if search.geometry_holds(searcher.network, searcher.grid)
        and search.is_open(other, searcher, pool, 1)
        and is_rival(other, source, arrivals, searcher.network, settings) {
      searcher.accepts(other, picks, goal)
    }
  } by {
    rival_meets_goal(other, source, arrivals, searcher, pool, settings)
  }

  rival = (try searcher.best_fit(picks, goal)).source
  explained = fit.explain(searcher.network, rival, picks, searcher.tolerance)
  shared = arrivals.count(
    own => fit.timing_error(searcher.network, rival, own.pick, searcher.tolerance) is not none
  )
  is_far = source.place.km_to(rival.place) >= settings.separation_km
  if not is_far
      or shared * 2 <= arrivals.size
      or fit.score(explained, searcher.tolerance) < goal.min_score {
    panic("the search only finds a source that meets its goal")
  }

  Rival { source: rival, arrivals: explained }
}

fn rival_goal(searcher: Searcher, source: Source, arrivals: [Arrival], settings: Settings) -> Goal {
  // A rival explains some of the event's picks, so its start time can't be far from theirs.
  reach = searcher.longest_travel + searcher.tolerance * 2
  Goal {
    from: source.time - reach,
    to: source.time + reach,
    min_picks: 1,
    min_score: settings.lowest_rival_score(fit.score(arrivals, searcher.tolerance)),
    rival_to: Incumbent {
      place: source.place,
      picks: Set.of(arrivals.map(arrival => arrival.pick)),
      separation_km: settings.separation_km,
    },
  }
}
