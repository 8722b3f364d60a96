// Decides whether the evidence pins an event's location down.
part proofs/verdict

import ./fit { Arrival, Candidate, Pick, Source }
import ./grid { Grid, Region }
import ./network { Network }
import ./pool { Pool }
import ./search { Goal, Incumbent, Searcher }
import ./settings { Settings }

// Any status but `located` defers the event.
pub type Status = located | too_few_stations(found: Int, needed: Int) | ambiguous(Rival)

// A faraway source that fits about as well as the event's own. It doesn't take its picks.
pub type Rival = Candidate

fn station_count(arrivals: [Arrival]) -> Int {
  Set.of(arrivals.map(arrival => arrival.pick.station)).size
}

// An event is deferred for too few stations exactly when it has too few, and the numbers are right.
pub spec fn reports_stations(status: Status, arrivals: [Arrival], min_stations: Int) -> Bool {
  stations = Set.of(arrivals.map(arrival => arrival.pick.station)).size
  match status {
    :too_few_stations(found, needed) =>
      found == stations and needed == min_stations and found < needed
    :located | :ambiguous(_) => stations >= min_stations
  }
}

// The other source is widely separated from the event's, has more than half of the event's picks
// within the tolerance, and scores within the margin. Its own timing errors are real.
pub spec fn is_rival(
  other: Rival,
  source: Source,
  arrivals: [Arrival],
  network: Network,
  settings: Settings,
) -> Bool {
  opaque
  tolerance = settings.tolerance
  shared = arrivals.count(own => fit.is_close(network, other.source, own.pick, tolerance))
  source.place.km_to(other.source.place) >= settings.separation_km
    and shared * 2 > arrivals.size
    and fit.explains(network, other.source, other.arrivals, tolerance)
    and other.score(tolerance)
      >= settings.lowest_rival_score(fit.score(arrivals, tolerance)).micros()
}

// The source is tried on the event's own grid, or on one of the finer ones.
pub spec fn is_tried_as_rival(
  other: Rival,
  network: Network,
  region: Region,
  settings: Settings,
) -> Bool {
  opaque
  any refinements in 0..=settings.refinements {
    known_grid(region, settings, refinements) is some(grid)
      and search.geometry_holds(network, grid)
      and search.is_tried(other, network, grid, settings.tolerance)
  }
}

// No source that's tried is a rival by way of the free picks.
pub spec fn has_no_rival(
  source: Source,
  arrivals: [Arrival],
  network: Network,
  region: Region,
  pool: Pool,
  settings: Settings,
) -> Bool {
  opaque
  every other: Rival {
    if is_tried_as_rival(other, network, region, settings)
        and other.arrivals.all(arrival => pool.is_free(arrival.pick)) {
      not is_rival(other, source, arrivals, network, settings)
    }
  }
}

pub spec fn is_reported_right(
  rival: Rival,
  source: Source,
  arrivals: [Arrival],
  network: Network,
  region: Region,
  pool: Pool,
  settings: Settings,
) -> Bool {
  is_rival(rival, source, arrivals, network, settings)
    and region.contains(rival.source.place)
    and rival.arrivals.all(arrival => pool.is_free(arrival.pick))
}

// Has a searcher for each grid that rivals are sought on, from the event's own to the finest.
//
// A place between nodes loses a little on every pick at the nearest one, and with many picks that
// adds up to more than the margin. So the event's own grid isn't enough. Only epicenters are
// refined, since the stations' layout can mirror or turn a place but can't change its depth. The
// coarser grids come first, because a fine one is slow where many places fit well.
pub type Judge {
  pub readonly network: read Network,
  pub readonly region: Region,
  pub readonly settings: Settings,
  searchers: List<Searcher>,
}
  claim @searchers.size == @settings.refinements + 1
  claim every refinements, searcher in @searchers {
    is_searcher(searcher, refinements, @network, @region, @settings)
  }

pub spec fn Judge.is_for(self, network: Network, region: Region, settings: Settings) -> Bool {
  identical(@network, network) and identical(@region, region) and identical(@settings, settings)
}

pub fn Judge.new(network: Network, region: Region, settings: Settings) -> Judge {
  claim result.is_for(network, region, settings)

  var searchers = List<Searcher>()
  for refinements in 0..=settings.refinements {
    grid = Grid(region, settings.spacing_km, refinements)
    searchers.push(Searcher(network, grid, settings.tolerance))
  }

  Judge { network, region, settings, searchers }
}

// The event's own picks have to be free still, so that a rival can explain them too.
pub fn Judge.status_of(self, pool: Pool, source: Source, arrivals: [Arrival]) -> Status {
  proved require fit.has_one_per_station_and_wave(arrivals)
  proved require arrivals.all(arrival => pool.is_free(arrival.pick))

  claim if result is :located {
    has_no_rival(source, arrivals, @network, @region, pool, @settings)
  }

  claim reports_stations(result, arrivals, @settings.min_stations)
  claim if result is :ambiguous(rival) {
    is_reported_right(rival, source, arrivals, @network, @region, pool, @settings)
  }

  found = station_count(arrivals)
  if found < @settings.min_stations { return :too_few_stations(found, @settings.min_stations) }
  for done, searcher in @searchers {
    invariant every coarser in 0..done {
      finds_no_rival(@searchers[coarser], pool, source, arrivals, @settings)
    }

    if best_rival(searcher, pool, source, arrivals, @settings) is some(rival) {
      return :ambiguous(rival)
    }
  }

  proof every_grid_is_searched(self, pool, source, arrivals)
  :located
}

// A rival is scored on all of the free picks, since a few that the event can't explain may support
// it just as well as some of the event's support the event.
fn best_rival(
  searcher: Searcher,
  pool: Pool,
  source: Source,
  arrivals: [Arrival],
  settings: Settings,
) -> Rival? {
  proved require searcher.tolerance == settings.tolerance
  proved require fit.has_one_per_station_and_wave(arrivals)
  proved require arrivals.all(arrival => pool.is_free(arrival.pick))

  claim if result is some(rival) {
    is_reported_right(
      rival, source, arrivals, searcher.network, searcher.grid.region, pool, settings,
    )
  }

  claim if result is none { finds_no_rival(searcher, pool, source, arrivals, settings) }

  goal = rival_goal(searcher, source, arrivals, settings)
  picks = searcher.free_near(pool, goal.from, goal.to)
  prove every other: Rival {
    if search.geometry_holds(searcher.network, searcher.grid)
        and search.is_open(other, searcher, pool, 1)
        and is_rival(other, source, arrivals, searcher.network, settings) {
      searcher.accepts(other, picks, goal)
    }
  } by {
    rival_meets_goal(other, source, arrivals, searcher, pool, settings)
  }

  rival = (try searcher.best_fit(picks, goal)).source
  explained = fit.explain(searcher.network, rival, picks, searcher.tolerance)
  shared = arrivals.count(
    own => fit.timing_error(searcher.network, rival, own.pick, searcher.tolerance) is not none
  )
  is_far = source.place.km_to(rival.place) >= settings.separation_km
  if not is_far
      or shared * 2 <= arrivals.size
      or fit.score(explained, searcher.tolerance) < goal.min_score {
    panic("the search only finds a source that meets its goal")
  }

  Rival { source: rival, arrivals: explained }
}

fn rival_goal(searcher: Searcher, source: Source, arrivals: [Arrival], settings: Settings) -> Goal {
  // A rival explains some of the event's picks, so its start time can't be far from theirs.
  (first, last) = time_span(arrivals)
  Goal {
    from: first - searcher.longest_travel - searcher.tolerance,
    to: last + searcher.tolerance,
    min_picks: 1,
    min_score: settings.lowest_rival_score(fit.score(arrivals, searcher.tolerance)),
    rival_to: Incumbent {
      place: source.place,
      picks: Set.of(arrivals.map(arrival => arrival.pick)),
      separation_km: settings.separation_km,
    },
  }
}

fn time_span(arrivals: [Arrival]) -> (Moment, Moment) {
  claim every arrival in arrivals { result.0 <= arrival.pick.time <= result.1 }

  var first = arrivals[0].pick.time, last = first
  for arrival in arrivals {
    (first, last) = (min(first, arrival.pick.time), max(last, arrival.pick.time))
  }

  (first, last)
}
