// The library's entry point, which sorts picks into events.
pub module

part src/proofs/associator

import ./src/agenda { Agenda }
import ./src/earth
import ./src/fit
import ./src/grid { Grid }
import ./src/network
import ./src/pool { Pool }
import ./src/search { Searcher }
import ./src/settings
import ./src/travel
import ./src/verdict { Judge }

// Other packages can't import from src/, so these are their names for its types.
pub type Depth = earth.Depth
pub type Latitude = earth.Latitude
pub type Longitude = earth.Longitude
pub type Place = earth.Place
pub type Point = earth.Point
pub type Arrival = fit.Arrival
pub type Candidate = fit.Candidate
pub type Pick = fit.Pick
pub type PickTime = fit.PickTime
pub type Source = fit.Source
pub type Tolerance = fit.Tolerance
pub type Refinements = grid.Refinements
pub type Region = grid.Region
pub type Spacing = grid.Spacing
pub type MisplacedStation = network.MisplacedStation
pub type Network = network.Network
pub type Station = network.Station
pub type StationName = network.StationName
pub type Wave = network.Wave
pub type Count = settings.Count
pub type Margin = settings.Margin
pub type Separation = settings.Separation
pub type Settings = settings.Settings
pub type Distance = travel.Distance
pub type Entry = travel.Entry
pub type Envelope = travel.Envelope
pub type Seconds = travel.Seconds
pub type TableProblem = travel.TableProblem
pub type TravelTable = travel.TravelTable
pub type Status = verdict.Status

// The arrivals are in order of time. A deferred event holds its picks too, but its source is only
// the best guess so far.
pub data Event { status: Status, source: Source, arrivals: List<Arrival> }

// Both lists are in order of time.
pub data Catalog { events: List<Event>, unassigned: List<Pick> }

pub type InputProblem = unknown_station(Text) | depths_not_covered(Wave)

pub InputProblem is Shown {
  fn text(self) -> Text {
    match self {
      :unknown_station(name) => "station {name} has a pick, but no position"
      :depths_not_covered(wave) => "the {wave.letter()} table doesn't cover the region's depths"
    }
  }
}

// Takes the source with the best score and gives it the picks that it explains, again and again,
// until no source explains enough of those that are left. To settle a deferred event, call this
// again with the old picks and the new ones together.
pub fn associate(
  network: Network,
  region: Region,
  picks: [Pick],
  settings: Settings = Settings {},
) -> Catalog fails InputProblem {
  // Only input that makes no sense is refused.
  claim succeeds == (covers(network, region) and knows_stations(network, picks))

  // Each pick is in exactly one event or is unassigned, and no pick is made up.
  claim if succeeds {
    every pick: Pick {
      uses_of(pick, result.events) + result.unassigned.count_of(pick) == Int(picks.has(pick))
    }
  }

  claim if succeeds {
    every event in result.events { is_sound(event, network, region, picks, settings) }
  }

  // No source explains enough of the noise, outscores an event or is a rival to a located one.
  // This takes `search.geometry_holds` for granted, which is only tested.
  claim if succeeds {
    misses_nothing(result, network, Grid(region, settings.spacing_km), picks, settings)
  }

  associate_in_order(network, region, pool.in_order(picks), settings)
}

// Neither the order of the picks nor repeating some of them changes the answer.
pub proof fn order_is_ignored(
  network: Network,
  region: Region,
  picks: [Pick],
  shuffled: [Pick],
  settings: Settings,
) {
  require every pick: Pick { picks.has(pick) == shuffled.has(pick) }

  claim if associate(network, region, picks, settings) returns catalog {
    identical(associate(network, region, shuffled, settings), catalog)
  }

  pool.has_one_order(picks, shuffled)
}

spec fn covers(network: Network, region: Region) -> Bool {
  every wave: Wave {
    network.times(wave).covers_depth(region.min_depth_km)
      and network.times(wave).covers_depth(region.max_depth_km)
  }
}

spec fn knows_stations(network: Network, picks: [Pick]) -> Bool {
  every pick in picks { network.position(pick.station) is not none }
}

spec fn uses_of(pick: Pick, events: [Event]) -> Int {
  events.sum(event => event.arrivals.count(arrival => arrival.pick == pick))
}

spec fn is_sound(
  event: Event,
  network: Network,
  region: Region,
  picks: [Pick],
  settings: Settings,
) -> Bool {
  opaque
  region.contains(event.source.place)
    and fit.explains(network, event.source, event.arrivals, settings.tolerance)
    and event.arrivals.size >= settings.min_picks
    and verdict.reports_stations(event.status, event.arrivals, settings.min_stations)
    and if event.status is :ambiguous(rival) {
      verdict.is_rival(rival, event.source, event.arrivals, network, settings)
        and region.contains(rival.source.place)
        and rival.arrivals.all(arrival => picks.has(arrival.pick))
    } else {
      true
    }
}

// This starts from `geometry_holds`, which is only tested.
spec fn misses_nothing(
  catalog: Catalog,
  network: Network,
  grid: Grid,
  picks: [Pick],
  settings: Settings,
) -> Bool {
  opaque
  not search.geometry_holds(network, grid)
    or (is_only_noise(catalog.unassigned, network, grid, settings)
      and catalog.events.all(
        event => is_best(event, catalog.events, network, grid, picks, settings)
      ))
}

spec fn is_only_noise(
  unassigned: [Pick],
  network: Network,
  grid: Grid,
  settings: Settings,
) -> Bool {
  every other: Candidate {
    if search.is_tried(other, network, grid, settings.tolerance)
        and other.arrivals.all(arrival => unassigned.has(arrival.pick)) {
      other.arrivals.size < settings.min_picks
    }
  }
}

spec fn is_best(
  event: Event,
  events: [Event],
  network: Network,
  grid: Grid,
  picks: [Pick],
  settings: Settings,
) -> Bool {
  opaque
  tolerance = settings.tolerance
  every other: Candidate {
    if other.arrivals.all(
      arrival => picks.has(arrival.pick) and is_left_for(event, arrival.pick, events, tolerance)
    ) {
      not (search.is_tried(other, network, grid, tolerance) and outscores(other, event, settings))
        and not makes_doubtful(other, event, network, grid.region, settings)
    }
  }
}

spec fn outscores(other: Candidate, event: Event, settings: Settings) -> Bool {
  other.arrivals.size >= settings.min_picks
    and other.score(settings.tolerance) > event.score(settings.tolerance)
}

spec fn makes_doubtful(
  other: Candidate,
  event: Event,
  network: Network,
  region: Region,
  settings: Settings,
) -> Bool {
  event.status is :located
    and verdict.is_tried_as_rival(other, network, region, settings)
    and verdict.is_rival(other, event.source, event.arrivals, network, settings)
}

// The pick is the event's own, or a weaker event's, or noise.
spec fn is_left_for(event: Event, pick: Pick, events: [Event], tolerance: Duration) -> Bool {
  event.has(pick) or every other in events {
    if other.has(pick) { other.score(tolerance) < event.score(tolerance) }
  }
}

spec fn Event.has(self, pick: Pick) -> Bool { @arrivals.any(arrival => arrival.pick == pick) }

spec fn Event.score(self, tolerance: Duration) -> Int {
  Candidate { source: @source, arrivals: @arrivals }.score(tolerance)
}

fn associate_in_order(
  network: Network,
  region: Region,
  take picks: List<Pick>,
  settings: Settings,
) -> Catalog fails InputProblem {
  proved require picks.all_distinct(pick => pick) and pool.are_in_time_order(picks)

  claim succeeds == (covers(network, region) and knows_stations(network, old picks))
  claim if succeeds {
    every pick: Pick {
      uses_of(pick, result.events) + result.unassigned.count_of(pick) == Int((old picks).has(pick))
    }
  }

  claim if succeeds {
    every event in result.events { is_sound(event, network, region, old picks, settings) }
  }

  claim if succeeds {
    misses_nothing(result, network, Grid(region, settings.spacing_km), old picks, settings)
  }

  if input_problem(network, region, picks) is some(problem) { fail problem }

  grid = Grid(region, settings.spacing_km)
  spec is_exact = search.geometry_holds(network, grid)
  searcher = Searcher(network, grid, settings.tolerance)
  judge = Judge(network, region, settings)
  spec given = picks
  var supply = Pool(picks), events = List<Event>()
  var sources = Agenda(searcher, supply, settings.min_picks)
  loop {
    invariant every pick: Pick { uses_of(pick, events) == Int(supply.taken.has(pick)) }
    invariant every pick: Pick {
      if supply.taken.has(pick) { supply.picks.has(pick) }
    }

    invariant events.all(event => is_sound(event, network, region, supply.picks, settings))
    invariant sources.min_picks == settings.min_picks and sources.is_valid(searcher, supply)
    invariant if is_exact { are_best_so_far(events, searcher, supply, settings) }

    Candidate { source, arrivals } = sources.next(searcher, supply) else break
    status = judge.status_of(supply, source, arrivals)
    spec before = supply
    supply.mark_taken(arrivals)
    proof agenda.stays_valid(sources, searcher, before, supply)
    event = Event { status, source, arrivals }
    proof judged_is_sound(event, judge, network, region, before, settings)
    spec earlier = events
    spec latest = event
    events.push(event)
    proof if is_exact {
      stay_best(earlier, latest, events, searcher, judge, before, supply, settings)
    }
  }

  spec found = events
  events.sort_by(event => event.source.time)
  proof permutation_all(
    events,
    found,
    event => is_sound(event, network, region, supply.picks, settings),
  )
  catalog = Catalog { events, unassigned: supply.free() }
  proof if is_exact {
    nothing_is_missed(catalog, found, network, grid, given, searcher, supply, settings)
  }

  prove identical(grid, Grid(region, settings.spacing_km))
  prove misses_nothing(catalog, network, grid, given, settings) by {
    unfold misses_nothing(catalog, network, grid, given, settings)
  }

  prove misses_nothing(catalog, network, Grid(region, settings.spacing_km), given, settings)
  catalog
}

fn input_problem(network: Network, region: Region, picks: [Pick]) -> InputProblem? {
  claim (result is none) == (covers(network, region) and knows_stations(network, picks))

  for wave in Wave.all {
    times = network.times(wave)
    if not times.covers_depth(region.min_depth_km) or not times.covers_depth(region.max_depth_km) {
      return :depths_not_covered(wave)
    }
  }

  for pick in picks {
    if network.position(pick.station) is none { return :unknown_station(pick.station) }
  }

  none
}
