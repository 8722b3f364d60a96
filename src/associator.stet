// The library's entry point, which sorts picks into events.
import ./agenda { Agenda }
import ./fit { Arrival, Pick, Source }
import ./grid { Grid, Region }
import ./network { Network, Wave }
import ./pool { Pool }
import ./search { Searcher }
import ./settings { Settings }
import ./verdict { Status }

// The arrivals are in order of time. A deferred event holds its picks too, but its source is only
// the best guess so far.
pub data Event { status: Status, source: Source, arrivals: List<Arrival> }

// Both lists are in order of time.
pub data Catalog { events: List<Event>, unassigned: List<Pick> }

pub type InputProblem = unknown_station(Text) | depths_not_covered(Wave)

pub InputProblem is Shown {
  fn text(self) -> Text {
    match self {
      :unknown_station(name) => "station {name} has a pick, but no position"
      :depths_not_covered(wave) => "the {wave.letter()} table doesn't cover the region's depths"
    }
  }
}

// Takes the source with the best score and gives it the picks that it explains, again and again,
// until no source explains enough of those that are left. To settle a deferred event, call this
// again with the old picks and the new ones together.
pub fn associate(
  network: Network,
  region: Region,
  picks: [Pick],
  settings: Settings = Settings {},
) -> Catalog fails InputProblem {
  var supply = Pool { picks: pool.in_order(picks) }
  if input_problem(network, region, supply.picks) is some(problem) { fail problem }

  searcher = Searcher(network, Grid(region, settings.spacing_km), settings.tolerance)
  var sources = Agenda(searcher, supply, settings.min_picks), events = List<Event>()
  while sources.next(searcher, supply) is some(source) {
    nearby = searcher.free_near(supply, source.time, source.time)
    arrivals = fit.explain(network, source, nearby, settings.tolerance)
    status = verdict.judge(searcher, supply, source, arrivals, settings)
    supply.taken.extend(arrivals.map(arrival => arrival.pick))
    events.push(Event { status, source, arrivals })
  }

  events.sort_by(event => event.source.time)
  Catalog { events, unassigned: supply.free() }
}

fn input_problem(network: Network, region: Region, picks: [Pick]) -> InputProblem? {
  for wave in Wave.all {
    times = network.times(wave)
    if not times.covers_depth(region.min_depth_km) or not times.covers_depth(region.max_depth_km) {
      return :depths_not_covered(wave)
    }
  }

  stray = try picks.first_where(pick => network.position(pick.station) is none)
  :unknown_station(stray.station)
}
