// A slow, plain model, which tries every node and every start time. It shares only the grid's
// places and the travel times with the real code, and those have their own tests.
import /associator { Catalog, Event }
import ./earth { Place }
import ./fit { Arrival, Pick, Source }
import ./grid { Grid, Node, Region }
import ./network { Network }
import ./settings { Settings }
import ./verdict { Rival, Status }

// `close` has every pick within the tolerance, and `arrivals` the closest of each station's wave.
pub data Trial { source: Source, close: List<Arrival>, arrivals: List<Arrival>, score: Duration }

// Returns every source for which some pick is exactly on time. The best come first, and then the
// earliest, southernmost, westernmost and shallowest.
pub fn trials(network: Network, grid: Grid, picks: [Pick], tolerance: Duration) -> List<Trial> {
  var all = List<Trial>()
  for place in places(grid) {
    starts = picks.filter_map(pick => {
      (pick, pick.time - try network.travel_time(place, pick.station, pick.wave))
    })

    for (_, time) in starts {
      close = starts
        .filter(((_, start)) => (start - time).abs() <= tolerance)
        .map(((pick, start)) => Arrival { pick, residual: start - time })
      arrivals = close.filter(arrival => not close.any(other => is_preferred(other, arrival)))
      score = arrivals.sum(arrival => (tolerance - arrival.residual.abs()).micros()) * 1us
      all.push(Trial { source: Source { place, time }, close, arrivals, score })
    }
  }

  all.sorted_by(trial => (-trial.score, trial.source.time))
}

// Takes the best source that explains enough of the remaining picks, until there's none.
pub fn catalog(network: Network, region: Region, picks: [Pick], settings: Settings) -> Catalog {
  grid = Grid(region, settings.spacing_km)
  var free = Set.of(picks).keys().sorted_by(pick => (pick.time, pick.station, pick.wave.name))
  var events = List<Event>()
  loop {
    all = trials(network, grid, free, settings.tolerance)
    best = all.first_where(trial => trial.arrivals.size >= settings.min_picks) else break
    events.push(Event {
      status: status_of(best, network, region, free, settings),
      source: best.source,
      arrivals: best.arrivals,
    })

    free.retain(pick => not best.arrivals.any(arrival => arrival.pick == pick))
  }

  Catalog { events: events.sorted_by(event => event.source.time), unassigned: free }
}

fn status_of(
  best: Trial,
  network: Network,
  region: Region,
  free: [Pick],
  settings: Settings,
) -> Status {
  var stations = List<Text>()
  for arrival in best.arrivals { stations.push_unique(arrival.pick.station) }
  if stations.size < settings.min_stations {
    return :too_few_stations(stations.size, settings.min_stations)
  }

  for halvings in 0..=settings.refinements {
    all = trials(network, Grid(region, settings.spacing_km, halvings), free, settings.tolerance)
    if rival_among(all, best, settings) is some(rival) { return :ambiguous(rival) }
  }

  :located
}

fn rival_among(all: [Trial], best: Trial, settings: Settings) -> Rival? {
  for other in all {
    shared = other.close.count(arrival => best.arrivals.any(own => own.pick == arrival.pick))
    behind = F64((best.score - other.score).micros()) / F64(settings.tolerance.micros())
    is_far = best.source.place.km_to(other.source.place) >= settings.separation_km
    if is_far and behind <= settings.margin and shared > best.arrivals.size - shared {
      return Rival { source: other.source, arrivals: other.arrivals }
    }
  }

  none
}

fn is_preferred(a: Arrival, b: Arrival) -> Bool {
  a.pick.station == b.pick.station
    and a.pick.wave == b.pick.wave
    and (a.residual.abs(), a.pick.time) < (b.residual.abs(), b.pick.time)
}

fn places(grid: Grid) -> List<Place> {
  last = grid.last_node()
  var all = List<Place>()
  for row in 0..=last.row {
    for column in 0..=last.column {
      for level in 0..=last.level { all.push(grid.place(Node { row, column, level })) }
    }
  }

  all
}
