// Compares whole catalogs with the plain model's, where the search's bounds and the agenda's
// windows are most likely to drop the best source or a rival.
import random
import /associator { Catalog, Event, associate }
import ./earth { Place }
import ./fit { Pick }
import ./grid { Grid, Node, Region }
import ./model
import ./network { Network, Station, Wave }
import ./settings { Settings }
import ./synthetic { at, spread }
import ./travel { Entry, TravelTable }

// The stations are inside the region, and the tables stop at `reach_km`.
data Layout {
  region: Region,
  spacing_km: F64,
  reach_km: F64,
  tolerance: Duration,
  separation_km: F64,
  quakes: Int = 2,
  // The quakes and the noise are spread over this long, on each side of a fixed moment.
  seconds: F64 = 10.0,
  is_uneven: Bool = false,
}

fn area(south: F64, north: F64, west: F64, east: F64, max_depth_km: F64 = 20.0) -> Region {
  Region { south, north, west, east, min_depth_km: 0.0, max_depth_km }
}

// A region that's some 50 to 100 km across.
fn local(region: Region) -> Layout {
  Layout { region, spacing_km: 12.0, reach_km: 100.0, tolerance: 1s, separation_km: 20.0 }
}

type Kind = fine_grid | high_latitude | pole | date_line | whole_earth | long_record | uneven_table

fn Kind.layout(self) -> Layout {
  match self {
    :fine_grid => Layout {
      region: area(46.0, 46.01, 8.0, 8.015, max_depth_km: 0.2),
      spacing_km: 0.05,
      reach_km: 2.0,
      tolerance: 12ms,
      separation_km: 0.3,
      seconds: 0.2,
    }
    :high_latitude => local(area(-84.8, -84.0, 10.0, 17.0))
    :pole => local(area(89.7, 90.0, -180.0, 180.0))
    :date_line => local(area(51.0, 51.6, 179.7, -179.3))
    :whole_earth => Layout {
      region: area(-90.0, 90.0, 30.0, 29.0),
      spacing_km: 2500.0,
      reach_km: 20_040.0,
      tolerance: 3m,
      separation_km: 5000.0,
      seconds: 2000.0,
    }
    :long_record => Layout {
      ..local(area(-36.3, -36.0, -72.0, -71.7)),
      spacing_km: 20.0,
      quakes: 30,
      seconds: 3600.0,
    }
    :uneven_table => Layout {
      ..local(area(35.0, 35.4, 139.0, 139.5)),
      spacing_km: 7.0,
      is_uneven: true,
    }
  }
}

// Returns times through uniform rock. An uneven table has gaps of all sizes between its distances,
// and may not start at 0. Its times stall and leap with distance, and go up and down with depth.
fn table_for(edit rng: random.Rng, layout: Layout, km_per_second: F64) -> TravelTable {
  var distances = List.filled_by(11, step => layout.reach_km * F64(step) / 10.0)
  if layout.is_uneven {
    distances = List.filled_by(11, step => F64(step) + (rng.float().powi(2) * 60.0).round())
    distances.sort()
    distances.dedup()
  }

  var entries = List<Entry>()
  for share in [0.0, 0.2, 0.35, 0.7, 1.0] {
    depth_km = layout.region.max_depth_km * share
    var uneven = rng.float() * 4.0
    for distance_km in distances {
      if rng.chance(0.6) { uneven += rng.float().powi(2) * 30.0 / km_per_second }
      even = distance_km.hypot(depth_km) / km_per_second
      entries.push(Entry {
        distance_km,
        depth_km,
        seconds: if layout.is_uneven { uneven } else { even },
      })
    }
  }

  TravelTable(entries)
}

// Places are often on an edge, since a corner is the farthest that a wave can come from.
fn place_in(edit rng: random.Rng, region: Region) -> Place {
  [north, east, down] = List.filled_by(3, _ => (rng.float() * 1.4 - 0.2).clamp(0.0, 1.0)) else {
    panic("there are three")
  }

  width = if region.west <= region.east {
    region.east - region.west
  } else {
    region.east - region.west + 360.0
  }

  longitude = region.west + width * east
  Place {
    latitude: min(region.south + (region.north - region.south) * north, region.north),
    longitude: if longitude > 180.0 { longitude - 360.0 } else { longitude },
    depth_km: region.max_depth_km * down,
  }
}

data Scene { network: Network, region: Region, picks: List<Pick>, settings: Settings }

fn scene(kind: Kind, seed: Int) -> Scene {
  layout = kind.layout()
  var rng = random.new(seed), stations = List<Station>(), picks = List<Pick>()

  // Stations at one site make for rivals, and for picks that all take the longest time to arrive.
  var site = place_in(edit rng, layout.region)
  is_huddled = rng.chance(0.3)
  for number in 0..rng.between(3, 5) {
    if rng.chance(if is_huddled { 0.1 } else { 0.9 }) { site = place_in(edit rng, layout.region) }
    stations.push(Station { name: "S{number}", latitude: site.latitude, longitude: site.longitude })
  }

  network = Network(stations, table_for(edit rng, layout, 6.0), table_for(edit rng, layout, 3.5))
  for _ in 0..layout.quakes {
    (place, start) = (place_in(edit rng, layout.region), at(spread(edit rng, layout.seconds)))
    waves: List<Wave> = if rng.chance(0.3) { [:s] } else { [:p, :s] }
    for station in stations {
      for wave in waves {
        travel = network.travel_time(place, station.name, wave) else continue
        error = layout.tolerance * rng.between(-600, 600) / 1000
        if rng.chance(0.9) {
          picks.push(Pick { time: start + travel + error, station: station.name, wave })
        }
      }
    }

    noise = at(spread(edit rng, layout.seconds))
    picks.push(Pick { time: noise, station: stations[rng.below(stations.size)].name, wave: :p })
  }

  settings = Settings {
    tolerance: layout.tolerance,
    spacing_km: layout.spacing_km,
    min_picks: rng.between(2, 5),
    min_stations: rng.between(1, 3),
    separation_km: layout.separation_km * (0.5 + rng.float() * 1.5),
    margin: F64(rng.below(4)) / 2.0,
    refinements: 0,  // Each one would give the model four times as many nodes to try.
  }

  Scene { network, region: layout.region, picks, settings }
}

fn checked_catalog(given: Scene) -> Catalog {
  catalog = associate(given.network, given.region, given.picks, given.settings)
  expect catalog == model.catalog(given.network, given.region, given.picks, given.settings)
  catalog
}

// A plain `stet test` draws only a few seeds, so these fixed ones are tried on every run.
test "each kind of hard scene gives the model's catalog, with and without rivals" {
  set_time_limit(120s)
  kind = each(Kind.all)
  var events = List<Event>()
  for seed in 0..25 { events.append(checked_catalog(scene(kind, seed)).events) }
  expect events.any(event => event.status is :located)
  expect events.any(event => event.status is :ambiguous(_))
}

test "a drawn hard scene gives the model's catalog" (kind: Kind, seed: Int) {
  set_time_limit(120s)
  _ = checked_catalog(scene(kind, seed))
}

// This asks about the harm, and so uses no model, no scores and no definition of a rival.
test "a clean quake is never lost, or located far from where it was" (kind: Kind, seed: Int) {
  set_time_limit(120s)
  given = scene(kind, seed)
  grid = Grid(given.region, given.settings.spacing_km)
  last = grid.last_node()
  var rng = random.new(seed)
  truth = grid.place(Node {
    row: rng.between(0, last.row),
    column: rng.between(0, last.column),
    level: rng.between(0, last.level),
  })

  start = at(0.0) + rng.below(3_600_000_000) * 1us
  channels = Set.of(given.picks.map(pick => (pick.station, pick.wave))).keys()
  picks = channels.filter_map(((station, wave)) => {
    Pick { time: start + try given.network.travel_time(truth, station, wave), station, wave }
  })

  if picks.size < given.settings.min_picks { return }
  catalog = associate(given.network, given.region, picks, given.settings)
  expect catalog.unassigned.is_empty()
  expect catalog.events is [event]
    and (event.status != :located or event.source.place.km_to(truth) < given.settings.separation_km)
}
