import random
import ./src/model
import ./src/synthetic { at, delayed, network_of, picks_of, quake, ring, scene, square, times }

fn catalog_of(picks: [Pick]) -> Catalog { associate(network_of(ring()), square(50.0), picks) }

fn Event.picks(self) -> Set<Pick> { Set.of(@arrivals.map(arrival => arrival.pick)) }

test "no picks make no events" {
  expect catalog_of([]) == Catalog { events: [], unassigned: [] }
}

test "a quake gets its picks, and noise is left unassigned" {
  picks = picks_of(quake(12.0, -8.0, 10.0, 0.0), ring())
  noise = [
    Pick { time: at(-20.0), station: "C", wave: :s },
    delayed(picks[0], 400ms),
    Pick { time: at(9.0), station: "G", wave: :p },
  ]

  catalog = catalog_of(noise + picks)
  expect catalog.events.map(event => event.picks()) == [Set.of(picks)]
  expect catalog.events[0].status == :located
  expect catalog.unassigned == noise
}

test "quakes that overlap in time each get their own picks" {
  first = picks_of(quake(20.0, -15.0, 10.0, 0.0), ring())
  second = picks_of(quake(-15.0, 25.0, 5.0, each(0.1, 2.0, 5.0)), ring())
  catalog = catalog_of(first + second)
  expect catalog.events.map(event => event.picks()) == [Set.of(first), Set.of(second)]
  expect catalog.events.all(event => event.status == :located)
  expect catalog.unassigned.is_empty()
}

test "a pick that suits two quakes goes to only one" {
  first = picks_of(quake(20.0, -15.0, 10.0, 0.0), ring())
  other = picks_of(quake(-15.0, 25.0, 5.0, 0.0), ring())
  second = other.map(pick => delayed(pick, first[0].time - other[0].time))
  expect second[0] == first[0]

  catalog = catalog_of(first + second)
  expect catalog.events.map(event => event.arrivals.size).sorted() == [13, 14]
  expect catalog.events.count(event => event.picks().has(first[0])) == 1
}

test "a pick that's given twice counts once" {
  picks = picks_of(quake(12.0, -8.0, 10.0, 0.0), ring())
  expect catalog_of(picks + picks) == catalog_of(picks)
}

test "quakes may be thousands of years apart" {
  sources = [-6e10, 0.0, 2e11].map(seconds => quake(12.0, -8.0, 10.0, seconds))
  catalog = catalog_of(sources.flat_map(source => picks_of(source, ring())))
  expect catalog.events.size == 3
  for index, event in catalog.events {
    expect (event.source.time - sources[index].time).abs() < 50ms
  }
}

test "an unknown station or a region that the tables don't cover is refused" {
  expect catalog_of([Pick { time: at(0.0), station: "Z", wave: :p }]) fails :unknown_station("Z")
  too_deep = Region { ..square(50.0), max_depth_km: 31.0 }
  too_high = Region { ..square(50.0), min_depth_km: -1.0 }
  expect associate(network_of(ring()), each(too_deep, too_high), []) fails :depths_not_covered(:p)
}

type Few = Int where 1 <= it <= 7

test "the catalog is the plain model's" (seed: Int, choices: [Few; 5]) {
  set_time_limit(120s)
  given = scene(seed)
  settings = Settings {
    tolerance: choices[0] * 250ms,
    spacing_km: 14.0,
    min_picks: choices[1],
    min_stations: choices[2],
    separation_km: F64(choices[3]) * 5.0,
    margin: F64(choices[4] - 1) / 2.0,
    refinements: 0,
  }

  expect associate(given.network, given.region, given.picks, settings)
    == model.catalog(given.network, given.region, given.picks, settings)
}

// The model can only try small grids, so these start from a very coarse one.
test "rivals on the finer grids are the plain model's" {
  set_time_limit(120s)
  settings = Settings { tolerance: 2s, spacing_km: 40.0, margin: 0.0, refinements: each(1, 2) }
  coarser = Settings { ..settings, refinements: settings.refinements - 1 }
  var has_mattered = false
  for seed in 0..40 {
    given = scene(seed)
    catalog = associate(given.network, given.region, given.picks, settings)
    expect catalog == model.catalog(given.network, given.region, given.picks, settings)
    if catalog != associate(given.network, given.region, given.picks, coarser) {
      has_mattered = true
    }
  }

  expect has_mattered
}

test "shuffling the picks and the stations changes nothing" (seed: Int) {
  set_time_limit(120s)
  given = scene(seed)
  settings = Settings { spacing_km: 5.0 }
  var rng = random.new(seed), picks = copy given.picks, stations = copy given.stations
  rng.shuffle(edit picks)
  rng.shuffle(edit stations)
  expect associate(network_of(stations), given.region, picks, settings)
    == associate(network_of(given.stations), given.region, given.picks, settings)
}
