// Made-up networks and quakes for the tests. Waves travel straight through uniform rock, and the
// picks' times come from that, and not from the code under test.
import random
import ./earth { Place }
import ./fit { Pick, Source }
import ./grid { Region }
import ./network { Network, Station, Wave }
import ./travel { Entry, TravelTable }

const km_per_degree = 111.195

// Returns the place that's so many kilometers north and east of where the equator meets the prime
// meridian. The map is all but flat there.
pub fn place(north_km: F64, east_km: F64, depth_km: F64) -> Place {
  Place { latitude: north_km / km_per_degree, longitude: east_km / km_per_degree, depth_km }
}

pub fn at(seconds: F64) -> Moment {
  Moment.from_seconds(1_800_000_000)
    + (seconds * 1000.0).round().to_int_clamped(-1 << 50, 1 << 50) * 1ms
}

pub fn quake(north_km: F64, east_km: F64, depth_km: F64, seconds: F64) -> Source {
  Source { place: place(north_km, east_km, depth_km), time: at(seconds) }
}

pub fn station(name: Str, north_km: F64, east_km: F64) -> Station {
  spot = place(north_km, east_km, 0.0)
  Station { name, latitude: spot.latitude, longitude: spot.longitude }
}

// Stations all around the origin.
pub fn ring() -> List<Station> {
  [
    station("A", 40.0, 5.0),
    station("B", 22.0, 38.0),
    station("C", -18.0, 42.0),
    station("D", -43.0, 3.0),
    station("E", -25.0, -35.0),
    station("F", 20.0, -41.0),
    station("G", 4.0, -6.0),
  ]
}

fn travel_seconds(wave: Wave, distance_km: F64, depth_km: F64) -> F64 {
  distance_km.hypot(depth_km) / if wave == :p { 6.0 } else { 3.5 }
}

pub fn times(wave: Wave, reach_km: Int = 200) -> TravelTable {
  var entries = List<Entry>()
  for distance in 0..=reach_km by 2 {
    for depth in 0..=30 by 5 {
      (distance_km, depth_km) = (F64(distance), F64(depth))
      entries.push(Entry {
        distance_km,
        depth_km,
        seconds: travel_seconds(wave, distance_km, depth_km),
      })
    }
  }

  TravelTable(entries) catch e { panic("the table {e}") }
}

pub fn network_of(stations: [Station], reach_km: Int = 200) -> Network {
  Network(stations, times(:p, reach_km), times(:s, reach_km)) catch e { panic("{e}") }
}

// Returns the P and the S pick of each station, in the stations' order.
pub fn picks_of(source: Source, stations: [Station]) -> List<Pick> {
  var picks = List<Pick>()
  for site in stations {
    degrees = (site.latitude - source.place.latitude).hypot(site.longitude - source.place.longitude)
    for wave in Wave.all {
      seconds = travel_seconds(wave, degrees * km_per_degree, source.place.depth_km)
      picks.push(Pick { time: source.time + (at(seconds) - at(0.0)), station: site.name, wave })
    }
  }

  picks
}

pub fn delayed(pick: Pick, delay: Duration) -> Pick { Pick { ..pick, time: pick.time + delay } }

// A square around the origin, 30 km deep.
pub fn square(half_width_km: F64) -> Region {
  degrees = half_width_km / km_per_degree
  Region {
    south: -degrees,
    north: degrees,
    west: -degrees,
    east: degrees,
    min_depth_km: 0.0,
    max_depth_km: 30.0,
  }
}

pub data Scene { stations: List<Station>, network: Network, region: Region, picks: List<Pick> }

// Returns a small, awkward scene. Its quakes overlap, some picks are lost or doubled, and there's
// noise. Its stations may be in a line or beyond the tables' reach, and its times may be coarse
// enough to tie.
pub fn scene(seed: Int) -> Scene {
  var rng = random.new(seed), stations = List<Station>(), picks = List<Pick>()
  is_line = rng.chance(0.3)
  for number in 0..rng.between(2, 7) {
    north_km = if is_line { 0.0 } else { spread(edit rng, 40.0) }
    stations.push(station("S{number}", north_km, spread(edit rng, 40.0)))
  }

  for _ in 0..rng.below(4) {
    (north_km, east_km) = (spread(edit rng, 20.0), spread(edit rng, 20.0))
    source = quake(north_km, east_km, rng.float() * 30.0, spread(edit rng, 15.0))
    for pick in picks_of(source, stations) {
      copies = if rng.chance(0.8) { 1 } else { rng.below(3) }
      for _ in 0..copies { picks.push(delayed(pick, rng.between(-300, 300) * 1ms)) }
    }
  }

  for _ in 0..rng.below(8) {
    name = stations[rng.below(stations.size)].name
    picks.push(Pick {
      time: at(spread(edit rng, 30.0)),
      station: name,
      wave: Wave.all[rng.below(2)],
    })
  }

  if rng.chance(0.3) {
    for edit pick in picks { pick.time = pick.time.round_down(500ms) }
  }

  network = network_of(stations, reach_km: if rng.chance(0.3) { 50 } else { 100 })
  Scene { stations, network, region: square(20.0), picks }
}

// Returns a number between `-limit` and `limit`.
pub fn spread(edit rng: random.Rng, limit: F64) -> F64 { (rng.float() * 2.0 - 1.0) * limit }
