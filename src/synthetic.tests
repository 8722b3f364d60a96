// Made-up networks and quakes for the tests. Waves travel straight through uniform rock, and the
// picks' times come from that, and not from the code under test.
import ./earth { Place }
import ./fit { Pick, Source }
import ./network { Network, Station, Wave }
import ./travel { Entry, TravelTable }

const km_per_degree = 111.195

// Returns the place that's so many kilometers north and east of where the equator meets the prime
// meridian. The map is all but flat there.
pub fn place(north_km: F64, east_km: F64, depth_km: F64) -> Place {
  Place { latitude: north_km / km_per_degree, longitude: east_km / km_per_degree, depth_km }
}

pub fn at(seconds: F64) -> Moment {
  Moment.from_seconds(1_800_000_000)
    + (seconds * 1000.0).round().to_int_clamped(-1 << 40, 1 << 40) * 1ms
}

pub fn quake(north_km: F64, east_km: F64, depth_km: F64, seconds: F64) -> Source {
  Source { place: place(north_km, east_km, depth_km), time: at(seconds) }
}

pub fn station(name: Str, north_km: F64, east_km: F64) -> Station {
  spot = place(north_km, east_km, 0.0)
  Station { name, latitude: spot.latitude, longitude: spot.longitude }
}

// Stations all around the origin.
pub fn ring() -> List<Station> {
  [
    station("A", 40.0, 5.0),
    station("B", 22.0, 38.0),
    station("C", -18.0, 42.0),
    station("D", -43.0, 3.0),
    station("E", -25.0, -35.0),
    station("F", 20.0, -41.0),
    station("G", 4.0, -6.0),
  ]
}

fn travel_seconds(wave: Wave, distance_km: F64, depth_km: F64) -> F64 {
  distance_km.hypot(depth_km) / if wave == :p { 6.0 } else { 3.5 }
}

pub fn times(wave: Wave, reach_km: Int = 200) -> TravelTable {
  var entries = List<Entry>()
  for distance in 0..=reach_km by 2 {
    for depth in 0..=30 by 5 {
      (distance_km, depth_km) = (F64(distance), F64(depth))
      entries.push(Entry {
        distance_km,
        depth_km,
        seconds: travel_seconds(wave, distance_km, depth_km),
      })
    }
  }

  TravelTable(entries) catch e { panic("the table {e}") }
}

pub fn network_of(stations: [Station], reach_km: Int = 200) -> Network {
  Network(stations, times(:p, reach_km), times(:s, reach_km)) catch e { panic("{e}") }
}

// Returns the P and the S pick of each station, in the stations' order.
pub fn picks_of(source: Source, stations: [Station]) -> List<Pick> {
  var picks = List<Pick>()
  for site in stations {
    degrees = (site.latitude - source.place.latitude).hypot(site.longitude - source.place.longitude)
    for wave in Wave.all {
      seconds = travel_seconds(wave, degrees * km_per_degree, source.place.depth_km)
      picks.push(Pick { time: source.time + (at(seconds) - at(0.0)), station: site.name, wave })
    }
  }

  picks
}

pub fn delayed(pick: Pick, delay: Duration) -> Pick { Pick { ..pick, time: pick.time + delay } }
