// The stations, and when a wave from a given place should reach each of them.
import csv
import ./earth { Latitude, Longitude, Place, Point }
import ./travel { TravelTable }

pub type Wave = p | s

pub Wave is csv.Csv { p as "P", s as "S" }

pub fn Wave.letter(self) -> Text { @name.upper_ascii() }

pub type StationName = Text where not it.is_blank(), "can't be blank"
pub data Station { name: StationName, latitude: Latitude, longitude: Longitude }

pub Station is csv.Csv { name as "station" }

pub data MisplacedStation { name: Text }

pub MisplacedStation is Shown {
  fn text(self) -> Text { "station {@name} has two positions" }
}

pub type Network { points: Map<Text, Point>, p_times: TravelTable, s_times: TravelTable }

// A station may be listed more than once, as long as it's always at the same position.
pub fn Network.new(
  stations: [Station],
  take p_times: TravelTable,
  take s_times: TravelTable,
) -> Network fails MisplacedStation {
  Network { points: points_of(in_order(stations)), p_times, s_times }
}

// The order of the stations changes neither the network nor the station that it complains about.
pub proof fn order_is_ignored(
  stations: [Station],
  shuffled: [Station],
  p_times: TravelTable,
  s_times: TravelTable,
) {
  require is_permutation(stations, shuffled)

  claim if Network(stations, p_times, s_times) returns network {
    identical(Network(shuffled, p_times, s_times), network)
  }

  claim if Network(stations, p_times, s_times) fails problem {
    Network(shuffled, p_times, s_times) fails problem
  }

  // Different stations never tie, so both lists sort to the same one.
  permutation_sorted(in_order(stations), in_order(shuffled), comes_before)
}

// Positions are compared by their bits, so that even 0 and -0 don't tie.
fn in_order(stations: [Station]) -> List<Station> {
  claim is_permutation(result, stations) and result.sorted(comes_before)

  stations.sorted_by(station => (station.name, station.latitude.bits(), station.longitude.bits()))
}

spec fn comes_before(a: Station, b: Station) -> Bool {
  (a.name, a.latitude.bits(), a.longitude.bits()) < (b.name, b.latitude.bits(), b.longitude.bits())
}

fn points_of(stations: [Station]) -> Map<Text, Point> fails MisplacedStation {
  var points = Map<Text, Point>()
  for station in stations {
    point = Point(station.latitude, station.longitude)
    if points.get_or_insert(station.name, point) != point {
      fail MisplacedStation { name: station.name }
    }
  }

  points
}

pub fn Network.position(self, station: Str) -> Point? { try @points.get(station) }

pub fn Network.positions(self) -> List<Point> {
  claim every station: Text {
    if @position(station) is some(point) { result.any(listed => identical(listed, point)) }
  }

  @points.values()
}

pub fn Network.times(self, wave: Wave) -> read TravelTable {
  match wave {
    :p => @p_times
    :s => @s_times
  }
}

// Returns none if the station is unknown, or if the wave's table doesn't reach it from there.
pub fn Network.travel_time(self, place: Place, station: Str, wave: Wave) -> Duration? {
  claim if result is some(time) { 0s <= time <= 24h }

  @times(wave).time(place.epicenter().km_to(try @position(station)), place.depth_km)
}
