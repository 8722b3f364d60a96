// The stations, and when a wave from a given place should reach each of them.
import csv
import ./earth { Latitude, Longitude, Place, Point }
import ./travel { TravelTable }

pub type Wave = p | s

pub Wave is csv.Csv { p as "P", s as "S" }

pub fn Wave.letter(self) -> Text { @name.upper_ascii() }

pub type StationName = Text where not it.is_blank(), "can't be blank"
pub data Station { name: StationName, latitude: Latitude, longitude: Longitude }

pub Station is csv.Csv { name as "station" }

pub data MisplacedStation { name: Text }

pub MisplacedStation is Shown {
  fn text(self) -> Text { "station {@name} has two positions" }
}

pub type Network { points: Map<Text, Point>, p_times: TravelTable, s_times: TravelTable }

// A station may be listed more than once, as long as it's always at the same position.
pub fn Network.new(
  stations: [Station],
  take p_times: TravelTable,
  take s_times: TravelTable,
) -> Network fails MisplacedStation {
  var points = Map<Text, Point>()

  // Sorting makes even the choice of station to complain about independent of the input's order.
  for station in stations.sorted_by(station => station.name) {
    point = Point(station.latitude, station.longitude)
    if points.get_or_insert(station.name, point) != point {
      fail MisplacedStation { name: station.name }
    }
  }

  Network { points, p_times, s_times }
}

pub fn Network.position(self, station: Str) -> Point? { try @points.get(station) }

pub fn Network.positions(self) -> List<Point> { @points.values() }

pub fn Network.times(self, wave: Wave) -> read TravelTable {
  match wave {
    :p => @p_times
    :s => @s_times
  }
}

// Returns none if the station is unknown, or if the wave's table doesn't reach it from there.
pub fn Network.travel_time(self, place: Place, station: Str, wave: Wave) -> Duration? {
  @times(wave).time(place.epicenter().km_to(try @position(station)), place.depth_km)
}
