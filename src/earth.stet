// Places on and under the Earth, which is taken to be a sphere.

pub const radius_km = 6371.0

pub type Latitude = F64 where -90.0 <= it <= 90.0
pub type Longitude = F64 where -180.0 <= it <= 180.0

// Kilometers below sea level, from above the highest mountain down to the center.
pub type Depth = F64 where -10.0 <= it <= radius_km

pub data Place { latitude: Latitude, longitude: Longitude, depth_km: Depth }

// A point on the surface. It's kept as a unit vector, which makes distances quick to work out.
pub type Point { x: F64, y: F64, z: F64 }

pub fn Point.new(latitude: F64, longitude: F64) -> Point {
  north = latitude.to_radians()
  east = longitude.to_radians()
  Point { x: north.cos() * east.cos(), y: north.cos() * east.sin(), z: north.sin() }
}

// Returns the distance along the surface.
pub fn Point.km_to(self, other: Point) -> F64 {
  chord = ((@x - other.x).powi(2) + (@y - other.y).powi(2) + (@z - other.z).powi(2)).sqrt()

  // Rounding can make the chord between opposite points a little longer than the diameter.
  2.0 * radius_km * min(chord / 2.0, 1.0).asin()
}

pub fn Place.epicenter(self) -> Point { Point(@latitude, @longitude) }

// Returns how far apart two places are, counting both the distance along the surface and depth.
pub fn Place.km_to(self, other: Place) -> F64 {
  @epicenter().km_to(other.epicenter()).hypot(@depth_km - other.depth_km)
}

// Returns the length of an arc of a great circle, such as a meridian.
pub fn arc_km(degrees: F64) -> F64 { degrees.to_radians() * radius_km }
