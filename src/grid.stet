// The search region, and the grid of places in it that are tried as sources.
import ./earth { Depth, Latitude, Longitude, Place }

// A region whose west edge has a greater longitude than its east edge crosses the date line.
pub data Region {
  south: Latitude,
  north: Latitude,
  west: Longitude,
  east: Longitude,
  min_depth_km: Depth,
  max_depth_km: Depth,
} where south <= north, min_depth_km <= max_depth_km

// Travel times are looked up to the meter, so a finer grid would only repeat them.
pub type Spacing = F64 where 0.001 <= it <= 20_040.0

// Rows count from the south, columns from the west and levels from the top.
pub data Node { row: Int, column: Int, level: Int }

pub Node is Ordered

// Evenly spaced values, which include both ends.
type Axis { first: F64, last: F64, steps: Int }

fn Axis.new(first: F64, last: F64, length_km: F64, spacing_km: Spacing) -> Axis {
  steps = (length_km / spacing_km).ceil().to_int() else panic("a region is no larger than Earth")
  Axis { first, last, steps }
}

fn Axis.at(self, index: Int) -> F64 {
  require 0 <= index <= @steps

  if index == @steps { @last } else { @first + (@last - @first) * F64(index) / F64(@steps) }
}

// Longitudes run on past 180 if the region crosses the date line.
pub type Grid { latitudes: Axis, longitudes: Axis, depths: Axis }

// Neighboring nodes are at most `spacing_km` apart, and the region's edges have nodes.
pub fn Grid.new(region: Region, spacing_km: Spacing) -> Grid {
  east = if region.west <= region.east { region.east } else { region.east + 360.0 }
  height_km = earth.arc_km(region.north - region.south)
  width_km = earth.arc_km(east - region.west) * widest_parallel(region.south, region.north)
  depth_km = region.max_depth_km - region.min_depth_km
  Grid {
    latitudes: Axis(region.south, region.north, height_km, spacing_km),
    longitudes: Axis(region.west, east, width_km, spacing_km),
    depths: Axis(region.min_depth_km, region.max_depth_km, depth_km, spacing_km),
  }
}

pub fn Grid.last_node(self) -> Node {
  Node { row: @latitudes.steps, column: @longitudes.steps, level: @depths.steps }
}

pub fn Grid.place(self, node: Node) -> Place {
  east = @longitudes.at(node.column)
  Place {
    latitude: @latitudes.at(node.row),
    longitude: if east > 180.0 { east - 360.0 } else { east },
    depth_km: @depths.at(node.level),
  }
}

// Returns the length of the longest parallel between two latitudes, as a share of the equator's.
fn widest_parallel(south: F64, north: F64) -> F64 {
  if south <= 0.0 <= north { 1.0 } else { min(south.abs(), north.abs()).to_radians().cos() }
}
