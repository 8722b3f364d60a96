// The search region, and the grid of places in it that are tried as sources.
import ./earth { Depth, Latitude, Longitude, Place, Point }

// A region whose west edge has a greater longitude than its east edge crosses the date line.
pub data Region {
  south: Latitude,
  north: Latitude,
  west: Longitude,
  east: Longitude,
  min_depth_km: Depth,
  max_depth_km: Depth,
} where south <= north, min_depth_km <= max_depth_km

pub fn Region.contains(self, place: Place) -> Bool {
  is_between_edges = if @west <= @east {
    @west <= place.longitude <= @east
  } else {
    place.longitude >= @west or place.longitude <= @east
  }

  is_between_edges
    and @south <= place.latitude <= @north
    and @min_depth_km <= place.depth_km <= @max_depth_km
}

fn Region.unwrapped_east(self) -> F64 {
  if @west <= @east { @east } else { @east + 360.0 }
}

// Travel times are looked up to the meter, so a finer grid would only repeat them.
pub type Spacing = F64 where 0.001 <= it <= 20_040.0

// How many times the steps between a grid's rows and columns are halved. Ten take a kilometer to
// less than a meter.
pub type Refinements = Int where 0 <= it <= 10

// Rows count from the south, columns from the west and levels from the top.
pub data Node { row: Int, column: Int, level: Int }

pub Node is Ordered

// Evenly spaced values, which include both ends.
type Axis { first: F64, last: F64, steps: Int }

fn Axis.new(first: F64, last: F64, length_km: F64, spacing_km: F64) -> Axis {
  steps = (length_km / spacing_km).ceil().to_int() else panic("a region is no larger than Earth")
  Axis { first, last, steps }
}

fn Axis.at(self, index: Int) -> F64 {
  require 0 <= index <= @steps

  claim if -180.0 <= @first <= @last <= earth.radius_km { @first <= result <= @last }

  if index == @steps { return @last }
  min(@first + (@last - @first) * F64(index) / F64(@steps), @last)
}

// Longitudes run on past 180 if the region crosses the date line.
pub type Grid {
  pub readonly region: Region,
  latitudes: Axis,
  longitudes: Axis,
  depths: Axis,
  refinements: Refinements,
}
  claim @latitudes.first == @region.south and @latitudes.last == @region.north
  claim @depths.first == @region.min_depth_km and @depths.last == @region.max_depth_km
  claim @longitudes.first == @region.west and @longitudes.last == @region.unwrapped_east()

// Neighboring nodes are at most `spacing_km` apart, and the region's edges have nodes.
pub fn Grid.new(region: Region, spacing_km: Spacing, refinements: Refinements = 0) -> Grid {
  claim identical(result.region, region)

  east = region.unwrapped_east()
  height_km = earth.arc_km(region.north - region.south)
  width_km = earth.arc_km(east - region.west) * widest_parallel(region.south, region.north)
  depth_km = region.max_depth_km - region.min_depth_km
  across_km = spacing_km / F64(1 << refinements)
  Grid {
    region,
    latitudes: Axis(region.south, region.north, height_km, across_km),
    longitudes: Axis(region.west, east, width_km, across_km),
    depths: Axis(region.min_depth_km, region.max_depth_km, depth_km, spacing_km),
    refinements,
  }
}

pub fn Grid.last_node(self) -> Node {
  Node { row: @latitudes.steps, column: @longitudes.steps, level: @depths.steps }
}

pub fn Grid.place(self, node: Node) -> Place {
  claim @region.contains(result)

  Place {
    latitude: @latitudes.at(node.row),
    longitude: @wrap_longitude(@longitudes.at(node.column)),
    depth_km: @depths.at(node.level),
  }
}

// Consecutive rows, columns or levels, including both ends.
pub data Run { first: Int, last: Int }

pub fn Run.is_single(self) -> Bool { @first == @last }

pub fn Run.halves(self) -> [Run; 2] {
  require @first < @last

  middle = (@first + @last) / 2
  [Run { first: @first, last: middle }, Run { first: middle + 1, last: @last }]
}

// A box of nodes, which the search can rule out all at once. One step between its levels is about
// as long as `level_height` steps between its rows.
pub data Block { rows: Run, columns: Run, levels: Run, level_height: Int }

pub fn Block.only_node(self) -> Node? {
  if not (@rows.is_single() and @columns.is_single() and @levels.is_single()) { return none }
  Node { row: @rows.first, column: @columns.first, level: @levels.first }
}

spec fn Run.has(self, index: Int) -> Bool { @first <= index <= @last }

spec fn Block.has(self, node: Node) -> Bool {
  @rows.has(node.row) and @columns.has(node.column) and @levels.has(node.level)
}

spec fn Run.is_inside(self, other: Run) -> Bool { other.first <= @first and @last <= other.last }

spec fn Block.is_inside(self, other: Block) -> Bool {
  @rows.is_inside(other.rows)
    and @columns.is_inside(other.columns)
    and @levels.is_inside(other.levels)
}

// The block is a part of this grid, and one of its nodes is at the place.
pub spec fn Grid.has(self, block: Block, place: Place) -> Bool {
  opaque
  block.is_inside(@whole())
    and any node: Node { block.has(node) and identical(@place(node), place) }
}

pub proof fn whole_has_every_node(grid: Grid, node: Node) {
  claim if grid.place(node) returns place { grid.has(grid.whole(), place) }
}

// Halving a block loses none of its places.
pub proof fn halves_cover(grid: Grid, block: Block, place: Place) {
  require grid.has(block, place)

  claim if block.halves() returns [one, other] { grid.has(one, place) or grid.has(other, place) }
}

pub fn Grid.whole(self) -> Block {
  Block {
    rows: Run { first: 0, last: @latitudes.steps },
    columns: Run { first: 0, last: @longitudes.steps },
    levels: Run { first: 0, last: @depths.steps },
    level_height: 1 << @refinements,
  }
}

// Cuts a block of more than one node across its longest side.
pub fn Block.halves(self) -> [Block; 2] {
  height = @rows.last - @rows.first
  width = @columns.last - @columns.first
  depth = (@levels.last - @levels.first) * @level_height
  if depth > max(height, width) {
    [upper, lower] = @levels.halves()
    [Block { ..self, levels: upper }, Block { ..self, levels: lower }]
  } else if width > height {
    [western, eastern] = @columns.halves()
    [Block { ..self, columns: western }, Block { ..self, columns: eastern }]
  } else {
    [southern, northern] = @rows.halves()
    [Block { ..self, rows: southern }, Block { ..self, rows: northern }]
  }
}

pub fn Grid.depth_range(self, levels: Run) -> (Depth, Depth) {
  (@depths.at(levels.first), @depths.at(levels.last))
}

pub data Circle { center: Point, radius_km: F64 }

// Returns a circle that holds the epicenters of all of a block's nodes. If they have only one, the
// circle is exactly that point.
pub fn Grid.footprint(self, block: Block) -> Circle {
  (south, north) = (@latitudes.at(block.rows.first), @latitudes.at(block.rows.last))
  (west, east) = (@longitudes.at(block.columns.first), @longitudes.at(block.columns.last))
  center = Point((south + north) / 2.0, @wrap_longitude((west + east) / 2.0))
  if block.rows.is_single() and block.columns.is_single() {
    return Circle { center, radius_km: 0.0 }
  }

  // The extra meter covers any error from rounding.
  diagonal = (north - south).hypot((east - west) * widest_parallel(south, north))
  Circle { center, radius_km: earth.arc_km(diagonal / 2.0) + 0.001 }
}

// Returns a distance from a place that no node of the block is beyond. For one node, it's exact.
pub fn Grid.farthest_km(self, block: Block, place: Place) -> F64 {
  circle = @footprint(block)
  (shallow, deep) = @depth_range(block.levels)
  across = place.epicenter().km_to(circle.center) + circle.radius_km
  across.hypot(max(place.depth_km - shallow, deep - place.depth_km))
}

// What the proofs about the search take for granted of a place in a block. These two rest on sines
// and cosines, which the prover can't follow, so grid.tests tries them.
pub spec fn Grid.bounds_path(self, block: Block, place: Place, station: Point) -> Bool {
  circle = @footprint(block)
  km = circle.center.km_to(station)
  (near, far) = (km - circle.radius_km, km + circle.radius_km)
  (shallow, deep) = @depth_range(block.levels)
  near <= place.epicenter().km_to(station) <= far
    and shallow <= place.depth_km <= deep
    and (block.only_node() is none or (near == far and shallow == deep))
}

pub spec fn Grid.bounds_separation(self, block: Block, place: Place, other: Place) -> Bool {
  other.km_to(place) <= @farthest_km(block, other)
}

// Adding 360 and taking it away again can round a longitude to just past the region's edge.
fn Grid.wrap_longitude(self, east: F64) -> F64 {
  if east > 180.0 { min(east - 360.0, @region.east) } else { east }
}

// Returns the length of the longest parallel between two latitudes, as a share of the equator's.
fn widest_parallel(south: F64, north: F64) -> F64 {
  if south <= 0.0 <= north { 1.0 } else { min(south.abs(), north.abs()).to_radians().cos() }
}
