// Tables of how long a wave takes to reach a station, by distance and by the source's depth.
//
// Distances are rounded to the meter and times to the millisecond. Interpolating in whole numbers
// means that a longer distance never gets a shorter time by rounding, which the search relies on.
import ./earth { Depth }

// No station is farther away than the other side of the Earth, and no wave takes a day to arrive.
pub type Distance = F64 where 0.0 <= it <= 20_040.0
pub type Seconds = F64 where 0.0 <= it <= 86_400.0

pub data Entry { distance_km: Distance, depth_km: Depth, seconds: Seconds }

pub type TableProblem =
  | too_few_distances
  | missing(distance_m: Int, depth_m: Int)
  | conflicting(distance_m: Int, depth_m: Int)
  | falling(distance_m: Int, depth_m: Int)

pub TableProblem is Shown {
  fn text(self) -> Text {
    match self {
      :too_few_distances => "needs at least two distances"
      :missing(distance, depth) => "has no time for {km(distance)} km at depth {km(depth)} km"
      :conflicting(distance, depth) => "has two times for {km(distance)} km at depth {km(depth)} km"
      :falling(distance, depth) => "has a shorter time for {km(distance)} km at depth {km(depth)} km than for a nearer distance"
    }
  }
}

// Distances and depths are in meters and ascend. Each depth has a row of milliseconds.
pub type TravelTable { distances: List<Int>, depths: List<Int>, rows: List<List<Int>> }

// The entries may be in any order, but have to give a time for every distance at every depth.
pub fn TravelTable.new(entries: [Entry]) -> TravelTable fails TableProblem {
  table_of(cells_of(entries))
}

// The order of the entries changes neither the table nor the reason why it's refused.
pub proof fn order_is_ignored(entries: [Entry], shuffled: [Entry]) {
  require is_permutation(entries, shuffled)

  claim if TravelTable(entries) returns times { identical(TravelTable(shuffled), times) }
  claim if TravelTable(entries) fails problem { TravelTable(shuffled) fails problem }

  prove every cell in cells_of(entries) { cells_of(shuffled).has(cell) }
  prove every cell in cells_of(shuffled) { cells_of(entries).has(cell) }

  same_members_sorted(cells_of(entries), cells_of(shuffled), (a, b) => a < b)
}

// A depth and a distance in meters, and a time in milliseconds.
type Cell = (Int, Int, Int)

fn Entry.cell(self) -> Cell {
  claim never panics

  (thousandths(@depth_km), thousandths(@distance_km), thousandths(@seconds))
}

// A table is made only from this list, which is why the entries' order can't matter.
fn cells_of(entries: [Entry]) -> List<Cell> {
  claim every cell: Cell {
    result.has(cell) == entries.any(entry => entry.cell() == cell)
  }

  claim result.strictly_sorted((a, b) => a < b)

  ascending(entries.map(entry => entry.cell()))
}

fn table_of(cells: [Cell]) -> TravelTable fails TableProblem {
  depths = ascending(cells.map(cell => cell.0))
  distances = ascending(cells.map(cell => cell.1))
  if distances.size < 2 { fail :too_few_distances }

  var times = Map<(Int, Int), Int>()
  for (depth, distance, ms) in cells {
    if times.has((depth, distance)) { fail :conflicting(distance, depth) }
    times[(depth, distance)] = ms
  }

  var rows = List<List<Int>>()
  for depth in depths {
    var row = List<Int>()
    for distance in distances {
      ms = times.get((depth, distance)) else fail :missing(distance, depth)
      if row.last() is some(nearer) and ms < nearer { fail :falling(distance, depth) }
      row.push(ms)
    }

    rows.push(row)
  }

  TravelTable { distances, depths, rows }
}

pub fn TravelTable.covers_depth(self, depth_km: Depth) -> Bool {
  is_within(@depths, thousandths(depth_km))
}

// Interpolates a travel time. Returns none outside the table, which is never extrapolated.
pub fn TravelTable.time(self, distance_km: F64, depth_km: Depth) -> Duration? {
  distance = thousandths(distance_km)
  if not is_within(@distances, distance) or not @covers_depth(depth_km) { return none }
  depth = thousandths(depth_km)
  interpolate(@distances, distance, column => @column_at(column, depth)) * 1ms
}

// The least and the most milliseconds at each of a table's distances, over a range of depths.
pub type Envelope { distances: List<Int>, least: List<Int>, most: List<Int> }

pub fn TravelTable.envelope(self, shallow_km: Depth, deep_km: Depth) -> Envelope {
  require @covers_depth(shallow_km), @covers_depth(deep_km)

  // Time may rise or fall with depth, so its extremes can be at any row between the two ends.
  (shallow, deep) = (thousandths(shallow_km), thousandths(deep_km))
  others = @depths.filter(depth => shallow < depth < deep) + [deep]
  var least = List<Int>(), most = List<Int>()
  for column in 0..@distances.size {
    var low = @column_at(column, shallow), high = low
    for depth in others {
      ms = @column_at(column, depth)
      (low, high) = (min(low, ms), max(high, ms))
    }

    least.push(low)
    most.push(high)
  }

  Envelope { distances: @distances, least, most }
}

// Returns a lower and an upper bound on the times over a range of distances, or none if the table
// has none of them. For one distance at one depth, both are exactly the table's time.
pub fn Envelope.bounds(self, near_km: F64, far_km: F64) -> (Duration, Duration)? {
  near = max(thousandths(near_km), @distances[0])
  far = min(thousandths(far_km), @distances[@distances.size - 1])
  if near > far { return none }
  least = interpolate(@distances, near, column => @least[column])
  most = interpolate(@distances, far, column => @most[column])
  (least * 1ms, most * 1ms)
}

fn TravelTable.column_at(self, column: Int, depth: Int) -> Int {
  interpolate(@depths, depth, row => @rows[row][column])
}

// Returns the value at `x` of the line that joins each of the ascending `knots` to the next.
fn interpolate(knots: [Int], x: Int, value_at: fn(Int) -> Int) -> Int {
  after = knots.partition_point(knot => knot < x)
  if knots[after] == x { return value_at(after) }
  before = after - 1
  width = knots[after] - knots[before]
  weighted = value_at(before) * (knots[after] - x) + value_at(after) * (x - knots[before])
  (weighted + width / 2) / width
}

fn is_within(knots: [Int], x: Int) -> Bool { knots[0] <= x <= knots[knots.size - 1] }

fn ascending<T: Ordered + Owned>(take items: List<T>) -> List<T> {
  items.sort()
  items.dedup()
  items
}

// Converts kilometers to meters, or seconds to milliseconds.
fn thousandths(x: F64) -> Int {
  (x * 1000.0).round().to_int() else panic("distances and times on Earth fit in an Int")
}

fn km(meters: Int) -> F64 { F64(meters) / 1000.0 }
