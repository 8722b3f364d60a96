// Tables of how long a wave takes to reach a station, by distance and by the source's depth.
//
// Distances are rounded to the meter and times to the millisecond. Interpolating in whole numbers
// means that a longer distance never gets a shorter time by rounding, which the search relies on.
part proofs/travel

import ./earth { Depth }

// No station is farther away than the other side of the Earth, and no wave takes a day to arrive.
pub type Distance = F64 where 0.0 <= it <= 20_040.0
pub type Seconds = F64 where 0.0 <= it <= 86_400.0

const day_ms = 86_400_000

pub data Entry { distance_km: Distance, depth_km: Depth, seconds: Seconds }

pub type TableProblem =
  | too_few_distances
  | missing(distance_m: Int, depth_m: Int)
  | conflicting(distance_m: Int, depth_m: Int)
  | falling(distance_m: Int, depth_m: Int)

pub TableProblem is Shown {
  fn text(self) -> Text {
    match self {
      :too_few_distances => "needs at least two distances"
      :missing(distance, depth) => "has no time for {km(distance)} km at depth {km(depth)} km"
      :conflicting(distance, depth) => "has two times for {km(distance)} km at depth {km(depth)} km"
      :falling(distance, depth) => "has a shorter time for {km(distance)} km at depth {km(depth)} km than for a nearer distance"
    }
  }
}

// Distances and depths are in meters and ascend. Each depth has a row of milliseconds.
pub type TravelTable { distances: List<Int>, depths: List<Int>, rows: List<List<Int>> }
  claim is_ascending(@distances) and is_ascending(@depths) and @rows.size == @depths.size
  claim every row in @rows { row.size == @distances.size and is_row(row) }

// The entries may be in any order, but have to give a time for every distance at every depth.
pub fn TravelTable.new(entries: [Entry]) -> TravelTable fails TableProblem {
  table_of(cells_of(entries))
}

// The order of the entries changes neither the table nor the reason why it's refused.
pub proof fn order_is_ignored(entries: [Entry], shuffled: [Entry]) {
  require is_permutation(entries, shuffled)

  claim if TravelTable(entries) returns times { identical(TravelTable(shuffled), times) }
  claim if TravelTable(entries) fails problem { TravelTable(shuffled) fails problem }

  // Both lists have the same cells, and only one way to be sorted.
  prove every cell in cells_of(entries) { cells_of(shuffled).has(cell) }

  same_members_sorted(cells_of(entries), cells_of(shuffled), (a, b) => a < b)
}

// A depth and a distance in meters, and a time in milliseconds.
type Cell = (Int, Int, Int)

fn Entry.cell(self) -> Cell {
  claim never panics
  claim 0 <= result.2 <= day_ms

  (thousandths(@depth_km), thousandths(@distance_km), thousandths(@seconds))
}

// A table is made only from this list, which is why the entries' order can't matter.
fn cells_of(entries: [Entry]) -> List<Cell> {
  claim every cell: Cell {
    result.has(cell) == entries.any(entry => entry.cell() == cell)
  }

  claim result.strictly_sorted((a, b) => a < b)
  claim every cell in result { 0 <= cell.2 <= day_ms }

  ascending(entries.map(entry => entry.cell()))
}

fn table_of(cells: [Cell]) -> TravelTable fails TableProblem {
  proved require every cell in cells { 0 <= cell.2 <= day_ms }

  depths = ascending(cells.map(cell => cell.0))
  distances = ascending(cells.map(cell => cell.1))
  if distances.size < 2 { fail :too_few_distances }

  var times = Map<(Int, Int), Int>()
  for (depth, distance, ms) in cells {
    invariant every _, known in times { 0 <= known <= day_ms }

    if times.has((depth, distance)) { fail :conflicting(distance, depth) }
    times[(depth, distance)] = ms
  }

  var rows = List<List<Int>>()
  for done, depth in depths {
    invariant rows.size == done and every row in rows { row.size == distances.size and is_row(row) }

    var row = List<Int>()
    for column, distance in distances {
      invariant row.size == column and is_row(row)

      ms = times.get((depth, distance)) else fail :missing(distance, depth)
      if row.last() is some(nearer) and ms < nearer { fail :falling(distance, depth) }
      row.push(ms)
    }

    rows.push(row)
  }

  TravelTable { distances, depths, rows }
}

pub fn TravelTable.covers_depth(self, depth_km: Depth) -> Bool {
  is_within(@depths, thousandths(depth_km))
}

// Interpolates a travel time. Returns none outside the table, which is never extrapolated.
pub fn TravelTable.time(self, distance_km: F64, depth_km: Depth) -> Duration? {
  claim if result is some(time) {
    0s <= time <= 24h
      and time.micros()
        == 1000 * line(@distances, @row_at(thousandths(depth_km)), thousandths(distance_km))
  }

  distance = thousandths(distance_km)
  if not is_within(@distances, distance) or not @covers_depth(depth_km) { return none }
  depth = thousandths(depth_km)
  proof {
    row_never_falls(self, depth)
    line_is_in_range(@distances, @row_at(depth), distance)
    unfold line(@distances, @row_at(depth), distance)
  }

  interpolate(@distances, distance, column => @column_at(column, depth)) * 1ms
}

// The least and the most milliseconds at each of a table's distances, over a range of depths.
pub type Envelope { distances: List<Int>, least: List<Int>, most: List<Int> }
  claim is_ascending(@distances)
    and @least.size == @distances.size
    and @most.size == @distances.size
  claim @least.all(ms => 0 <= ms <= day_ms) and @most.all(ms => 0 <= ms <= day_ms)

// The envelope holds the table's times from every depth in the range, and is exact for one depth.
pub spec fn Envelope.is_for(self, times: TravelTable, shallow_km: F64, deep_km: F64) -> Bool {
  opaque
  (shallow, deep) = (thousandths(shallow_km), thousandths(deep_km))
  thousandths(shallow_km) returns _
    and thousandths(deep_km) returns _
    and (shallow != deep or @least == @most)
    and every depth in shallow..=deep { @encloses(times, depth) }
}

pub fn TravelTable.envelope(self, shallow_km: Depth, deep_km: Depth) -> Envelope {
  require @covers_depth(shallow_km), @covers_depth(deep_km)

  claim result.is_for(self, shallow_km, deep_km)

  // Time may rise or fall with depth, so its extremes can be at any row between the two ends.
  (shallow, deep) = (thousandths(shallow_km), thousandths(deep_km))
  others = @depths.filter(depth => shallow < depth < deep) + [deep]
  var least = List<Int>(), most = List<Int>()
  for column in 0..@distances.size {
    invariant least.size == column and most.size == column
    invariant every depth in shallow..=deep {
      every done in 0..column {
        least[done] <= line(@depths, @column(done), depth) <= most[done]
      }
    }

    var low = @column_at(column, shallow), high = low
    for at, depth in others {
      invariant 0 <= low <= line(@depths, @column(column), shallow) <= high <= day_ms
      invariant every done in others[..at] { low <= line(@depths, @column(column), done) <= high }
      invariant if shallow == deep { low == high }

      ms = @column_at(column, depth)
      (low, high) = (min(low, ms), max(high, ms))
    }

    prove every depth in shallow..=deep {
      low <= line(@depths, @column(column), depth) <= high
    } by {
      line_stays_between(@depths, @column(column), shallow, depth, deep, low, high)
    }

    least.push(low)
    most.push(high)
  }

  Envelope { distances: @distances, least, most }
}

// Returns a lower and an upper bound on the times over a range of distances, or none if the table
// has none of them. For one distance at one depth, both are exactly the table's time.
pub fn Envelope.bounds(self, near_km: F64, far_km: F64) -> (Duration, Duration)? {
  spec from = max(thousandths(near_km), @distances[0])
  spec to = min(thousandths(far_km), @distances[@distances.size - 1])

  claim (result is none) == (from > to)
  claim if result is some((least, most)) {
    0s <= least <= 24h
      and 0s <= most <= 24h
      and least.micros() == 1000 * line(@distances, @least, from)
      and most.micros() == 1000 * line(@distances, @most, to)
  }

  near = max(thousandths(near_km), @distances[0])
  far = min(thousandths(far_km), @distances[@distances.size - 1])
  if near > far { return none }
  proof {
    line_is_in_range(@distances, @least, near)
    line_is_in_range(@distances, @most, far)
  }

  least = interpolate(@distances, near, column => @least[column])
  most = interpolate(@distances, far, column => @most[column])
  (least * 1ms, most * 1ms)
}

// The bounds hold every time in their ranges of depths and distances, and are exact if each range
// has just one.
pub proof fn bounds_hold(
  envelope: Envelope,
  times: TravelTable,
  shallow_km: F64,
  depth_km: Depth,
  deep_km: F64,
  near_km: F64,
  distance_km: F64,
  far_km: F64,
) {
  require envelope.is_for(times, shallow_km, deep_km)
  require shallow_km <= depth_km <= deep_km, near_km <= distance_km <= far_km

  claim if times.time(distance_km, depth_km) is some(time)
      and envelope.bounds(near_km, far_km) returns bounds {
    bounds is some((least, most))
      and least <= time <= most
      and (shallow_km != deep_km or near_km != far_km or least == most)
  }

  if shallow_km == deep_km { rounding_keeps_order(deep_km, shallow_km) }
  if near_km == far_km { rounding_keeps_order(far_km, near_km) }
  if times.time(distance_km, depth_km) is not none and envelope.bounds(near_km, far_km) returns _ {
    envelope_holds_line(
      envelope,
      times,
      thousandths(depth_km),
      max(thousandths(near_km), times.distances[0]),
      thousandths(distance_km),
      min(thousandths(far_km), times.distances[times.distances.size - 1]),
    )
  }
}

fn TravelTable.column_at(self, column: Int, depth: Int) -> Int {
  claim if 0 <= column < @distances.size and is_within(@depths, depth) {
    0 <= result <= day_ms and result == line(@depths, @column(column), depth)
  }

  proof if 0 <= column < @distances.size and is_within(@depths, depth) {
    line_is_in_range(@depths, @column(column), depth)
  }

  interpolate(@depths, depth, row => @rows[row][column])
}

// Returns the value at `x` of the line that joins each of the ascending `knots` to the next.
fn interpolate(knots: [Int], x: Int, value_at: fn(Int) -> Int) -> Int {
  claim if is_ascending(knots) and is_within(knots, x) {
    at = knot_after(knots, x)
    result
      == if knots[at] == x {
        value_at(at)
      } else {
        blend(value_at(at - 1), value_at(at), x - knots[at - 1], knots[at] - knots[at - 1])
      }
  }

  after = knots.partition_point(knot => knot < x)
  if knots[after] == x { return value_at(after) }
  before = after - 1
  width = knots[after] - knots[before]
  weighted = value_at(before) * (knots[after] - x) + value_at(after) * (x - knots[before])
  (weighted + width / 2) / width
}

fn is_within(knots: [Int], x: Int) -> Bool { knots[0] <= x <= knots[knots.size - 1] }

fn ascending<T: Ordered + Owned>(take items: List<T>) -> List<T> {
  items.sort()
  items.dedup()
  items
}

// Converts kilometers to meters, or seconds to milliseconds.
fn thousandths(x: F64) -> Int {
  (x * 1000.0).round().to_int() else panic("distances and times on Earth fit in an Int")
}

fn km(meters: Int) -> F64 { F64(meters) / 1000.0 }
