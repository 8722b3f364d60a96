// Why an envelope bounds a table's times.
part of travel

spec fn is_ascending(knots: [Int]) -> Bool {
  knots.size > 0 and every j in 0..knots.size {
    every i in 0..j { knots[i] < knots[j] }
  }
}

spec fn never_falls(values: [Int]) -> Bool {
  every j in 0..values.size {
    every i in 0..j { values[i] <= values[j] }
  }
}

spec fn is_row(times: [Int]) -> Bool { never_falls(times) and times.all(ms => 0 <= ms <= day_ms) }

// The value that's `along` the way across a gap of this width, to the nearest whole number.
spec fn blend(first: Int, last: Int, along: Int, width: Int) -> Int {
  opaque
  if width <= 0 { last } else { (first * (width - along) + last * along + width / 2) / width }
}

spec fn knot_after(knots: [Int], x: Int) -> Int {
  knots.find_where(knot => knot >= x) else knots.size
}

// The value at `x` of the line through a value at each knot.
spec fn line(knots: [Int], values: [Int], x: Int) -> Int {
  opaque
  after = knot_after(knots, x)
  if after >= knots.size or values.size != knots.size { return 0 }
  if after == 0 or knots[after] == x { return values[after] }
  blend(values[after - 1], values[after], x - knots[after - 1], knots[after] - knots[after - 1])
}

spec fn is_on_line(knots: [Int], values: [Int], x: Int) -> Bool {
  is_ascending(knots)
    and values.size == knots.size
    and values.all(value => value >= 0)
    and knots[0] <= x <= knots[knots.size - 1]
}

spec fn TravelTable.column(self, column: Int) -> [Int] { @rows.map(row => row.get(column) else 0) }

// The times at each of the table's distances, from any depth.
spec fn TravelTable.row_at(self, depth: Int) -> [Int] {
  range_list(0, @distances.size).map(column => line(@depths, @column(column), depth))
}

proof fn blend_grows(a: Int, b: Int, higher_a: Int, higher_b: Int, along: Int, width: Int) {
  require 0 <= a <= higher_a, 0 <= b <= higher_b, 0 <= along <= width, width > 0

  claim blend(a, b, along, width) <= blend(higher_a, higher_b, along, width)
}

proof fn blend_is_steady(a: Int, b: Int, along: Int, further: Int, width: Int) {
  require a >= 0, b >= 0, 0 <= along <= further <= width, width > 0

  claim if a <= b {
    a <= blend(a, b, along, width) <= blend(a, b, further, width) <= b
  }

  claim if a >= b {
    a >= blend(a, b, along, width) >= blend(a, b, further, width) >= b
  }
}

proof fn line_grows(knots: [Int], lower: [Int], higher: [Int], x: Int) {
  require is_on_line(knots, lower, x), higher.size == lower.size
  require every i in 0..lower.size { lower[i] <= higher[i] }

  claim 0 <= line(knots, lower, x) <= line(knots, higher, x)

  at = knot_after(knots, x)
  if knots[at] != x {
    (along, width) = (x - knots[at - 1], knots[at] - knots[at - 1])
    blend_grows(lower[at - 1], lower[at], higher[at - 1], higher[at], along, width)
  }
}

// Up to the next knot, a line only moves from the last knot's value toward that one's.
proof fn line_is_steady(knots: [Int], values: [Int], x: Int, y: Int, at: Int) {
  require is_on_line(knots, values, x), 0 < at < knots.size, knots[at - 1] <= x <= y <= knots[at]

  claim values[at - 1] <= line(knots, values, x) <= line(knots, values, y) <= values[at]
    or values[at - 1] >= line(knots, values, x) >= line(knots, values, y) >= values[at]

  first = knots[at - 1]
  blend_is_steady(values[at - 1], values[at], x - first, y - first, knots[at] - first)
}

proof fn line_rises(knots: [Int], values: [Int], x: Int, y: Int) {
  require is_on_line(knots, values, x), is_on_line(knots, values, y), never_falls(values), x <= y

  claim line(knots, values, x) <= line(knots, values, y)

  (i, j) = (knot_after(knots, x), knot_after(knots, y))
  if i == j {
    if i > 0 { line_is_steady(knots, values, x, y, i) }
  } else {
    // In different gaps, x's value is at most its next knot's, and y's is at least its last knot's.
    if i > 0 { line_is_steady(knots, values, x, x, i) }
    line_is_steady(knots, values, y, y, j)
  }
}

// Over a range, a line's extremes are at the range's ends or at knots.
proof fn line_stays_between(
  knots: [Int],
  values: [Int],
  from: Int,
  x: Int,
  to: Int,
  low: Int,
  high: Int,
) {
  require is_on_line(knots, values, from), is_on_line(knots, values, to), from <= x <= to
  require low <= line(knots, values, from) <= high, low <= line(knots, values, to) <= high
  require every knot in knots {
    if from < knot < to { low <= line(knots, values, knot) <= high }
  }

  claim low <= line(knots, values, x) <= high

  at = knot_after(knots, x)
  if at > 0 {
    (left, right) = (max(from, knots[at - 1]), min(to, knots[at]))
    line_is_steady(knots, values, left, x, at)
    line_is_steady(knots, values, x, right, at)
  }
}

proof fn row_never_falls(times: TravelTable, depth: Int) {
  require times.depths[0] <= depth <= times.depths[times.depths.size - 1]

  claim is_row(times.row_at(depth))

  prove every j in 0..times.distances.size {
    every i in 0..=j {
      0 <= line(times.depths, times.column(i), depth) <= line(times.depths, times.column(j), depth)
    }
  } by {
    line_grows(times.depths, times.column(i), times.column(j), depth)
  }

  prove every i in 0..times.distances.size {
    0 <= line(times.depths, times.column(i), depth) <= day_ms
  }
}

spec fn Envelope.encloses(self, times: TravelTable, depth: Int) -> Bool {
  @distances == times.distances and every column in 0..@distances.size {
    @least[column] <= line(times.depths, times.column(column), depth) <= @most[column]
  }
}

proof fn rounding_keeps_order(x: F64, y: F64) {
  require x <= y

  claim if thousandths(x) returns a and thousandths(y) returns b { a <= b }

  nearest_keeps_order(x * 1000.0, y * 1000.0)
}

proof fn nearest_keeps_order(x: F64, y: F64) {
  require x <= y

  claim if x.round().to_int() is some(a) and y.round().to_int() is some(b) { a <= b }
}

proof fn line_is_in_range(knots: [Int], values: [Int], x: Int) {
  require is_on_line(knots, values, x), values.all(ms => ms <= day_ms)

  claim 0 <= line(knots, values, x) <= day_ms
}

proof fn envelope_holds_line(
  envelope: Envelope,
  times: TravelTable,
  depth: Int,
  near: Int,
  distance: Int,
  far: Int,
) {
  require envelope.encloses(times, depth), is_within(times.depths, depth)
  require is_within(times.distances, near), is_within(times.distances, far), near <= distance <= far

  claim line(times.distances, envelope.least, near)
    <= line(times.distances, times.row_at(depth), distance)
    <= line(times.distances, envelope.most, far)

  row_never_falls(times, depth)

  // From the lower bound up to this depth's row, along that row, and up to the upper bound.
  line_grows(times.distances, envelope.least, times.row_at(depth), near)
  line_rises(times.distances, times.row_at(depth), near, distance)
  line_rises(times.distances, times.row_at(depth), distance, far)
  line_grows(times.distances, times.row_at(depth), envelope.most, far)  // The mirror of the first.
}
