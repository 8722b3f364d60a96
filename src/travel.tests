fn entry(distance_km: Distance, depth_km: Depth, seconds: Seconds) -> Entry {
  Entry { distance_km, depth_km, seconds }
}

fn entries() -> List<Entry> {
  [
    entry(10.0, 0.0, 2.0),
    entry(20.0, 0.0, 4.0),
    entry(100.0, 0.0, 16.0),
    entry(10.0, 20.0, 4.0),
    entry(20.0, 20.0, 5.0),
    entry(100.0, 20.0, 14.0),
  ]
}

test "a table gives back its own entries, whatever their order" {
  times = TravelTable(if each(true, false) { entries() } else { entries().reversed() })
  for given in entries() {
    expect times.time(given.distance_km, given.depth_km)?.float_seconds() == given.seconds
  }
}

test "times are interpolated by distance and by depth" {
  times = TravelTable(entries())
  expect times.time(12.5, 0.0) == 2.5s
  expect times.time(100.0, 5.0) == 15.5s
  expect times.time(60.0, 10.0) == 9.75s
}

test "a table isn't extrapolated" {
  times = TravelTable(entries())
  expect times.time(each(9.999, 100.001), 10.0) is none
  expect times.time(50.0, each(-0.001, 20.001)) is none
}

test "a table may have just one depth" { expect TravelTable(entries()[..3]).time(15.0, 0.0) == 3s }

test "an entry that's given twice counts once" {
  expect TravelTable(entries() + entries()) == TravelTable(entries())
}

test "a table with a gap, a contradiction or a falling time is refused" {
  expect TravelTable([]) fails :too_few_distances
  expect TravelTable(entries()[..1]) fails :too_few_distances
  expect TravelTable(entries()[..5]) fails :missing(100_000, 20_000)
  expect TravelTable(entries() + [entry(20.0, 0.0, 4.1)]) fails :conflicting(20_000, 0)
  expect TravelTable(entries()[..5] + [entry(100.0, 20.0, 4.9)]) fails :falling(100_000, 20_000)
}

test "the largest table doesn't overflow" {
  times = TravelTable([entry(0.0, 6371.0, 0.0), entry(20_040.0, 6371.0, 86_400.0)])
  expect times.time(10_020.0, 6371.0) == 12h
}

type Step = Int where 0 <= it <= 5000
type Meters = Int where 0 <= it <= 20_000

// The times rise with distance, but go up and down with depth.
test "an envelope bounds every time in its ranges" (
  steps: [[Step; 3]; 3],
  distances: [Meters; 3],
  depths: [Meters; 3],
) {
  var given = List<Entry>()
  for row, depth_km in [0.0, 7.0, 20.0] {
    for column, distance_km in [1.0, 4.0, 17.0] {
      given.push(entry(distance_km, depth_km, km(steps[row][..column + 1].sum())))
    }
  }

  times = TravelTable(given)
  [near, distance, far] = distances.sorted().map(km) else panic("there are three")
  [shallow, depth, deep] = depths.sorted().map(km) else panic("there are three")
  time = times.time(distance, depth)
  expect times.envelope(depth, depth).bounds(distance, distance) == time.map(it => (it, it))
  if time is some(known) {
    expect times.envelope(shallow, deep).bounds(near, far) is some((least, most))
      and least <= known <= most
  }
}
