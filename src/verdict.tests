import random
import /associator { Event, associate }
import ./fit { Pick }
import ./grid { Region }
import ./network { Network, Station, Wave }
import ./synthetic {
  at, delayed, network_of, picks_of, place, quake, ring, spread, square, station,
}
import ./travel { Entry, TravelTable }

// Stations along the equator can't tell north from south.
fn line() -> List<Station> {
  [-45.0, -20.0, 0.0, 15.0, 40.0].map(east_km => station("L{east_km}", 0.0, east_km))
}

fn off_line() -> List<Station> { [station("N", 35.0, -20.0), station("S", -35.0, -20.0)] }
fn northern() -> Source { quake(25.0, 5.0, 10.0, 0.0) }
fn southern() -> Source { quake(-25.0, 5.0, 10.0, 0.0) }

fn only_event(picks: [Pick], settings: Settings = Settings {}) -> Event {
  catalog = associate(network_of(ring() + line() + off_line()), square(50.0), picks, settings)
  [event] = catalog.events else panic("expected one event, but got {catalog.events.size}")
  event
}

test "an event is deferred until enough stations have picked it" {
  picks = picks_of(quake(12.0, 8.0, 10.0, 0.0), ring())
  expect only_event(picks[..6]).status == :too_few_stations(3, 4)
  expect only_event(picks[..6]).arrivals.size == 6
  expect only_event(picks[..8]).status == :located
  expect only_event(picks[..8], Settings { min_stations: 5 }).status == :too_few_stations(4, 5)
}

test "an event with a mirror image is deferred until a station off the line settles it" {
  picks = picks_of(northern(), line())
  event = only_event(picks)
  expect event.status is :ambiguous(rival)
    and rival.source.place.km_to(event.source.place) >= 20.0
    and rival.arrivals.size == 10

  settled = only_event(picks + picks_of(northern(), off_line()[..1]))
  expect settled.status == :located
  expect settled.source.place.km_to(northern().place) < 2.0
}

test "a mirror image counts even if it falls between the grid's nodes" {
  // The rows are at 0.25 km past each whole kilometer. So the quake is midway between two of them,
  // and its image, 50 km away, is right on one.
  stations = List.filled_by(30, number => station("L{number}", 0.0, F64(number) * 3.0 - 45.0))
  region = Region {
    ..square(50.0),
    south: place(-49.75, 0.0, 0.0).latitude,
    north: place(50.25, 0.0, 0.0).latitude,
    max_depth_km: 0.0,
  }

  catalog = associate(network_of(stations), region, picks_of(quake(24.75, 5.0, 0.0, 0.0), stations))
  expect catalog.events is [event] and event.status is :ambiguous(_)
}

// Whatever the picks' errors, each place fits exactly as well as its mirror image. So this needs no
// scores and no definition of a rival, and neither the line nor the quake is tied to the grid.
fn try_line_of_stations(seed: Int) {
  var rng = random.new(seed)
  angle = if rng.chance(0.5) { 0.0 } else { spread(edit rng, 1.6) }
  shift_km = spread(edit rng, 3.0)
  stations = List.filled_by(rng.between(4, 40), number => {
    km = spread(edit rng, 45.0)
    station("L{number}", shift_km + km * angle.sin(), km * angle.cos())
  })

  region = Region { ..square(40.0), max_depth_km: F64(rng.below(3)) * 2.5 }
  away_km = 25.0 + spread(edit rng, 5.0)
  depth_km = rng.float() * region.max_depth_km
  truth = quake(shift_km + away_km * angle.cos(), -away_km * angle.sin(), depth_km, 0.0)
  picks = picks_of(truth, stations).map(pick => delayed(pick, rng.between(-20, 20) * 1ms))

  // An S wave crosses one step in at most the tolerance.
  tolerance = rng.between(200, 1000) * 1ms
  spacing_km = tolerance.float_seconds() * (1.0 + rng.float() * 2.5)
  catalog = associate(network_of(stations), region, picks, Settings { tolerance, spacing_km })
  expect not catalog.events.is_empty()
  expect catalog.events.all(event => event.status != :located)
}

// A plain `stet test` may draw only a few seeds, so these fixed ones are tried on every run.
test "stations in a line never locate a quake that's far to one side" {
  set_time_limit(120s)
  try_line_of_stations(each(0..20))
}

test "nor does a drawn line of stations" (seed: Int) {
  set_time_limit(120s)
  try_line_of_stations(seed)
}

test "one pick isn't enough to settle it, unless the margin is narrowed" {
  picks = picks_of(northern(), line()) + picks_of(northern(), off_line())[..1]
  expect only_event(picks).status is :ambiguous(_)
  expect only_event(picks, Settings { margin: 0.2 }).status == :located
}

test "picks that support each side equally don't settle it" {
  picks = picks_of(northern(), line() + off_line()[..1]) + picks_of(southern(), off_line()[1..])
  expect only_event(picks).status is :ambiguous(_)
}

test "places that are close together aren't rivals" {
  picks = picks_of(northern(), line())
  expect only_event(picks, Settings { separation_km: 80.0 }).status == :located
}

test "stations at one site can't locate anything, however many there are" {
  huddle = ["A", "B", "C", "D", "E"].map(name => station(name, 5.0, 5.0))
  catalog = associate(network_of(huddle), square(50.0), picks_of(northern(), huddle))
  expect catalog.events is [event] and event.status is :ambiguous(_)
}

test "a margin beyond the whole score makes any faraway source that shares the picks a rival" {
  expect Settings { margin: each(8.0, F64.infinity()) }.lowest_rival_score(7s) == 0s
  expect Settings { tolerance: 300ms, margin: 1.5 }.lowest_rival_score(2s) == 1550ms
}

// The tests below try the edges of each condition on a rival. Their grid has just two places, at
// the top and the bottom of a shaft that's 20 km deep, and all of their stations are at its top.
data Seconds { from_top: F64, from_bottom: F64 }

const level_p = Seconds { from_top: 5.0, from_bottom: 5.0 }
const steep_s = Seconds { from_top: 10.0, from_bottom: 15.0 }

fn shaft_table(seconds: Seconds) -> TravelTable {
  TravelTable([0.0, 1.0].flat_map(distance_km => [
    Entry { distance_km, depth_km: 0.0, seconds: seconds.from_top },
    Entry { distance_km, depth_km: 20.0, seconds: seconds.from_bottom },
  ]))
}

// Returns a pick from each of the first few stations.
fn picked(count: Size, wave: Wave, seconds: F64) -> List<Pick> {
  List.filled_by(count, number => Pick { time: at(seconds), station: "S{number}", wave })
}

fn in_shaft(
  picks: [Pick],
  settings: Settings = Settings {},
  p_times: Seconds = level_p,
  s_times: Seconds = steep_s,
) -> List<Event> {
  stations = List.filled_by(8, number => station("S{number}", 0.0, 0.0))
  network = Network(stations, shaft_table(p_times), shaft_table(s_times))
  region = Region { ..square(0.0), max_depth_km: 20.0 }
  associate(network, region, picks, Settings { ..settings, spacing_km: 20.0 }).events
}

fn Event.rival_source(self) -> Source? {
  :ambiguous(rival) = @status else return none
  rival.source
}

fn top(seconds: F64) -> Source { quake(0.0, 0.0, 0.0, seconds) }
fn bottom(seconds: F64) -> Source { quake(0.0, 0.0, 20.0, seconds) }

test "a place at exactly the separation is a rival" {
  picks = picked(5, :p, 5.0)
  expect in_shaft(picks, Settings { separation_km: 20.0 })[0].rival_source() == bottom(0.0)
  expect in_shaft(picks, Settings { separation_km: 20.000001 })[0].status == :located
}

test "a place that's behind by exactly the margin is a rival" {
  picks = picked(5, :p, 5.0) + picked(2, :s, 10.0)
  expect in_shaft(picks, Settings { margin: 2.0 })[0].rival_source() == bottom(0.0)
  expect in_shaft(picks, Settings { margin: 1.999999 })[0].status == :located
}

test "a rival has more than half of the event's picks" {
  settings = Settings { margin: 100.0 }
  four_of_seven = picked(4, :p, 5.0) + picked(3, :s, 10.0)
  four_of_eight = picked(4, :p, 5.0) + picked(4, :s, 10.0)
  expect in_shaft(four_of_seven, settings)[0].rival_source() == bottom(0.0)
  expect in_shaft(four_of_eight, settings)[0].status == :located
}

test "a pick at the edge of a rival's tolerance is shared, even if the rival has a closer one" {
  // From the bottom, S0's pick at 10 s is a whole second early. It's the fifth of the event's
  // eight.
  s_picks = picked(1, :s, 10.0) + picked(1, :s, 11.0) + picked(4, :s, 9.9)[1..]
  picks = picked(4, :p, 5.0) + s_picks
  settings = Settings { margin: 100.0 }
  on_edge = in_shaft(picks, settings, s_times: Seconds { from_top: 10.0, from_bottom: 11.0 })
  expect on_edge[0].source == top(0.0)
  expect on_edge[0].rival_source() == bottom(0.0)
}

test "a rival may have too few picks to be an event itself" {
  picks = picked(4, :p, 5.0) + picked(1, :s, 10.0)
  expect in_shaft(picks, Settings { min_picks: 5 })[0].status is :ambiguous(rival)
    and rival.arrivals.size == 4
}

test "a rival may start a whole travel time after the event, or before it" {
  p_times = Seconds { from_top: 0.0, from_bottom: 60.0 }
  picks = picked(5, :p, 60.0)
  [from_bottom] = in_shaft(picks + picked(1, :s, 15.0), p_times: p_times) else panic("one event")
  expect (from_bottom.source, from_bottom.rival_source()) == (bottom(0.0), top(60.0))

  [from_top] = in_shaft(picks + picked(1, :s, 70.0), p_times: p_times) else panic("one event")
  expect (from_top.source, from_top.rival_source()) == (top(60.0), bottom(0.0))
}

test "a rival may use a weaker event's picks, but not a stronger one's" {
  // Two S picks put this event at the top. Two at 15 s would put it at the bottom just as well.
  own = picked(5, :p, 5.0) + picked(2, :s, 10.0)
  others = picked(2, :s, 15.0)
  expect in_shaft(own)[0].status == :located

  weaker = in_shaft(own + others + picked(4, :p, 10.0))
  expect weaker.map(event => event.source) == [top(0.0), top(5.0)]
  expect weaker[0].rival_source() == bottom(0.0)

  stronger = in_shaft(own + others + picked(8, :p, 10.0))
  expect stronger.map(event => event.source) == [top(0.0), top(5.0)]
  expect stronger[0].status == :located
}
