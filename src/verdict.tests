import ./associator { Event, associate }
import ./fit { Pick }
import ./network { Station }
import ./synthetic { network_of, picks_of, place, quake, ring, square, station }

// Stations along the equator can't tell north from south.
fn line() -> List<Station> {
  [-45.0, -20.0, 0.0, 15.0, 40.0].map(east_km => station("L{east_km}", 0.0, east_km))
}

fn off_line() -> List<Station> { [station("N", 35.0, -20.0), station("S", -35.0, -20.0)] }
fn northern() -> Source { quake(25.0, 5.0, 10.0, 0.0) }
fn southern() -> Source { quake(-25.0, 5.0, 10.0, 0.0) }

fn only_event(picks: [Pick], settings: Settings = Settings {}) -> Event {
  catalog = associate(network_of(ring() + line() + off_line()), square(50.0), picks, settings)
  [event] = catalog.events else panic("expected one event, but got {catalog.events.size}")
  event
}

test "an event is deferred until enough stations have picked it" {
  picks = picks_of(quake(12.0, 8.0, 10.0, 0.0), ring())
  expect only_event(picks[..6]).status == :too_few_stations(3, 4)
  expect only_event(picks[..6]).arrivals.size == 6
  expect only_event(picks[..8]).status == :located
  expect only_event(picks[..8], Settings { min_stations: 5 }).status == :too_few_stations(4, 5)
}

test "an event with a mirror image is deferred until a station off the line settles it" {
  picks = picks_of(northern(), line())
  event = only_event(picks)
  expect event.status is :ambiguous(rival)
    and rival.source.place.km_to(event.source.place) >= 20.0
    and rival.arrivals.size == 10

  settled = only_event(picks + picks_of(northern(), off_line()[..1]))
  expect settled.status == :located
  expect settled.source.place.km_to(northern().place) < 2.0
}

test "one pick isn't enough to settle it, unless the margin is narrowed" {
  picks = picks_of(northern(), line()) + picks_of(northern(), off_line())[..1]
  expect only_event(picks).status is :ambiguous(_)
  expect only_event(picks, Settings { margin: 0.2 }).status == :located
}

test "picks that support each side equally don't settle it" {
  picks = picks_of(northern(), line() + off_line()[..1]) + picks_of(southern(), off_line()[1..])
  expect only_event(picks).status is :ambiguous(_)
}

test "places that are close together aren't rivals" {
  picks = picks_of(northern(), line())
  expect only_event(picks, Settings { separation_km: 80.0 }).status == :located
}

test "stations at one site can't locate anything, however many there are" {
  huddle = ["A", "B", "C", "D", "E"].map(name => station(name, 5.0, 5.0))
  catalog = associate(network_of(huddle), square(50.0), picks_of(northern(), huddle))
  expect catalog.events is [event] and event.status is :ambiguous(_)
}

test "a margin beyond the whole score makes any faraway source that shares the picks a rival" {
  expect Settings { margin: each(8.0, F64.infinity()) }.lowest_rival_score(7s) == 0s
  expect Settings { tolerance: 300ms, margin: 1.5 }.lowest_rival_score(2s) == 1550ms
}
