import ./fit { Source }
import ./grid { Grid, Region }
import ./network { Network }
import ./pool
import ./synthetic { at, place, square, station }
import ./travel { Entry, TravelTable }

// The region is one place. Its waves reach station A at once, and B and C after 10 s. With a
// tolerance of 1 s, that makes the windows 6 s wide, and one of them starts at `at(0.0)`.
fn first_source(picks: [Pick]) -> Source? {
  times = TravelTable([(0.0, 0.0), (40.0, 10.0), (60.0, 10.0)].map(((distance_km, seconds)) => {
    Entry { distance_km, depth_km: 0.0, seconds }
  }))

  stations = [station("A", 0.0, 0.0), station("B", 0.0, 50.0), station("C", 0.0, -50.0)]
  network = Network(stations, times, times)
  searcher = Searcher(network, Grid(Region { ..square(0.0), max_depth_km: 0.0 }, 1.0), 1s)
  supply = Pool(pool.in_order(picks))
  var agenda = Agenda(searcher, supply, picks.size)
  expect agenda.width == 6s and at(0.0).round_down(6s) == at(0.0)
  agenda.next(searcher, supply)?.source
}

fn start_near_an_edge() -> Moment { at(0.0) + each(-1us, 0s, 1us, 3s) }

test "a source is found at either end of a window, from picks that all take the longest time" {
  time = start_near_an_edge()
  picks = ["B", "C"].map(name => Pick { time: time + 10s, station: name, wave: :p })
  expect first_source(picks) == Source { place: place(0.0, 0.0, 0.0), time }
}

test "a window sees the earliest and the latest picks that its sources could explain" {
  time = start_near_an_edge()
  picks = [
    Pick { time: time - 1s, station: "A", wave: :p },
    Pick { time, station: "A", wave: :s },
    Pick { time: time + 11s, station: "B", wave: :p },
  ]

  expect first_source(picks) == Source { place: place(0.0, 0.0, 0.0), time }
}
