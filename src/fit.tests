import ./synthetic { at, delayed, network_of, picks_of, quake, ring, station }

// The P wave of this quake takes exactly 5 s to reach the station above it.
fn residuals(delays: [Duration]) -> List<Duration> {
  on_time = Pick { time: at(5.0), station: "A", wave: :p }
  picks = delays.map(delay => delayed(on_time, delay))
  arrivals = explain(network_of([station("A", 0.0, 0.0)]), quake(0.0, 0.0, 30.0, 0.0), picks, 1s)
  arrivals.map(arrival => arrival.residual)
}

test "a quake explains all of its own picks" {
  source = quake(10.0, -5.0, 10.0, 0.0)
  picks = picks_of(source, ring())
  expect explain(network_of(ring()), source, picks, 20ms).map(arrival => arrival.pick) == picks
}

test "a late pick has a positive error, and the tolerance includes its ends" {
  expect residuals([1s]) == [1s]
  expect residuals([-1s]) == [-1s]
  expect residuals([1s + 1us, -1s - 1us]).is_empty()
}

test "only the closest pick of a station's wave is taken" {
  expect residuals([-700ms, 200ms, 500ms]) == [200ms]
  expect residuals([-200ms, 200ms]) == [-200ms]
}

test "a pick scores less the further off it is" {
  pick = Pick { time: at(0.0), station: "A", wave: :p }
  arrivals = [0s, -250ms, 1s].map(residual => Arrival { pick, residual })
  expect score(arrivals, 1s) == 1.75s
}

test "a closer pick doesn't take the position of the one that it displaces" {
  picks = [(4.5, "A"), (4.9, "B"), (5.0, "A")].map(((seconds, name)) => {
    Pick { time: at(seconds), station: name, wave: :p }
  })

  network = network_of([station("A", 0.0, 0.0), station("B", 0.0, 0.0)])
  arrivals = explain(network, quake(0.0, 0.0, 30.0, 0.0), picks, 1s)
  expect arrivals.map(arrival => arrival.pick) == picks[1..]
}
