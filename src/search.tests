import ./model
import ./synthetic { at, delayed, network_of, picks_of, quake, ring, scene, square }

fn locate(picks: [Pick], min_picks: Int = 4) -> Fit? {
  network = network_of(ring())
  goal = Goal { from: at(-60.0), to: at(60.0), min_picks, min_score: 0s }
  Searcher(network, Grid(square(50.0), 1.0), 1s).best_fit(picks, goal)
}

test "a quake is found where and when it started" {
  truth = quake(each(12.0, -47.0), each(-8.0, 30.0), each(5.0, 25.0), 3.0)
  found = locate(picks_of(truth, ring())) else panic("it has 14 picks")
  expect found.source.place.km_to(truth.place) < 1.0
  expect (found.source.time - truth.time).abs() < 50ms
}

test "a bad pick doesn't drag the source away" {
  truth = quake(12.0, -8.0, 10.0, 3.0)
  var picks = picks_of(truth, ring())
  picks[0] = delayed(picks[0], each(900ms, 1.5s))
  expect locate(picks) is some(found) and found.source.place.km_to(truth.place) < 1.0
}

test "nothing is found in too few picks" {
  expect locate([]) is none
  expect locate(picks_of(quake(12.0, -8.0, 10.0, 3.0), ring()), min_picks: 15) is none
}

// Searches some 300 million nodes, which is far too slow unless the bounds rule most of them out.
fn finds_on_fine_grid(truth: Source, tolerance: Tolerance) -> Bool {
  network = network_of(ring())
  goal = Goal { from: at(-60.0), to: at(60.0), min_picks: 5, min_score: 0s }
  searcher = Searcher(network, Grid(square(50.0), 0.1), tolerance)
  searcher.best_fit(picks_of(truth, ring()), goal) is some(found)
    and found.source.place.km_to(truth.place) < 1.0
}

test "a wide tolerance doesn't make the search try every node" {
  set_time_limit(120s)
  expect finds_on_fine_grid(quake(12.0, -8.0, 10.0, 3.0), 10m)
}

test "a clean quake is found promptly at any tolerance" {
  set_time_limit(120s)
  tolerance = min(1ms * Int(10).pow(each(0..=8)), 24h)
  is_found = finds_on_fine_grid(quake(each(-3.0, 15.875), 15.875, 10.0, 3.0), tolerance)

  // If the tolerance is less than the grid's and the table's own errors, it only has to finish.
  expect is_found or tolerance < 50ms
}

type MinPicks = Int where 1 <= it <= 8

test "the search finds what trying everything finds" (seed: Int, min_picks: MinPicks, from: i8) {
  set_time_limit(120s)
  given = scene(seed)
  grid = Grid(given.region, 10.0)
  goal = Goal { from: at(F64(from) / 8.0 - 10.0), to: at(10.0), min_picks, min_score: 2s }
  picks = Set.of(given.picks).keys()
  trials = model.trials(given.network, grid, picks, 1s)
  expected = trials.first_where(trial => {
    goal.from <= trial.source.time <= goal.to
      and trial.arrivals.size >= min_picks
      and trial.score >= goal.min_score
  })

  found = Searcher(given.network, grid, 1s).best_fit(picks, goal)
  expect found?.source == expected?.source
  expect found?.score == expected?.score
}
