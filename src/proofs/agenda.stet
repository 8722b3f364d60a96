// Why the windows lose no source.
part of agenda

spec fn is_wanted(candidate: Candidate, searcher: Searcher, pool: Pool, min_picks: Int) -> Bool {
  search.geometry_holds(searcher.network, searcher.grid)
    and search.is_open(candidate, searcher, pool, min_picks)
}

spec fn is_in_window(time: Moment, start: Moment, width: Duration) -> Bool {
  start <= time < start + width
}

spec fn Window.allows(self, candidate: Candidate, width: Duration, tolerance: Duration) -> Bool {
  is_in_window(candidate.source.time, @start, width)
    and candidate.score(tolerance) <= @ceiling.micros()
}

// The window's best source was open when it was found, and its score is the ceiling.
spec fn Window.is_sound(self, searcher: Searcher, picks: [Pick], min_picks: Int) -> Bool {
  best = @best else return true
  search.is_tried(best, searcher.network, searcher.grid, searcher.tolerance)
    and searcher.grid.region.contains(best.source.place)
    and best.arrivals.size >= min_picks
    and best.arrivals.all(arrival => picks.has(arrival.pick))
    and best.score(searcher.tolerance) == @ceiling.micros()
}

// Each time from `from` to just before `end` is in a window.
spec fn is_covered(windows: [Window], width: Duration, from: Moment, end: Moment) -> Bool {
  every time: Moment {
    if from <= time < end {
      windows.any(window => is_in_window(time, window.start, width))
    }
  }
}

// No window has been searched yet, and each one's ceiling is true.
spec fn are_fresh(
  windows: Heap<Window>,
  width: Duration,
  searcher: Searcher,
  pool: Pool,
  min_picks: Int,
) -> Bool {
  is_heap(windows.items(), comes_first) and every window in windows.items() {
    window.best is none and every candidate: Candidate {
      if is_wanted(candidate, searcher, pool, min_picks)
          and is_in_window(candidate.source.time, window.start, width) {
        candidate.score(searcher.tolerance) <= window.ceiling.micros()
      }
    }
  }
}

proof fn picks_bound_score(candidate: Candidate, picks: [Pick], tolerance: Duration) {
  require fit.has_one_per_station_and_wave(candidate.arrivals), tolerance > 0s
  require every arrival in candidate.arrivals {
    picks.has(arrival.pick) and -tolerance <= arrival.residual <= tolerance
  }

  claim candidate.arrivals.size <= picks.size
  claim 0 <= candidate.score(tolerance) <= tolerance.micros() * picks.size

  pigeonhole(candidate.arrivals, arrival => arrival.pick, picks)
}

proof fn first_is_highest(agenda: Agenda, first: Window, searcher: Searcher, pool: Pool) {
  require agenda.is_valid(searcher, pool)
  require agenda.windows.items().any(window => identical(window, first))
  require is_minimum(first, agenda.windows.items(), comes_first)

  claim first.is_sound(searcher, pool.picks, agenda.min_picks)
  claim every candidate: Candidate {
    if is_wanted(candidate, searcher, pool, agenda.min_picks) {
      candidate.score(searcher.tolerance) <= first.ceiling.micros()
    }
  }

  unfold agenda.is_valid(searcher, pool)
}

// A window can be replaced by one that allows the same sources, or dropped if it allows none.
proof fn stays_valid_with(
  before: Agenda,
  after: Agenda,
  rest: [Window],
  removed: Window,
  added: Window?,
  searcher: Searcher,
  pool: Pool,
) {
  require before.is_valid(searcher, pool),
    after.width == before.width,
    after.min_picks == before.min_picks
  require is_permutation(rest + [removed], before.windows.items())
  require is_permutation(
    after.windows.items(),
    if added is some(window) { rest + [window] } else { rest },
  )
  require if added is some(window) { window.is_sound(searcher, pool.picks, before.min_picks) }
  require every candidate: Candidate {
    if is_wanted(candidate, searcher, pool, before.min_picks)
        and removed.allows(candidate, before.width, searcher.tolerance) {
      added is some(window) and window.allows(candidate, before.width, searcher.tolerance)
    }
  }

  claim after.is_valid(searcher, pool)

  unfold before.is_valid(searcher, pool)
  unfold after.is_valid(searcher, pool)
  permutation_has_same_items(rest + [removed], before.windows.items())
  permutation_has_same_items(
    after.windows.items(),
    if added is some(window) { rest + [window] } else { rest },
  )
}
