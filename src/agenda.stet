// Hands out sources best first, over a record of any length.
//
// Start times are cut into windows, and each window has a ceiling that none of its sources can
// score above. Taking picks never raises a score, so a ceiling stays true. Only the window with the
// highest ceiling is searched, and only for scores near that ceiling, because a demanding search is
// quick. By the time that a window is searched for weak sources, the strong quakes' picks are out
// of its way.
//
// The windows only affect speed: the order is the same as if every search covered the whole record.
import ./fit { Candidate, Pick }
import ./pool { Pool }
import ./search { Goal, Searcher }

// `best` is the window's best source, if that has been found. The ceiling is then its score.
type Window { start: Moment, ceiling: Duration, best: Candidate? = none }

// The source is inside the region, and explains enough of the pool's picks.
pub spec fn qualifies(
  candidate: Candidate,
  searcher: Searcher,
  picks: [Pick],
  min_picks: Int,
) -> Bool {
  searcher.grid.region.contains(candidate.source.place)
    and fit.explains(searcher.network, candidate.source, candidate.arrivals, searcher.tolerance)
    and candidate.arrivals.size >= min_picks
    and candidate.arrivals.all(arrival => picks.has(arrival.pick))
}

// As in the search, a tie goes to the earlier start time.
fn comes_first(a: Window, b: Window) -> Bool { (-a.ceiling, a.start) < (-b.ceiling, b.start) }

pub type Agenda { windows: Heap<Window>, width: Duration, pub readonly min_picks: Int }

pub spec fn Agenda.is_sound(self, searcher: Searcher, picks: [Pick]) -> Bool {
  every window in @windows.items() {
    if window.best is some(best) { qualifies(best, searcher, picks, @min_picks) }
  }
}

// Only the times just before a pick get windows, so a quiet stretch costs nothing.
pub fn Agenda.new(searcher: Searcher, pool: Pool, min_picks: Int) -> Agenda {
  claim result.min_picks == min_picks and result.is_sound(searcher, pool.picks)

  width = searcher.longest_travel / 2 + searcher.tolerance
  var windows = Heap<Window>(), covered_to: Moment? = none
  for pick in pool.picks {
    var start = (pick.time - searcher.longest_travel).round_down(width)
    start = max(start, covered_to else start)
    while start <= pick.time {
      ceiling = searcher.tolerance * searcher.free_near(pool, start, start + width).size
      windows.push(Window { start, ceiling }, comes_first)
      start += width
    }

    covered_to = start
  }

  Agenda { windows, width, min_picks }
}

// Returns the best source for the picks that are still free, or none if no source explains enough.
pub fn Agenda.next(edit self, searcher: Searcher, pool: Pool) -> Candidate? {
  proved require @is_sound(searcher, pool.picks)

  claim @min_picks == old @min_picks and @is_sound(searcher, pool.picks)
  claim if result is some(best) {
    qualifies(best, searcher, pool.picks, @min_picks)
      and best.arrivals.all(arrival => not pool.taken.has(arrival.pick))
  }

  while @windows.pop(comes_first) is some(window) {
    invariant @min_picks == old @min_picks and @is_sound(searcher, pool.picks)

    if window.best is some(best)
        and not best.arrivals.any(arrival => pool.taken.has(arrival.pick)) {
      @windows.push(Window { start: window.start, ceiling: window.ceiling }, comes_first)
      return best
    }

    if @searched(window, searcher, pool) is some(lower) { @windows.push(lower, comes_first) }
  }

  none
}

// Returns the window with its best source or with a lower ceiling, or none if it has no sources
// left.
fn Agenda.searched(self, window: Window, searcher: Searcher, pool: Pool) -> Window? {
  claim if result is some(lower) and lower.best is some(best) {
    qualifies(best, searcher, pool.picks, @min_picks)
  }

  // Among low scores, it's the number of picks that rules cells out, so one search covers them all.
  is_last = window.ceiling <= searcher.tolerance * @min_picks
  goal = Goal {
    from: window.start,
    to: window.start + @width - 1us,
    min_picks: @min_picks,
    min_score: if is_last { 0s } else { window.ceiling - window.ceiling / 4 },
  }

  picks = searcher.free_near(pool, goal.from, goal.to)
  if picks.size < @min_picks { return none }
  found = searcher.best_fit(picks, goal) else {
    return if is_last {
      none
    } else {
      Window { start: window.start, ceiling: goal.min_score - 1us }
    }
  }

  arrivals = fit.explain(searcher.network, found.source, picks, searcher.tolerance)
  if arrivals.size < @min_picks or fit.score(arrivals, searcher.tolerance) != found.score {
    panic("the search scores a source by the picks that it explains")
  }

  Window {
    start: window.start,
    ceiling: found.score,
    best: Candidate { source: found.source, arrivals },
  }
}
