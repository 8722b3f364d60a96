// Hands out sources best first, over a record of any length.
//
// Start times are cut into windows, and each window has a ceiling that none of its sources can
// score above. Taking picks never raises a score, so a ceiling stays true. Only the window with the
// highest ceiling is searched, and only for scores near that ceiling, because a demanding search is
// quick. By the time that a window is searched for weak sources, the strong quakes' picks are out
// of its way.
//
// The windows only affect speed: the order is the same as if every search covered the whole record.
part proofs/agenda

import ./fit { Candidate, Pick }
import ./pool { Pool }
import ./search { Goal, Searcher }

// `best` is the window's best source, if that has been found. The ceiling is then its score.
type Window { start: Moment, ceiling: Duration, best: Candidate? = none }

// As in the search, a tie goes to the earlier start time.
fn comes_first(a: Window, b: Window) -> Bool { (-a.ceiling, a.start) < (-b.ceiling, b.start) }

pub type Agenda { windows: Heap<Window>, width: Duration, pub readonly min_picks: Int }
  claim 0s < @width <= 48h and is_heap(@windows.items(), comes_first)

// Each source that's still open is in some window, and under that window's ceiling.
pub spec fn Agenda.is_valid(self, searcher: Searcher, pool: Pool) -> Bool {
  opaque
  @windows.items().all(window => window.is_sound(searcher, pool.picks, @min_picks))
    and every candidate: Candidate {
      if is_wanted(candidate, searcher, pool, @min_picks) {
        @windows.items().any(window => window.allows(candidate, @width, searcher.tolerance))
      }
    }
}

// Taking picks opens no source.
pub proof fn stays_valid(agenda: Agenda, searcher: Searcher, before: Pool, after: Pool) {
  require agenda.is_valid(searcher, before), identical(before.picks, after.picks)
  require every pick: Pick {
    if before.taken.has(pick) { after.taken.has(pick) }
  }

  claim agenda.is_valid(searcher, after)
}

// Only the times just before a pick get windows, so a quiet stretch costs nothing.
pub fn Agenda.new(searcher: Searcher, pool: Pool, min_picks: Int) -> Agenda {
  claim result.min_picks == min_picks and result.is_valid(searcher, pool)

  width = searcher.longest_travel / 2 + searcher.tolerance
  var windows = Heap<Window>(), covered_to: Moment? = none
  for done, pick in pool.picks {
    invariant are_fresh(windows, width, searcher, pool, min_picks)
    invariant every earlier in pool.picks[..done] {
      is_covered(windows.items(), width, earlier.time - searcher.longest_travel, earlier.time + 1us)
    }

    invariant if covered_to is some(end) {
      done > 0
        and is_covered(
          windows.items(),
          width,
          pool.picks[done - 1].time - searcher.longest_travel,
          end,
        )
    }

    var start = (pick.time - searcher.longest_travel).round_down(width)
    start = max(start, covered_to else start)
    while start <= pick.time {
      invariant are_fresh(windows, width, searcher, pool, min_picks)
      invariant every earlier in pool.picks[..done] {
        is_covered(
          windows.items(),
          width,
          earlier.time - searcher.longest_travel,
          earlier.time + 1us,
        )
      }

      invariant is_covered(windows.items(), width, pick.time - searcher.longest_travel, start)

      near = searcher.free_near(pool, start, start + width)
      ceiling = searcher.tolerance * near.size
      prove every candidate: Candidate {
        if is_wanted(candidate, searcher, pool, min_picks)
            and is_in_window(candidate.source.time, start, width) {
          candidate.score(searcher.tolerance) <= ceiling.micros()
        }
      } by {
        picks_bound_score(candidate, near, searcher.tolerance)
      }

      windows.push(Window { start, ceiling }, comes_first)
      start += width
    }

    covered_to = start
  }

  prove every candidate: Candidate {
    if is_wanted(candidate, searcher, pool, min_picks) {
      windows.items().any(window => is_in_window(candidate.source.time, window.start, width))
    }
  } by {
    if candidate.arrivals.first_where(arrival => arrival.residual == 0s) is some(on_time) {
      search.start_is_near(searcher, candidate.source, on_time)
    }
  }

  Agenda { windows, width, min_picks }
}

// Returns the best source for the picks that are still free, or none if no source explains enough.
pub fn Agenda.next(edit self, searcher: Searcher, pool: Pool) -> Candidate? {
  proved require @is_valid(searcher, pool)

  claim @min_picks == old @min_picks and @is_valid(searcher, pool)
  claim if result is some(best) {
    search.is_open(best, searcher, pool, @min_picks)
      and searcher.grid.region.contains(best.source.place)
  }

  claim every other: Candidate {
    if search.geometry_holds(searcher.network, searcher.grid)
        and search.is_open(other, searcher, pool, @min_picks) {
      result is some(best) and best.score(searcher.tolerance) >= other.score(searcher.tolerance)
    }
  }

  loop {
    invariant @min_picks == old @min_picks and @is_valid(searcher, pool)

    spec before = self
    window = @windows.pop(comes_first) else return none
    spec rest = @windows.items()
    proof first_is_highest(before, window, searcher, pool)
    if window.best is some(best)
        and not best.arrivals.any(arrival => pool.taken.has(arrival.pick)) {
      @windows.push(Window { start: window.start, ceiling: window.ceiling }, comes_first)
      proof stays_valid_with(
        before,
        self,
        rest,
        window,
        Window { start: window.start, ceiling: window.ceiling },
        searcher,
        pool,
      )
      return best
    }

    replacement = @searched(window, searcher, pool)
    if replacement is some(lower) { @windows.push(lower, comes_first) }
    proof stays_valid_with(before, self, rest, window, replacement, searcher, pool)
  }
}

// Returns the window with its best source or with a lower ceiling, or none if it has no sources
// left.
fn Agenda.searched(self, window: Window, searcher: Searcher, pool: Pool) -> Window? {
  claim if result is some(lower) { lower.is_sound(searcher, pool.picks, @min_picks) }
  claim every candidate: Candidate {
    if is_wanted(candidate, searcher, pool, @min_picks)
        and is_in_window(candidate.source.time, window.start, @width) {
      result is some(lower) and lower.allows(candidate, @width, searcher.tolerance)
    }
  }

  // Among low scores, it's the number of picks that rules cells out, so one search covers them all.
  is_last = window.ceiling <= searcher.tolerance * @min_picks
  goal = Goal {
    from: window.start,
    to: window.start + @width - 1us,
    min_picks: @min_picks,
    min_score: if is_last { 0s } else { window.ceiling - window.ceiling / 4 },
  }

  picks = searcher.free_near(pool, goal.from, goal.to)
  prove every candidate: Candidate {
    if is_wanted(candidate, searcher, pool, @min_picks)
        and is_in_window(candidate.source.time, window.start, @width) {
      picks.size >= @min_picks
        and candidate.score(searcher.tolerance) >= 0
        and (candidate.score(searcher.tolerance) < goal.min_score.micros()
          or searcher.accepts(candidate, picks, goal))
    }
  } by {
    picks_bound_score(candidate, picks, searcher.tolerance)
  }

  if picks.size < @min_picks { return none }
  found = searcher.best_fit(picks, goal) else {
    return if is_last {
      none
    } else {
      Window { start: window.start, ceiling: goal.min_score - 1us }
    }
  }

  arrivals = fit.explain(searcher.network, found.source, picks, searcher.tolerance)
  if arrivals.size < @min_picks
      or not arrivals.any(arrival => arrival.residual == 0s)
      or fit.score(arrivals, searcher.tolerance) != found.score {
    panic("the search scores a source by the picks that it explains")
  }

  Window {
    start: window.start,
    ceiling: found.score,
    best: Candidate { source: found.source, arrivals },
  }
}
