// Why the search for a rival leaves none out.
part of verdict

// A claim can't rely on `Grid.new` returning, so it reads a call that doesn't as none.
fn known_grid(region: Region, settings: Settings, refinements: Int) -> Grid? {
  Grid(region, settings.spacing_km, refinements)
}

spec fn is_searcher(
  searcher: Searcher,
  refinements: Int,
  network: Network,
  region: Region,
  settings: Settings,
) -> Bool {
  identical(searcher.network, network)
    and known_grid(region, settings, refinements) is some(grid)
    and identical(searcher.grid, grid)
    and identical(searcher.grid.region, region)
    and searcher.tolerance == settings.tolerance
}

spec fn finds_no_rival(
  searcher: Searcher,
  pool: Pool,
  source: Source,
  arrivals: [Arrival],
  settings: Settings,
) -> Bool {
  opaque
  every other: Rival {
    if search.geometry_holds(searcher.network, searcher.grid)
        and search.is_open(other, searcher, pool, 1) {
      not is_rival(other, source, arrivals, searcher.network, settings)
    }
  }
}

proof fn every_grid_is_searched(judge: Judge, pool: Pool, source: Source, arrivals: [Arrival]) {
  require arrivals.size <= Size.max_items()
  require every searcher in judge.searchers {
    finds_no_rival(searcher, pool, source, arrivals, judge.settings)
  }

  claim has_no_rival(source, arrivals, judge.network, judge.region, pool, judge.settings)

  unfold has_no_rival(source, arrivals, judge.network, judge.region, pool, judge.settings)
  prove every other: Rival {
    if is_tried_as_rival(other, judge.network, judge.region, judge.settings)
        and other.arrivals.all(arrival => pool.is_free(arrival.pick)) {
      not is_rival(other, source, arrivals, judge.network, judge.settings)
    }
  } by {
    unfold is_tried_as_rival(other, judge.network, judge.region, judge.settings)
    if judge.searchers.find_where(
      it => search.geometry_holds(it.network, it.grid)
        and search.is_tried(other, it.network, it.grid, it.tolerance)
    ) is some(at) {
      unfold finds_no_rival(judge.searchers[at], pool, source, arrivals, judge.settings)
    }
  }
}

proof fn rival_meets_goal(
  other: Rival,
  source: Source,
  arrivals: [Arrival],
  searcher: Searcher,
  pool: Pool,
  settings: Settings,
) {
  require search.geometry_holds(searcher.network, searcher.grid),
    searcher.tolerance == settings.tolerance
  require fit.has_one_per_station_and_wave(arrivals)
  require arrivals.all(arrival => pool.is_free(arrival.pick))
  require search.is_open(other, searcher, pool, 1),
    is_rival(other, source, arrivals, searcher.network, settings)

  claim if rival_goal(searcher, source, arrivals, settings) returns goal
      and searcher.free_near(pool, goal.from, goal.to) returns picks {
    searcher.accepts(other, picks, goal)
  }

  unfold is_rival(other, source, arrivals, searcher.network, settings)
  rival_is_within_reach(other.source, arrivals, searcher)
  if rival_goal(searcher, source, arrivals, settings) returns goal
      and goal.rival_to is some(incumbent)
      and searcher.free_near(pool, goal.from, goal.to) returns picks {
    prove every pick: Pick {
      if pool.is_free(pick)
          and fit.is_close(searcher.network, other.source, pick, searcher.tolerance) {
        picks.has(pick)
      }
    }

    shares_are_counted(other.source, arrivals, incumbent, searcher)
    prove searcher.shared_picks(incumbent, other.source).size * 2 > arrivals.size
    prove searcher.shared_picks(incumbent, other.source).all(pick => picks.has(pick))
  }
}

// A source starts within the longest travel time and the tolerance of a pick that it shares.
proof fn rival_is_within_reach(other: Source, arrivals: [Arrival], searcher: Searcher) {
  require search.geometry_holds(searcher.network, searcher.grid)
  require searcher.grid.has(searcher.grid.whole(), other.place)
  require arrivals.count(own => fit.is_close(searcher.network, other, own.pick, searcher.tolerance))
    > 0

  claim any own in arrivals {
    own.pick.time - searcher.longest_travel - searcher.tolerance
      <= other.time
      <= own.pick.time + searcher.tolerance
  }

  if arrivals.first_where(
    own => fit.is_close(searcher.network, other, own.pick, searcher.tolerance)
  ) is some(own)
      and fit.timing_error(searcher.network, other, own.pick, searcher.tolerance)
        is some(residual) {
    search.start_is_near(searcher, other, Arrival { pick: own.pick, residual })
  }
}

// The search counts shared picks in a set, and a rival's definition counts them in a list.
proof fn shares_are_counted(
  other: Source,
  arrivals: [Arrival],
  incumbent: Incumbent,
  searcher: Searcher,
) {
  require fit.has_one_per_station_and_wave(arrivals)
  require every pick: Pick {
    incumbent.picks.has(pick) == arrivals.any(own => own.pick == pick)
  }

  spec close =
    arrivals.filter(own => fit.is_close(searcher.network, other, own.pick, searcher.tolerance))

  claim searcher.shared_picks(incumbent, other).size >= close.size
  claim every pick in searcher.shared_picks(incumbent, other) {
    arrivals.any(own => own.pick == pick)
      and fit.is_close(searcher.network, other, pick, searcher.tolerance)
  }

  pigeonhole(close, own => own.pick, searcher.shared_picks(incumbent, other))
}
