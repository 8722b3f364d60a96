// Why the goal of the search for a rival leaves none out.
part of verdict

proof fn rival_meets_goal(
  other: Rival,
  source: Source,
  arrivals: [Arrival],
  searcher: Searcher,
  pool: Pool,
  settings: Settings,
) {
  require search.geometry_holds(searcher.network, searcher.grid),
    searcher.tolerance == settings.tolerance
  require search.is_open(Candidate { source, arrivals }, searcher, pool, 1)
  require search.is_open(other, searcher, pool, 1),
    is_rival(other, source, arrivals, searcher.network, settings)

  claim if rival_goal(searcher, source, arrivals, settings) returns goal
      and searcher.free_near(pool, goal.from, goal.to) returns picks {
    searcher.accepts(other, picks, goal)
  }

  unfold is_rival(other, source, arrivals, searcher.network, settings)
  rival_is_within_reach(other, source, arrivals, searcher)
  if rival_goal(searcher, source, arrivals, settings) returns goal
      and goal.rival_to is some(incumbent)
      and searcher.free_near(pool, goal.from, goal.to) returns picks {
    prove every pick: Pick {
      if pool.is_free(pick)
          and fit.is_close(searcher.network, other.source, pick, searcher.tolerance) {
        picks.has(pick)
      }
    }

    shares_are_counted(other.source, arrivals, incumbent, searcher)
    prove searcher.shared_picks(incumbent, other.source).size * 2 > arrivals.size
    prove searcher.shared_picks(incumbent, other.source).all(pick => picks.has(pick))
  }
}

// Two sources that share a pick start within the longest travel time and two tolerances.
proof fn rival_is_within_reach(
  other: Rival,
  source: Source,
  arrivals: [Arrival],
  searcher: Searcher,
) {
  require search.geometry_holds(searcher.network, searcher.grid)
  require searcher.grid.has(searcher.grid.whole(), source.place),
    searcher.grid.has(searcher.grid.whole(), other.source.place)
  require fit.explains(searcher.network, source, arrivals, searcher.tolerance)
  require arrivals.count(
    own => fit.is_close(searcher.network, other.source, own.pick, searcher.tolerance)
  ) > 0

  claim (other.source.time - source.time).abs() <= searcher.longest_travel + searcher.tolerance * 2

  if arrivals.first_where(
    own => fit.is_close(searcher.network, other.source, own.pick, searcher.tolerance)
  ) is some(own) {
    search.start_is_near(searcher, source, own)
  }
}

// The search counts shared picks in a set, and a rival's definition counts them in a list.
proof fn shares_are_counted(
  other: Source,
  arrivals: [Arrival],
  incumbent: Incumbent,
  searcher: Searcher,
) {
  require fit.has_one_per_station_and_wave(arrivals)
  require every pick: Pick {
    incumbent.picks.has(pick) == arrivals.any(own => own.pick == pick)
  }

  spec close =
    arrivals.filter(own => fit.is_close(searcher.network, other, own.pick, searcher.tolerance))

  claim searcher.shared_picks(incumbent, other).size >= close.size
  claim every pick in searcher.shared_picks(incumbent, other) {
    arrivals.any(own => own.pick == pick)
      and fit.is_close(searcher.network, other, pick, searcher.tolerance)
  }

  pigeonhole(close, own => own.pick, searcher.shared_picks(incumbent, other))
}
