// Why taking the best source each time leaves nothing better behind.
part of associator

proof fn judged_is_sound(
  event: Event,
  judge: Judge,
  network: Network,
  region: Region,
  supply: Pool,
  settings: Settings,
) {
  require judge.is_for(network, region, settings), region.contains(event.source.place)
  require fit.explains(network, event.source, event.arrivals, settings.tolerance)
  require event.arrivals.size >= settings.min_picks
  require verdict.reports_stations(event.status, event.arrivals, judge.settings.min_stations)
  require if event.status is :ambiguous(rival) {
    verdict.is_reported_right(
      rival, event.source, event.arrivals, judge.network, judge.region, supply, judge.settings,
    )
  }

  claim is_sound(event, network, region, supply.picks, settings)

  unfold is_sound(event, network, region, supply.picks, settings)
}

spec fn outscores_open(event: Event, searcher: Searcher, supply: Pool, settings: Settings) -> Bool {
  every other: Candidate {
    if search.is_open(other, searcher, supply, settings.min_picks) {
      other.score(settings.tolerance) <= event.score(settings.tolerance)
    }
  }
}

spec fn are_best_so_far(
  events: [Event],
  searcher: Searcher,
  supply: Pool,
  settings: Settings,
) -> Bool {
  opaque
  (every pick: Pick {
    supply.taken.has(pick) == events.any(event => event.has(pick))
  })
    and every event in events {
      outscores_open(event, searcher, supply, settings)
        and is_best(event, events, searcher.network, searcher.grid, supply.picks, settings)
    }
}

proof fn stay_best(
  events: [Event],
  event: Event,
  all: [Event],
  searcher: Searcher,
  judge: Judge,
  before: Pool,
  after: Pool,
  settings: Settings,
) {
  require identical(all, events + [event])
  require are_best_so_far(events, searcher, before, settings),
    searcher.tolerance == settings.tolerance
  require search.is_open(
    Candidate { source: event.source, arrivals: event.arrivals },
    searcher,
    before,
    settings.min_picks,
  )
  require outscores_open(event, searcher, before, settings)
  require judge.is_for(searcher.network, searcher.grid.region, settings)
  require if event.status is :located {
    verdict.has_no_rival(
      event.source, event.arrivals, judge.network, judge.region, before, judge.settings,
    )
  }

  require identical(after.picks, before.picks)
  require every pick: Pick {
    after.taken.has(pick) == (before.taken.has(pick) or event.has(pick))
  }

  claim are_best_so_far(all, searcher, after, settings)

  tolerance = settings.tolerance
  unfold are_best_so_far(events, searcher, before, settings)
  unfold are_best_so_far(all, searcher, after, settings)

  // No earlier event is weaker, so the picks that are left for this one are just the free ones.
  prove every earlier in events { earlier.score(tolerance) >= event.score(tolerance) }
  prove every pick: Pick {
    if is_left_for(event, pick, all, tolerance) { not before.taken.has(pick) }
  }

  unfold verdict.has_no_rival(
    event.source, event.arrivals, judge.network, judge.region, before, judge.settings,
  )
  prove every other: Candidate {
    if other.arrivals.all(
      arrival => after.picks.has(arrival.pick) and is_left_for(event, arrival.pick, all, tolerance)
    ) {
      other.arrivals.all(arrival => before.is_free(arrival.pick))
    }
  }

  unfold is_best(event, all, searcher.network, searcher.grid, after.picks, settings)
  prove is_best(event, all, searcher.network, searcher.grid, after.picks, settings)
  prove every earlier in events {
    is_best(earlier, all, searcher.network, searcher.grid, after.picks, settings)
  } by {
    stays_best_among(earlier, events, all, searcher, after.picks, settings)
  }

  prove every each in all {
    is_best(each, all, searcher.network, searcher.grid, after.picks, settings)
  }

  prove every each in all { outscores_open(each, searcher, after, settings) }
}

proof fn stays_best_among(
  event: Event,
  events: [Event],
  more: [Event],
  searcher: Searcher,
  picks: [Pick],
  settings: Settings,
) {
  require is_best(event, events, searcher.network, searcher.grid, picks, settings)
  require every known in events { more.any(listed => identical(listed, known)) }

  claim is_best(event, more, searcher.network, searcher.grid, picks, settings)
}

proof fn nothing_is_missed(
  catalog: Catalog,
  found: [Event],
  network: Network,
  grid: Grid,
  picks: [Pick],
  searcher: Searcher,
  supply: Pool,
  settings: Settings,
) {
  require are_best_so_far(found, searcher, supply, settings),
    searcher.tolerance == settings.tolerance
  require identical(searcher.network, network), identical(searcher.grid, grid)
  require identical(supply.picks, picks)
  require is_permutation(catalog.events, found)
  require every pick in catalog.unassigned { supply.is_free(pick) }
  require every other: Candidate {
    not search.is_open(other, searcher, supply, settings.min_picks)
  }

  claim misses_nothing(catalog, network, grid, picks, settings)

  unfold are_best_so_far(found, searcher, supply, settings)
  unfold misses_nothing(catalog, network, grid, picks, settings)
  permutation_has_same_items(catalog.events, found)
  prove every event in found {
    is_best(event, catalog.events, searcher.network, searcher.grid, supply.picks, settings)
  } by {
    stays_best_among(event, found, catalog.events, searcher, supply.picks, settings)
  }
}
