// Why taking the best source each time leaves nothing better behind.
part of associator

spec fn outscores_open(event: Event, searcher: Searcher, supply: Pool, settings: Settings) -> Bool {
  every other: Candidate {
    if search.is_open(other, searcher, supply, settings.min_picks) {
      other.score(settings.tolerance) <= event.score(settings.tolerance)
    }
  }
}

spec fn are_best_so_far(
  events: [Event],
  searcher: Searcher,
  supply: Pool,
  settings: Settings,
) -> Bool {
  opaque
  (every pick: Pick {
    supply.taken.has(pick) == events.any(event => event.has(pick))
  })
    and every event in events {
      outscores_open(event, searcher, supply, settings)
        and is_best(event, events, searcher.network, searcher.grid, supply.picks, settings)
    }
}

proof fn stay_best(
  events: [Event],
  event: Event,
  searcher: Searcher,
  before: Pool,
  after: Pool,
  settings: Settings,
) {
  require are_best_so_far(events, searcher, before, settings),
    searcher.tolerance == settings.tolerance
  require search.is_open(
    Candidate { source: event.source, arrivals: event.arrivals },
    searcher,
    before,
    settings.min_picks,
  )
  require outscores_open(event, searcher, before, settings)
  require if event.status is :located {
    verdict.has_no_rival(event.source, event.arrivals, searcher, before, settings)
  }

  require identical(after.picks, before.picks)
  require every pick: Pick {
    after.taken.has(pick) == (before.taken.has(pick) or event.has(pick))
  }

  claim are_best_so_far(events + [event], searcher, after, settings)

  (all, tolerance) = (events + [event], settings.tolerance)
  unfold are_best_so_far(events, searcher, before, settings)
  unfold are_best_so_far(all, searcher, after, settings)

  // No earlier event is weaker, so the picks that are left for this one are just the free ones.
  prove every earlier in events { earlier.score(tolerance) >= event.score(tolerance) }
  prove every pick: Pick {
    if is_left_for(event, pick, all, tolerance) { not before.taken.has(pick) }
  }

  unfold verdict.has_no_rival(event.source, event.arrivals, searcher, before, settings)
  prove is_best(event, all, searcher.network, searcher.grid, after.picks, settings)
  prove every earlier in events {
    is_best(earlier, all, searcher.network, searcher.grid, after.picks, settings)
  } by {
    stays_best_among(earlier, events, all, searcher, after.picks, settings)
  }

  prove every each in all { outscores_open(each, searcher, after, settings) }
}

proof fn stays_best_among(
  event: Event,
  events: [Event],
  more: [Event],
  searcher: Searcher,
  picks: [Pick],
  settings: Settings,
) {
  require is_best(event, events, searcher.network, searcher.grid, picks, settings)
  require every known in events { more.any(listed => identical(listed, known)) }

  claim is_best(event, more, searcher.network, searcher.grid, picks, settings)
}

proof fn nothing_is_missed(
  catalog: Catalog,
  found: [Event],
  searcher: Searcher,
  supply: Pool,
  settings: Settings,
) {
  require are_best_so_far(found, searcher, supply, settings),
    searcher.tolerance == settings.tolerance
  require is_permutation(catalog.events, found)
  require every pick in catalog.unassigned { supply.is_free(pick) }
  require every other: Candidate {
    not search.is_open(other, searcher, supply, settings.min_picks)
  }

  claim misses_nothing(catalog, searcher.network, searcher.grid, supply.picks, settings)

  unfold are_best_so_far(found, searcher, supply, settings)
  unfold misses_nothing(catalog, searcher.network, searcher.grid, supply.picks, settings)
  permutation_has_same_items(catalog.events, found)
  prove every event in found {
    is_best(event, catalog.events, searcher.network, searcher.grid, supply.picks, settings)
  } by {
    stays_best_among(event, found, catalog.events, searcher, supply.picks, settings)
  }
}
