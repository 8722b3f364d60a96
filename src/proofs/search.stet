// Why the search misses nothing.
part of search

// There's an envelope for each wave, over the depths of these levels.
spec fn are_envelopes(envelopes: [Envelope], network: Network, grid: Grid, levels: Run) -> Bool {
  (shallow, deep) = grid.depth_range(levels)
  envelopes.size == 2 and every wave: Wave {
    envelopes[Int(wave)].is_for(network.times(wave), shallow, deep)
  }
}

// The place is in the block, and the geometry holds between it and the point.
spec fn is_path(grid: Grid, block: Block, place: Place, point: Point) -> Bool {
  grid.has(block, place) and grid.bounds_path(block, place, point)
}

spec fn time_to(network: Network, place: Place, point: Point, wave: Wave) -> Duration? {
  network.times(wave).time(place.epicenter().km_to(point), place.depth_km)
}

spec fn is_within(time: Duration?, bounds: (Duration, Duration)?) -> Bool {
  known = time else return true
  bounds is some((least, most)) and least <= known <= most
}

spec fn is_longest_to(
  longest: Duration,
  network: Network,
  grid: Grid,
  point: Point,
  wave: Wave,
) -> Bool {
  every place: Place {
    if is_path(grid, grid.whole(), place, point)
        and time_to(network, place, point, wave) is some(time) {
      time <= longest
    }
  }
}

spec fn is_longest(longest: Duration, network: Network, grid: Grid) -> Bool {
  not geometry_holds(network, grid) or every place: Place, station: Text, wave: Wave {
    if grid.has(grid.whole(), place) and network.travel_time(place, station, wave) is some(time) {
      time <= longest
    }
  }
}

proof fn block_bounds_hold(
  network: Network,
  grid: Grid,
  block: Block,
  place: Place,
  point: Point,
  wave: Wave,
  envelopes: [Envelope],
) {
  require is_path(grid, block, place, point), are_envelopes(envelopes, network, grid, block.levels)

  spec circle = grid.footprint(block)
  spec km = circle.center.km_to(point)

  claim if envelopes[Int(wave)].bounds(
    km - circle.radius_km,
    km + circle.radius_km,
  ) returns bounds {
    is_within(time_to(network, place, point, wave), bounds)
      and if block.only_node() is not none and time_to(network, place, point, wave) is some(time) {
        bounds == (time, time)
      } else {
        true
      }
  }

  (shallow, deep) = grid.depth_range(block.levels)
  travel.bounds_hold(
    envelopes[Int(wave)],
    network.times(wave),
    shallow,
    place.depth_km,
    deep,
    km - circle.radius_km,
    place.epicenter().km_to(point),
    km + circle.radius_km,
  )
}

spec fn is_reading(reading: Reading, network: Network, goal: Goal) -> Bool {
  reading.time == reading.pick.time
    and reading.wave == reading.pick.wave
    and identical(network.position(reading.pick.station), some(reading.position))
    and reading.station >= 0
    and reading.channel == reading.station * 2 + Int(reading.wave)
    and reading.is_incumbents
      == (goal.rival_to is some(incumbent) and incumbent.picks.has(reading.pick))
}

spec fn are_readings(readings: [Reading], network: Network, goal: Goal) -> Bool {
  readings.all(reading => is_reading(reading, network, goal))
    and every a in readings, b in readings {
      if a.station == b.station { a.pick.station == b.pick.station }
    }
}

// What `Search.promise` has added up so far, in microseconds and with no limit.
spec data Tally {
  score: Int = 0,
  picks: Int = 0,
  shared_picks: Int = 0,
  channel: Int = -1,
  counted: Int = 0,
}

spec fn Search.tally(self, leads: [Lead], from: Moment, to: Moment) -> Tally {
  claim 0 <= result.counted <= result.score and result.counted <= @searcher.tolerance.micros()
  claim result.shared_picks >= 0 and result.picks >= Int(result.channel != -1)

  lead = leads.last() else return Tally {}
  before = @tally(leads[..leads.size - 1], from, to)
  credit = @searcher.tolerance.micros() - lead.least_error(from, to).micros()
  if credit < 0 { return before }
  counted = if lead.channel == before.channel { before.counted } else { 0 }
  Tally {
    score: before.score + max(credit - counted, 0),
    picks: before.picks + Int(lead.channel != before.channel),
    shared_picks: before.shared_picks
      + Int(@readings.get(lead.reading) is some(it) and it.is_incumbents),
    channel: lead.channel,
    counted: max(credit, counted),
  }
}

spec fn Promise.is_tally(self, tally: Tally) -> Bool {
  @score.micros() == min(tally.score, fit.max_score)
    and @picks == tally.picks
    and @shared_picks == tally.shared_picks
}

// The lead is the pick's, and allows it a timing error this small.
spec fn Search.allows(
  self,
  lead: Lead,
  pick: Pick,
  error: Duration,
  from: Moment,
  to: Moment,
) -> Bool {
  @readings.get(lead.reading) is some(reading)
    and reading.pick == pick
    and reading.channel == lead.channel
    and lead.least_error(from, to) <= error <= @searcher.tolerance
}

spec fn Search.is_off_channel(self, arrivals: [Arrival], channel: Int) -> Bool {
  every arrival in arrivals, reading in @readings {
    if reading.pick == arrival.pick { reading.channel != channel }
  }
}

// A tally is at least the size and the score of any arrivals that its leads allow.
proof fn tally_bounds_score(
  search: Search,
  leads: [Lead],
  from: Moment,
  to: Moment,
  arrivals: [Arrival],
) {
  require fit.has_one_per_station_and_wave(arrivals)
  require every arrival in arrivals {
    leads.any(lead => search.allows(lead, arrival.pick, arrival.residual.abs(), from, to))
  }

  decreases leads.size

  spec tally = search.tally(leads, from, to)
  spec score = fit.exact_score(arrivals, search.searcher.tolerance)

  claim tally.picks >= arrivals.size and tally.score >= score
  claim if tally.channel != -1 and search.is_off_channel(arrivals, tally.channel) {
    tally.picks > arrivals.size and tally.score >= score + tally.counted
  }

  if leads.last() is some(lead) {
    earlier = leads[..leads.size - 1]
    served = arrivals.find_where(it => search.allows(lead, it.pick, it.residual.abs(), from, to))
    if served is some(at) {
      tally_bounds_score(search, earlier, from, to, arrivals.without(at))
    } else {
      tally_bounds_score(search, earlier, from, to, arrivals)
    }
  }
}

proof fn tally_bounds_share(
  search: Search,
  leads: [Lead],
  from: Moment,
  to: Moment,
  shared: [Pick],
) {
  require shared.all_distinct(pick => pick)
  require every pick in shared {
    search.goal.rival_to is some(incumbent)
      and incumbent.picks.has(pick)
      and leads.any(lead => search.allows(lead, pick, search.searcher.tolerance, from, to))
  }

  decreases leads.size

  claim search.tally(leads, from, to).shared_picks >= shared.size

  if leads.last() is some(lead) {
    earlier = leads[..leads.size - 1]
    served =
      shared.find_where(pick => search.allows(lead, pick, search.searcher.tolerance, from, to))
    if served is some(at) {
      tally_bounds_share(search, earlier, from, to, shared.without(at))
    } else {
      tally_bounds_share(search, earlier, from, to, shared)
    }
  }
}

// The best so far is only ever replaced by one in the region that scores at least as well.
spec fn Search.improves(self, best: Fit?, earlier: Fit?) -> Bool {
  identical(best, earlier)
    or (best is some(leader)
      and @searcher.grid.region.contains(leader.source.place)
      and @searcher.grid.has(@searcher.grid.whole(), leader.source.place)
      and leader.score >= max(@goal.min_score, 0s)
      and leader.score >= (earlier?.score else 0s))
}

proof fn path_is_bounded(network: Network, grid: Grid, block: Block, place: Place, station: Text) {
  require geometry_holds(network, grid), grid.has(block, place)

  claim if network.position(station) is some(point) { grid.bounds_path(block, place, point) }
}

// The search has to find this candidate, or one that's as good.
spec fn Search.wants(self, candidate: Candidate) -> Bool {
  opaque
  geometry_holds(@searcher.network, @searcher.grid)
    and @searcher.accepts(candidate, @readings.map(reading => reading.pick), @goal)
}

spec fn Search.matches(self, best: Fit?, candidate: Candidate) -> Bool {
  best is some(leader) and leader.score.micros() >= candidate.score(@searcher.tolerance)
}

// The promise is at least the candidate's score, and is enough for the goal.
spec fn Search.admits(self, promise: Promise, candidate: Candidate) -> Bool {
  promise.score.micros() >= candidate.score(@searcher.tolerance)
    and promise.score >= @goal.min_score
    and promise.picks >= @goal.min_picks
    and not (@goal.rival_to is some(incumbent) and promise.shared_picks * 2 <= incumbent.picks.size)
}

spec fn Search.may_be_far(self, block: Block) -> Bool {
  incumbent = @goal.rival_to else return true
  @searcher.grid.farthest_km(block, incumbent.place) >= incumbent.separation_km
}

spec fn Search.is_searched(self, block: Block, place: Place) -> Bool {
  geometry_holds(@searcher.network, @searcher.grid) and @searcher.grid.has(block, place)
}

spec fn Search.is_lead(self, lead: Lead) -> Bool {
  @readings.get(lead.reading) is some(reading) and reading.channel == lead.channel
}

// The start time that makes a reading exactly on time from a place.
spec fn Search.on_time_from(self, index: Int, place: Place) -> Moment? {
  pick = (try @readings.get(index)).pick
  pick.time - try @searcher.network.travel_time(place, pick.station, pick.wave)
}

spec fn Search.brackets(self, lead: Lead, block: Block, place: Place) -> Bool {
  time = @on_time_from(lead.reading, place) else return true
  lead.earliest <= time <= lead.latest and (block.only_node() is none or lead.earliest == time)
}

// Each reading that's within the source's tolerance has a lead.
spec fn Search.keeps(self, leads: [Lead], source: Source) -> Bool {
  leads.all(lead => @is_lead(lead)) and every index, reading in @readings {
    if fit.is_close(@searcher.network, source, reading.pick, @searcher.tolerance) {
      leads.any(lead => lead.reading == index)
    }
  }
}

spec fn Search.follows(self, leads: [Lead], block: Block, source: Source) -> Bool {
  @keeps(leads, source) and leads.all(lead => @brackets(lead, block, source.place))
}

// The source is one of the cell's, and the cell has lost nothing that the source needs.
spec fn Search.holds(self, cell: Cell, source: Source) -> Bool {
  @searcher.grid.has(cell.block, source.place)
    and cell.from <= source.time <= cell.to
    and @follows(cell.leads, cell.block, source)
    and cell.promise.is_tally(@tally(cell.leads, cell.from, cell.to))
}

proof fn close_pick_has_lead(
  search: Search,
  leads: [Lead],
  block: Block,
  source: Source,
  pick: Pick,
) {
  require search.follows(leads, block, source)
  require search.readings.map(reading => reading.pick).has(pick)
  require fit.is_close(search.searcher.network, source, pick, search.searcher.tolerance)

  claim any lead in leads {
    search.is_lead(lead)
      and search.readings[lead.reading].pick == pick
      and search.brackets(lead, block, source.place)
  }
}

proof fn promise_admits(
  search: Search,
  leads: [Lead],
  block: Block,
  from: Moment,
  to: Moment,
  candidate: Candidate,
) {
  require search.wants(candidate), search.follows(leads, block, candidate.source)
  require from <= candidate.source.time <= to

  claim every promise: Promise {
    if promise.is_tally(search.tally(leads, from, to)) { search.admits(promise, candidate) }
  }

  unfold search.wants(candidate)
  prove every arrival in candidate.arrivals {
    leads.any(lead => search.allows(lead, arrival.pick, arrival.residual.abs(), from, to))
  } by {
    close_pick_has_lead(search, leads, block, candidate.source, arrival.pick)
  }

  tally_bounds_score(search, leads, from, to, candidate.arrivals)
  if search.goal.rival_to is some(incumbent) {
    shared = search.searcher.shared_picks(incumbent, candidate.source)
    prove every pick in shared {
      leads.any(lead => search.allows(lead, pick, search.searcher.tolerance, from, to))
    } by {
      close_pick_has_lead(search, leads, block, candidate.source, pick)
    }

    tally_bounds_share(search, leads, from, to, shared)
  }
}

proof fn block_may_be_far(search: Search, block: Block, candidate: Candidate) {
  require search.wants(candidate), search.searcher.grid.has(block, candidate.source.place)

  claim search.may_be_far(block)

  unfold geometry_holds(search.searcher.network, search.searcher.grid)
}

proof fn some_lead_is_on_time(search: Search, leads: [Lead], block: Block, candidate: Candidate) {
  require search.wants(candidate), search.follows(leads, block, candidate.source)

  claim any lead in leads {
    lead.earliest <= candidate.source.time <= lead.latest
      and (block.only_node() is none or lead.earliest == candidate.source.time)
  }

  unfold search.wants(candidate)
  if candidate.arrivals.first_where(arrival => arrival.residual == 0s) is some(on_time) {
    close_pick_has_lead(search, leads, block, candidate.source, on_time.pick)
  }
}
