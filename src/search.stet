// Finds the source with the best score, by branch and bound.
//
// A cell is a block of the grid with a range of start times. The search works out the most that any
// source in a cell could score, drops the cell if that's too little, and otherwise halves it. So it
// finds just what trying every node would find, and can't be trapped by a local optimum.
//
// At each node, the start times that count are those that make some pick exactly on time. A score
// is a sum of peaks, so no other start time has a higher one.
part proofs/search

import ./earth { Place, Point }
import ./fit { Arrival, Candidate, Pick, Source, Tolerance }
import ./grid { Block, Grid, Node, Run }
import ./network { Network, Wave }
import ./pool { Pool }
import ./travel { Envelope }

// What to look for. The range of start times includes both ends.
pub data Goal {
  from: Moment,
  to: Moment,
  min_picks: Int,
  min_score: Duration,
  rival_to: Incumbent? = none,
}

// An event to find a rival to. A rival is at least `separation_km` away, and has more than half of
// the event's picks within the tolerance. A source with fewer is another quake, and not another
// place for this one.
pub data Incumbent { place: Place, picks: Set<Pick>, separation_km: F64 }

pub data Fit { source: Source, node: Node, score: Duration }

// Ties go to the earliest start time, and then to the most southern, western and shallow place.
fn Fit.beats(self, other: Fit) -> Bool {
  (-@score, @source.time, @node) < (-other.score, other.source.time, other.node)
}

// What all of one run's searches share. Each run of levels that halving can reach has an envelope
// for each wave.
pub type Searcher {
  pub readonly network: read Network,
  pub readonly tolerance: Tolerance,
  // No wave from the region takes longer to reach a station.
  pub readonly longest_travel: Duration,
  pub readonly grid: Grid,
  envelopes: Map<Run, List<Envelope>>,
}
  claim every levels, pair in @envelopes { are_envelopes(pair, @network, @grid, levels) }
  claim 0s <= @longest_travel <= 24h and is_longest(@longest_travel, @network, @grid)

// The proofs that the search misses nothing start from this, which is only tested: a block's
// footprint and depths do hold its nodes.
pub spec fn geometry_holds(network: Network, grid: Grid) -> Bool {
  opaque
  every block: Block, place: Place {
    if grid.has(block, place) {
      (every other: Place { grid.bounds_separation(block, place, other) }) and every station: Text {
        if network.position(station) is some(point) { grid.bounds_path(block, place, point) }
      }
    }
  }
}

// Both of the network's tables have to cover the grid's depths.
pub fn Searcher.new(network: Network, grid: Grid, tolerance: Tolerance) -> Searcher {
  claim identical(result.network, network)
    and identical(result.grid, grid)
    and result.tolerance == tolerance

  var envelopes = Map<Run, List<Envelope>>(), runs: List<Run> = [grid.whole().levels]
  while runs.pop() is some(levels) {
    invariant every done, pair in envelopes { are_envelopes(pair, network, grid, done) }

    (shallow, deep) = grid.depth_range(levels)
    envelopes[levels] = Wave.all.map(wave => network.times(wave).envelope(shallow, deep))
    if not levels.is_single() { runs.extend(levels.halves()) }
  }

  widest = envelopes.get(grid.whole().levels) else panic("it was the first run")
  longest_travel = longest_time(network, grid, widest)
  Searcher { network, tolerance, longest_travel, grid, envelopes }
}

fn longest_time(network: Network, grid: Grid, envelopes: [Envelope]) -> Duration {
  proved require are_envelopes(envelopes, network, grid, grid.whole().levels)

  claim 0s <= result <= 24h and is_longest(result, network, grid)

  circle = grid.footprint(grid.whole())
  positions = network.positions()
  var longest = 0s
  for done, position in positions {
    invariant every point in positions[..done], wave: Wave {
      is_longest_to(longest, network, grid, point, wave)
    }

    km = circle.center.km_to(position)
    for index, wave in Wave.all {
      invariant every point in positions[..done], other: Wave {
        is_longest_to(longest, network, grid, point, other)
      }

      invariant every other in Wave.all[..index] {
        is_longest_to(longest, network, grid, position, other)
      }

      bounds = envelopes[Int(wave)].bounds(km - circle.radius_km, km + circle.radius_km)
      if bounds is some((_, most)) { longest = max(longest, most) }
      prove every place: Place {
        if is_path(grid, grid.whole(), place, position) {
          is_within(time_to(network, place, position, wave), bounds)
        }
      } by {
        block_bounds_hold(network, grid, grid.whole(), place, position, wave, envelopes)
      }
    }
  }

  longest
}

// Apart from its timing error, a pick comes at most the longest travel time after the start.
pub proof fn start_is_near(searcher: Searcher, source: Source, arrival: Arrival) {
  require geometry_holds(searcher.network, searcher.grid)
  require searcher.grid.has(searcher.grid.whole(), source.place)
  require fit.is_timed_right(searcher.network, source, arrival)

  claim 0
    <= arrival.pick.time.micros() - arrival.residual.micros() - source.time.micros()
    <= searcher.longest_travel.micros()
}

// Returns the free picks that a source could explain if it started in this range of times.
pub fn Searcher.free_near(self, pool: Pool, from: Moment, to: Moment) -> List<Pick> {
  claim every pick in result { pool.is_free(pick) }
  claim if geometry_holds(@network, @grid) {
    every source: Source, pick: Pick {
      if @grid.has(@grid.whole(), source.place)
          and from <= source.time <= to
          and pool.is_free(pick)
          and fit.is_close(@network, source, pick, @tolerance) {
        result.has(pick)
      }
    }
  }

  pool.free_between(from - @tolerance, to + @longest_travel + @tolerance)
}

// The source is one of those that count: it's at a node, and makes some pick exactly on time.
pub spec fn is_tried(
  candidate: Candidate,
  network: Network,
  grid: Grid,
  tolerance: Duration,
) -> Bool {
  grid.has(grid.whole(), candidate.source.place)
    and fit.explains(network, candidate.source, candidate.arrivals, tolerance)
    and candidate.arrivals.any(arrival => arrival.residual == 0s)
}

// The candidate could be the next event: its source counts, and explains enough of the free picks.
pub spec fn is_open(candidate: Candidate, searcher: Searcher, pool: Pool, min_picks: Int) -> Bool {
  is_tried(candidate, searcher.network, searcher.grid, searcher.tolerance)
    and candidate.arrivals.size >= min_picks
    and candidate.arrivals.all(arrival => pool.is_free(arrival.pick))
}

// The incumbent's picks that are within the tolerance of another source.
pub spec fn Searcher.shared_picks(self, incumbent: Incumbent, source: Source) -> [Pick] {
  incumbent.picks.items()
    .map(entry => entry.key)
    .filter(pick => fit.is_close(@network, source, pick, @tolerance))
}

// The candidate meets the goal, using only these picks.
pub spec fn Searcher.accepts(self, candidate: Candidate, picks: [Pick], goal: Goal) -> Bool {
  is_tried(candidate, @network, @grid, @tolerance)
    and candidate.arrivals.all(arrival => picks.has(arrival.pick))
    and goal.from <= candidate.source.time <= goal.to
    and candidate.arrivals.size >= goal.min_picks
    and candidate.score(@tolerance) >= goal.min_score.micros()
    and if goal.rival_to is some(incumbent) {
      shared = @shared_picks(incumbent, candidate.source)
      incumbent.place.km_to(candidate.source.place) >= incumbent.separation_km
        and shared.size * 2 > incumbent.picks.size
        and shared.all(pick => picks.has(pick))
    } else {
      true
    }
}

// Returns the best source that meets the goal. The picks have to be from known stations.
pub fn Searcher.best_fit(self, picks: [Pick], goal: Goal) -> Fit? {
  claim if result is some(found) {
    @grid.region.contains(found.source.place)
      and @grid.has(@grid.whole(), found.source.place)
      and found.score >= goal.min_score
  }

  // If any source meets the goal, one is found that scores at least as well.
  claim every candidate: Candidate {
    if geometry_holds(@network, @grid) and @accepts(candidate, picks, goal) {
      result is some(found) and found.score.micros() >= candidate.score(@tolerance)
    }
  }

  search = Search { searcher: self, readings: @readings(picks, goal), goal }
  var best: Fit? = none
  search.visit(search.whole_cell(), edit best)
  prove every candidate: Candidate {
    if geometry_holds(@network, @grid) and @accepts(candidate, picks, goal) {
      search.wants(candidate) and search.matches(best, candidate)
    }
  } by {
    unfold search.wants(candidate)
  }

  best
}

// A pick as the search needs it. A channel is one wave at one station.
type Reading {
  time: Moment,
  position: Point,
  wave: Wave,
  station: Int,
  channel: Int,
  is_incumbents: Bool,
  pick: ProofOnly<Pick>,
}

// Returns the picks sorted by channel, which also puts each station's together.
fn Searcher.readings(self, picks: [Pick], goal: Goal) -> List<Reading> {
  claim are_readings(result, @network, goal)
  claim every pick in picks { result.any(reading => reading.pick == pick) }

  var numbers = Map<Text, Int>(), readings = List<Reading>()
  for done, pick in picks {
    invariant readings.size == done and every i in 0..done { readings[i].pick == picks[i] }
    invariant every reading in readings {
      is_reading(reading, @network, goal) and numbers.get(reading.pick.station) == reading.station
    }

    invariant every _, number in numbers { 0 <= number < numbers.size }
    invariant every a: Text, b: Text {
      if numbers.get(a) is some(number) and numbers.get(b) == number { a == b }
    }

    position = @network.position(pick.station) else panic("the picks' stations are known")
    station = numbers.get_or_insert(pick.station, numbers.size)
    channel = station * Wave.all.size + Int(pick.wave)
    is_incumbents = goal.rival_to is some(incumbent) and incumbent.picks.has(pick)
    readings.push(Reading {
      time: pick.time,
      position,
      wave: pick.wave,
      station,
      channel,
      is_incumbents,
      pick: proof_only(pick),
    })
  }

  readings.sort_by(reading => reading.channel)
  readings
}

// A reading, with the range of start times that would make it exactly on time from a cell's block.
type Lead { reading: Int, channel: Int, earliest: Moment, latest: Moment }

// Returns the smallest timing error that the pick could have with a start time in this range.
fn Lead.least_error(self, from: Moment, to: Moment) -> Duration {
  max(max(@earliest - to, from - @latest), 0s)
}

// A cell keeps only the leads that could be within the tolerance, in order of their channels.
type Cell { block: Block, from: Moment, to: Moment, leads: List<Lead>, promise: Promise }

// The most that any source in a cell could achieve. For one node and start time, it's exact.
type Promise { score: Duration = 0s, picks: Int = 0, shared_picks: Int = 0 }

type Search { searcher: read Searcher, readings: List<Reading>, goal: Goal }
  claim are_readings(@readings, @searcher.network, @goal)

// allow(may-not-terminate): each call halves the block or the range of start times.
fn Search.visit(self, cell: Cell, edit best: Fit?) {
  claim @improves(best, old best)
  claim every candidate: Candidate {
    if @wants(candidate) and @holds(cell, candidate.source) { @matches(best, candidate) }
  }

  prove every candidate: Candidate {
    if @wants(candidate) and @holds(cell, candidate.source) {
      @admits(cell.promise, candidate) and @may_be_far(cell.block) and cell.may_be_on_time()
    }
  } by {
    promise_admits(self, cell.leads, cell.block, cell.from, cell.to, candidate)
    block_may_be_far(self, cell.block, candidate)
    some_lead_is_on_time(self, cell.leads, cell.block, candidate)
  }

  if not @is_worth(cell.promise, cell.from, best) or @is_too_close(cell.block) { return }
  if not cell.may_be_on_time() { return }

  // Halving the times only helps while their range is wider than the doubt about travel times.
  // One node has no doubt, but a short range leaves it few start times to try.
  narrowest = if cell.block.only_node() is none {
    max(cell.mean_spread(), 1ms)
  } else {
    @searcher.tolerance / 8
  }

  halves = if cell.to - cell.from > narrowest {
    middle = cell.from + (cell.to - cell.from) / 2
    [
      @cell(cell.block, cell.from, middle, cell.leads),
      @cell(cell.block, middle + 1us, cell.to, cell.leads),
    ]
  } else if cell.block.only_node() is some(node) {
    return @try_node(node, cell, edit best)
  } else {
    [one, other] = cell.block.halves()
    prove every place: Place {
      if @searcher.grid.has(cell.block, place) {
        @searcher.grid.has(one, place) or @searcher.grid.has(other, place)
      }
    } by {
      grid.halves_cover(@searcher.grid, cell.block, place)
    }

    [
      @cell(one, cell.from, cell.to, @leads_from(one, cell.leads)),
      @cell(other, cell.from, cell.to, @leads_from(other, cell.leads)),
    ]
  }

  prove every candidate: Candidate {
    if @wants(candidate) and @holds(cell, candidate.source) {
      @holds(halves[0], candidate.source) or @holds(halves[1], candidate.source)
    }
  }

  // A good fit that's found early rules out more of the rest.
  first = Int(halves[1].promise.score > halves[0].promise.score)
  @visit(halves[first], edit best)
  @visit(halves[1 - first], edit best)
}

// Something that only equals the best so far is worth a look if it starts early enough to win the
// tie.
fn Search.is_worth(self, promise: Promise, from: Moment, best: Fit?) -> Bool {
  claim every candidate: Candidate {
    if not result and @admits(promise, candidate) { @matches(best, candidate) }
  }

  if @goal.rival_to is some(incumbent) and promise.shared_picks * 2 <= incumbent.picks.size {
    return false
  }

  if promise.picks < @goal.min_picks or promise.score < @goal.min_score { return false }
  leader = best else return true
  (-promise.score, from) <= (-leader.score, leader.source.time)
}

// Returns true if no node of the block is far enough away to be a rival. For one node, it's exact.
fn Search.is_too_close(self, block: Block) -> Bool {
  some(incumbent) = @goal.rival_to else return false
  @searcher.grid.farthest_km(block, incumbent.place) < incumbent.separation_km
}

fn Search.try_node(self, node: Node, cell: Cell, edit best: Fit?) {
  proved require cell.block.only_node() is not none

  claim @improves(best, old best)
  claim every candidate: Candidate {
    if @wants(candidate) and @holds(cell, candidate.source) { @matches(best, candidate) }
  }

  prove every candidate: Candidate {
    if @wants(candidate) and @holds(cell, candidate.source) {
      cell.leads.any(lead => lead.earliest == candidate.source.time)
    }
  } by {
    some_lead_is_on_time(self, cell.leads, cell.block, candidate)
  }

  for done, lead in cell.leads {
    invariant every candidate: Candidate {
      if @wants(candidate)
          and @holds(cell, candidate.source)
          and cell.leads[..done].any(tried => tried.earliest == candidate.source.time) {
        @matches(best, candidate)
      }
    }

    time = lead.earliest
    if not cell.from <= time <= cell.to { continue }
    promise = @promise(cell.leads, time, time)
    prove every candidate: Candidate {
      if @wants(candidate) and @holds(cell, candidate.source) and candidate.source.time == time {
        @admits(promise, candidate)
      }
    } by {
      promise_admits(self, cell.leads, cell.block, time, time, candidate)
    }

    if not @is_worth(promise, time, best) { continue }

    found = Fit {
      source: Source { place: @searcher.grid.place(node), time },
      node,
      score: promise.score,
    }

    proof grid.whole_has_every_node(@searcher.grid, node)
    if best is some(leader) and not found.beats(leader) { continue }
    best = found
  }
}

fn Search.whole_cell(self) -> Cell {
  claim every candidate: Candidate {
    if @wants(candidate) { @holds(result, candidate.source) }
  }

  block = @searcher.grid.whole()
  all = List.filled_by(@readings.size, reading => {
    Lead { reading, channel: @readings[reading].channel, earliest: @goal.from, latest: @goal.to }
  })

  @cell(block, @goal.from, @goal.to, @leads_from(block, all))
}

fn Search.cell(self, block: Block, from: Moment, to: Moment, leads: [Lead]) -> Cell {
  claim result.block == block and result.from == from and result.to == to
  claim result.promise.is_tally(@tally(result.leads, from, to))
  claim every source: Source {
    if @follows(leads, block, source) and from <= source.time <= to {
      @follows(result.leads, block, source)
    }
  }

  kept = leads.filter(lead => lead.least_error(from, to) <= @searcher.tolerance)
  Cell { block, from, to, promise: @promise(kept, from, to), leads: kept }
}

// Narrows the leads of a larger block to a block inside it.
fn Search.leads_from(self, block: Block, wider: [Lead]) -> List<Lead> {
  claim every source: Source {
    if geometry_holds(@searcher.network, @searcher.grid)
        and @searcher.grid.has(block, source.place)
        and @keeps(wider, source) {
      @follows(result, block, source)
    }
  }

  circle = @searcher.grid.footprint(block)
  envelopes = @searcher.envelopes.get(block.levels) else panic("every run has its envelopes")
  var leads = List<Lead>(), station = -1, km = 0.0
  leads.reserve(wider.size)
  for done, lead in wider {
    invariant every reading in @readings {
      if reading.station == station { identical(km, circle.center.km_to(reading.position)) }
    }

    invariant if wider.all(it => @is_lead(it)) { leads.all(it => @is_lead(it)) }
    invariant every narrow in leads, place: Place {
      if @is_searched(block, place) { @brackets(narrow, block, place) }
    }

    invariant every wide in wider[..done], place: Place {
      if @is_searched(block, place) and @on_time_from(wide.reading, place) is not none {
        leads.any(narrow => narrow.reading == wide.reading)
      }
    }

    reading = @readings[lead.reading]
    if reading.station != station {
      (station, km) = (reading.station, circle.center.km_to(reading.position))
    }

    bounds = envelopes[Int(reading.wave)].bounds(km - circle.radius_km, km + circle.radius_km)
    prove every place: Place {
      if @is_searched(block, place)
          and @searcher.network.travel_time(place, reading.pick.station, reading.wave)
            is some(time) {
        bounds is some((least, most))
          and least <= time <= most
          and (block.only_node() is none or most == time)
      }
    } by {
      path_is_bounded(@searcher.network, @searcher.grid, block, place, reading.pick.station)
      block_bounds_hold(
        @searcher.network, @searcher.grid, block, place, reading.position, reading.wave, envelopes,
      )
    }

    (least, most) = bounds else continue
    leads.push(Lead { ..lead, earliest: reading.time - most, latest: reading.time - least })
  }

  leads
}

// Each channel counts once, by its closest lead.
fn Search.promise(self, leads: [Lead], from: Moment, to: Moment) -> Promise {
  claim result.is_tally(@tally(leads, from, to))

  var promise = Promise {}, channel = -1, counted = 0s
  for done, lead in leads {
    spec so_far = @tally(leads[..done], from, to)

    invariant promise.is_tally(so_far)
      and channel == so_far.channel
      and counted.micros() == so_far.counted

    error = lead.least_error(from, to)
    if error > @searcher.tolerance { continue }
    promise.shared_picks += Int(@readings[lead.reading].is_incumbents)
    if lead.channel != channel {
      (channel, counted) = (lead.channel, 0s)
      promise.picks += 1
    }

    gain = max(fit.credit(error, @searcher.tolerance) - counted, 0s)
    counted += gain
    promise.score += gain
  }

  promise
}

// A start time only counts if it makes some pick exactly on time.
fn Cell.may_be_on_time(self) -> Bool { @leads.any(lead => lead.least_error(@from, @to) == 0s) }

fn Cell.mean_spread(self) -> Duration {
  var total = 0s
  for lead in @leads { total += lead.latest - lead.earliest }
  total / max(@leads.size, 1)
}
