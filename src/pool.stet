// All of a run's picks, and which of them an event has taken.
import ./fit { Arrival, Pick }

// Returns each pick once, in order of time, station and wave. Everything else starts from this
// list, which is why the input's order can't matter.
pub fn in_order(picks: [Pick]) -> List<Pick> {
  claim every pick: Pick { result.has(pick) == picks.has(pick) }
  claim result.strictly_sorted(comes_before)
  claim result.all_distinct(pick => pick) and are_in_time_order(result)

  var ordered = picks.sorted_by(pick => (pick.time, pick.station, Int(pick.wave)))
  ordered.dedup()
  ordered
}

spec fn comes_before(a: Pick, b: Pick) -> Bool {
  (a.time, a.station, Int(a.wave)) < (b.time, b.station, Int(b.wave))
}

pub proof fn has_one_order(picks: [Pick], shuffled: [Pick]) {
  require every pick: Pick { picks.has(pick) == shuffled.has(pick) }

  claim identical(in_order(picks), in_order(shuffled))

  same_members_sorted(in_order(picks), in_order(shuffled), comes_before)
}

pub spec fn are_in_time_order(picks: [Pick]) -> Bool {
  every j in 0..picks.size {
    every i in 0..j { picks[i].time <= picks[j].time }
  }
}

pub type Pool { pub readonly picks: List<Pick>, pub readonly taken: Set<Pick> = Set() }
  claim are_in_time_order(@picks)

// The picks are as `in_order` returns them.
pub fn Pool.new(take picks: List<Pick>) -> Pool {
  proved require are_in_time_order(picks)

  Pool { picks }
}

pub spec fn Pool.is_free(self, pick: Pick) -> Bool { @picks.has(pick) and not @taken.has(pick) }

pub fn Pool.free(self) -> List<Pick> { @picks.filter(pick => not @taken.has(pick)) }

// The range includes both ends.
pub fn Pool.free_between(self, from: Moment, to: Moment) -> List<Pick> {
  claim every pick: Pick {
    result.has(pick) == (@is_free(pick) and from <= pick.time <= to)
  }

  first = @picks.partition_point(pick => pick.time < from)
  end = @picks.partition_point(pick => pick.time <= to)
  @picks[first..end].filter(pick => not @taken.has(pick))
}

// Gives an event its picks. Callers have to prove that each is free, so none can be taken twice.
pub fn Pool.mark_taken(edit self, arrivals: [Arrival]) {
  proved require fit.has_one_per_station_and_wave(arrivals)
  proved require every arrival in arrivals { not @taken.has(arrival.pick) }

  claim identical(@picks, old @picks)
  claim every pick: Pick {
    Int(@taken.has(pick))
      == Int((old @taken).has(pick)) + arrivals.count(arrival => arrival.pick == pick)
  }

  for arrival in arrivals { @taken.add(arrival.pick) }
}
