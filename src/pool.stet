// All of a run's picks, and which of them an event has taken.
import ./fit { Pick }

// Returns each pick once, in order of time, station and wave. Everything else starts from this
// list, which is why the input's order can't matter.
pub fn in_order(picks: [Pick]) -> List<Pick> {
  var ordered = picks.sorted_by(pick => (pick.time, pick.station, Int(pick.wave)))
  ordered.dedup()
  ordered
}

// The picks are as `in_order` returns them.
pub data Pool { picks: List<Pick>, taken: Set<Pick> = Set() }

pub fn Pool.free(self) -> List<Pick> { @picks.filter(pick => not @taken.has(pick)) }

// The range includes both ends.
pub fn Pool.free_between(self, from: Moment, to: Moment) -> List<Pick> {
  first = @picks.partition_point(pick => pick.time < from)
  end = @picks.partition_point(pick => pick.time <= to)
  @picks[first..end].filter(pick => not @taken.has(pick))
}
