// A slow, plain model, which tries every node and every start time. It shares only the grid's
// places and the travel times with the real code, and those have their own tests.
import ./earth { Place }
import ./fit { Arrival, Pick, Source }
import ./grid { Grid, Node }
import ./network { Network }

pub data Trial { source: Source, arrivals: List<Arrival>, score: Duration }

// Returns every source for which some pick is exactly on time. The best come first, and then the
// earliest, southernmost, westernmost and shallowest.
pub fn trials(network: Network, grid: Grid, picks: [Pick], tolerance: Duration) -> List<Trial> {
  var all = List<Trial>()
  for place in places(grid) {
    starts = picks.filter_map(pick => {
      (pick, pick.time - try network.travel_time(place, pick.station, pick.wave))
    })

    for (_, time) in starts {
      close = starts
        .filter(((_, start)) => (start - time).abs() <= tolerance)
        .map(((pick, start)) => Arrival { pick, residual: start - time })
      arrivals = close.filter(arrival => not close.any(other => is_preferred(other, arrival)))
      score = arrivals.sum(arrival => (tolerance - arrival.residual.abs()).micros()) * 1us
      all.push(Trial { source: Source { place, time }, arrivals, score })
    }
  }

  all.sorted_by(trial => (-trial.score, trial.source.time))
}

fn is_preferred(a: Arrival, b: Arrival) -> Bool {
  a.pick.station == b.pick.station
    and a.pick.wave == b.pick.wave
    and (a.residual.abs(), a.pick.time) < (b.residual.abs(), b.pick.time)
}

fn places(grid: Grid) -> List<Place> {
  last = grid.last_node()
  var all = List<Place>()
  for row in 0..=last.row {
    for column in 0..=last.column {
      for level in 0..=last.level { all.push(grid.place(Node { row, column, level })) }
    }
  }

  all
}
