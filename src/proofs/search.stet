// Why the search misses nothing.
part of search

// There's an envelope for each wave, over the depths of these levels.
spec fn are_envelopes(envelopes: [Envelope], network: Network, grid: Grid, levels: Run) -> Bool {
  (shallow, deep) = grid.depth_range(levels)
  envelopes.size == 2 and every wave: Wave {
    envelopes[Int(wave)].is_for(network.times(wave), shallow, deep)
  }
}

// The place is in the block, and the geometry holds between it and the point.
spec fn is_path(grid: Grid, block: Block, place: Place, point: Point) -> Bool {
  grid.has(block, place) and grid.bounds_path(block, place, point)
}

spec fn time_to(network: Network, place: Place, point: Point, wave: Wave) -> Duration? {
  network.times(wave).time(place.epicenter().km_to(point), place.depth_km)
}

spec fn is_within(time: Duration?, bounds: (Duration, Duration)?) -> Bool {
  known = time else return true
  bounds is some((least, most)) and least <= known <= most
}

spec fn is_longest_to(
  longest: Duration,
  network: Network,
  grid: Grid,
  point: Point,
  wave: Wave,
) -> Bool {
  every place: Place {
    if is_path(grid, grid.whole(), place, point)
        and time_to(network, place, point, wave) is some(time) {
      time <= longest
    }
  }
}

spec fn is_longest(longest: Duration, network: Network, grid: Grid) -> Bool {
  not geometry_holds(network, grid) or every place: Place, station: Text, wave: Wave {
    if grid.has(grid.whole(), place) and network.travel_time(place, station, wave) is some(time) {
      time <= longest
    }
  }
}

proof fn block_bounds_hold(
  network: Network,
  grid: Grid,
  block: Block,
  place: Place,
  point: Point,
  wave: Wave,
  envelopes: [Envelope],
) {
  require is_path(grid, block, place, point), are_envelopes(envelopes, network, grid, block.levels)

  spec circle = grid.footprint(block)
  spec km = circle.center.km_to(point)

  claim if envelopes[Int(wave)].bounds(
    km - circle.radius_km,
    km + circle.radius_km,
  ) returns bounds {
    is_within(time_to(network, place, point, wave), bounds)
      and if block.only_node() is not none and time_to(network, place, point, wave) is some(time) {
        bounds == (time, time)
      } else {
        true
      }
  }

  (shallow, deep) = grid.depth_range(block.levels)
  travel.bounds_hold(
    envelopes[Int(wave)],
    network.times(wave),
    shallow,
    place.depth_km,
    deep,
    km - circle.radius_km,
    place.epicenter().km_to(point),
    km + circle.radius_km,
  )
}
