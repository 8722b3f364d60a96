const alps = Region {
  south: 46.0,
  north: 47.0,
  west: 7.0,
  east: 9.0,
  min_depth_km: 0.0,
  max_depth_km: 30.0,
}

const first_node = Node { row: 0, column: 0, level: 0 }

test "a grid reaches from corner to corner" {
  grid = Grid(alps, 10.0)
  expect grid.last_node() == Node { row: 12, column: 16, level: 3 }
  expect grid.place(first_node) == Place { latitude: 46.0, longitude: 7.0, depth_km: 0.0 }
  expect grid.place(grid.last_node()) == Place { latitude: 47.0, longitude: 9.0, depth_km: 30.0 }
}

test "a region may cross the date line" {
  grid = Grid(Region { ..alps, west: 179.0, east: -179.0 }, 10.0)
  expect grid.last_node().column == 16
  expect grid.place(Node { ..first_node, column: 4 }).longitude == 179.5
  expect grid.place(Node { ..first_node, column: 12 }).longitude == -179.5
}

test "a region's east edge has nodes, and none is past it, even beyond the date line" {
  region = Region { ..alps, west: 179.0, east: each(-179.9, -120.7, -1e-20) }
  grid = Grid(region, 10.0)
  expect grid.place(grid.last_node()).longitude.is_near(region.east, 1e-12)
  expect region.contains(grid.place(grid.last_node()))
}

test "a region contains only what's between its edges" {
  inside = Place { latitude: 46.0, longitude: 9.0, depth_km: 30.0 }
  expect alps.contains(inside)
  expect not alps.contains(Place { ..inside, latitude: each(45.9, 47.1) })
  expect not alps.contains(Place { ..inside, longitude: each(6.9, 9.1) })
  expect not alps.contains(Place { ..inside, depth_km: each(-0.1, 30.1) })

  pacific = Region { ..alps, west: 179.0, east: -179.0 }
  expect pacific.contains(Place { ..inside, longitude: each(179.0, 180.0, -180.0, -179.0) })
  expect not pacific.contains(Place { ..inside, longitude: each(178.9, 0.0, -178.9) })
}

test "a region may be a single place" {
  grid = Grid(Region { ..alps, north: 46.0, east: 7.0, max_depth_km: 0.0 }, 1.0)
  expect grid.last_node() == first_node
  expect grid.place(first_node) == Place { latitude: 46.0, longitude: 7.0, depth_km: 0.0 }
}

test "neighbors are no farther apart than the spacing" (
  region: Region,
  spacing_km: Spacing,
  refinements: Refinements,
  row: u32,
  column: u32,
  level: u32,
) {
  grid = Grid(region, spacing_km, refinements)
  last = grid.last_node()
  node = Node {
    row: Int(row) % (last.row + 1),
    column: Int(column) % (last.column + 1),
    level: Int(level) % (last.level + 1),
  }

  neighbors = [
    Node { ..node, row: min(node.row + 1, last.row) },
    Node { ..node, column: min(node.column + 1, last.column) },
    Node { ..node, level: min(node.level + 1, last.level) },
  ]

  for neighbor in neighbors {
    expect grid.place(node).km_to(grid.place(neighbor)) <= spacing_km + 0.0005
    expect grid.place(node).epicenter().km_to(grid.place(neighbor).epicenter())
      <= spacing_km * 0.5.powi(refinements) + 0.0005
  }
}

test "halving leads to one node, which is inside the footprint of each block on the way" (
  region: Region,
  spacing_km: Spacing,
  refinements: Refinements,
  turns: u64,
) {
  grid = Grid(region, spacing_km, refinements)
  var block = grid.whole(), circles = List<Circle>()
  while block.only_node() is none {
    circles.push(grid.footprint(block))
    block = block.halves()[Int((turns >> (circles.size % 64)) & 1)]
  }

  epicenter = grid.place(block.only_node() else panic("the loop has ended")).epicenter()
  expect grid.footprint(block) == Circle { center: epicenter, radius_km: 0.0 }
  for circle in circles { expect circle.center.km_to(epicenter) <= circle.radius_km }
}

fn try_bounds(grid: Grid, block: Block, place: Place, other: Place) {
  tested claim grid.bounds_path(block, place, other.epicenter())
  tested claim grid.bounds_separation(block, place, other)
}

test "each block bounds the distances of its nodes, as the proofs take for granted" (
  region: Region,
  spacing_km: Spacing,
  refinements: Refinements,
  turns: u64,
  other: Place,
) {
  grid = Grid(region, spacing_km, refinements)
  var blocks: List<Block> = [grid.whole()], block = grid.whole()
  while block.only_node() is none {
    block = block.halves()[Int((turns >> (blocks.size % 64)) & 1)]
    blocks.push(block)
  }

  // Rounding does the most harm at the place itself, and at the opposite side of the Earth.
  place = grid.place(block.only_node() else panic("the loop has ended"))
  longitude = place.longitude + if place.longitude > 0.0 { -180.0 } else { 180.0 }
  opposite = Place { ..place, latitude: -place.latitude, longitude }
  for outer in blocks {
    for site in [other, place, opposite] { try_bounds(grid, outer, place, site) }
  }
}
