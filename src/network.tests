import ./synthetic { network_of, place, station, times }

test "each wave takes the time in its own table" {
  network = network_of([station("A", 0.0, 40.0)])
  expect network.travel_time(place(0.0, 0.0, 30.0), "A", :p) == 8333ms
  expect network.travel_time(place(0.0, 0.0, 30.0), "A", :s) == 14_286ms
}

test "there's no time to a station that's unknown or beyond the table" {
  network = network_of([station("A", 0.0, 201.0)])
  expect network.travel_time(place(0.0, 0.0, 10.0), each("A", "B"), :p) is none
}

test "a station may be repeated, but not moved" {
  here = station("A", 0.0, 0.0)
  expect network_of([here, here]) == network_of([here])
  expect Network([here, station("A", 0.0, 1.0)], times(:p), times(:s)) fails MisplacedStation {
    name: "A",
  }
}

test "the station that's complained about doesn't depend on the order" {
  moved = ["B", "A"].flat_map(name => [station(name, 0.0, 0.0), station(name, 0.0, 1.0)])
  stations = if each(true, false) { moved } else { moved.reversed() }
  expect Network(stations, times(:p), times(:s)) fails MisplacedStation { name: "A" }
}
