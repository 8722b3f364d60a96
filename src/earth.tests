test "distances match known ones" {
  expect Point(0.0, 0.0).km_to(Point(1.0, 0.0)).is_near(111.195, 0.001)
  expect Point(60.0, 10.0).km_to(Point(60.0, 11.0)).is_near(55.597, 0.001)
  expect Point(90.0, 0.0).km_to(Point(-90.0, 0.0)).is_near(20_015.087, 0.001)
  expect arc_km(1.0).is_near(111.195, 0.001)
}

test "a distance is measured across the date line" {
  expect Point(0.0, 179.5).km_to(Point(0.0, -179.5)).is_near(111.195, 0.001)
}

test "the opposite point is half way around" (latitude: Latitude, longitude: Longitude) {
  opposite = Point(-latitude, longitude + 180.0)
  expect Point(latitude, longitude).km_to(opposite).is_near(20_015.087, 0.01)
}

test "depth counts toward the distance between places" {
  shallow = Place { latitude: 0.0, longitude: 0.0, depth_km: 5.0 }
  expect shallow.km_to(Place { ..shallow, depth_km: 35.0 }) == 30.0
  expect shallow.km_to(Place { ..shallow, latitude: 1.0, depth_km: 35.0 }).is_near(115.171, 0.001)
}
