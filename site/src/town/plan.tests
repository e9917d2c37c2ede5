import ./town

test "every door has a plot of its own on the map" {
  spots = town.directory.doors().map(door => spot_of(door))
  for i, spot in spots {
    expect 10.0 < spot.x < 790.0 and 10.0 < spot.y < 550.0
    expect spots[..i].all(other => other.distance_to(spot) > 14.0)
  }
}

test "odd and even numbers face each other, and rise along the street" {
  (one, two, last) =
    (town.door(1, "High Street"), town.door(2, "High Street"), town.door(63, "High Street"))
  expect spot_of(one).y < 204.0 < spot_of(two).y
  expect spot_of(one).x < 100.0 and spot_of(last).x > 700.0
}
