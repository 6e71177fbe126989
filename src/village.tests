test "the places are from two to seven turns from home" {
  expect Place.all.map(place => distance(home, place.spot())) == [0, 2, 3, 4, 4, 7, 7, 4, 7, 3, 3]
}

test "a lane can be walked both ways" {
  spot = each(spots)
  if spot.next(:east) is some(other) { expect other.next(:west) == spot }
  if spot.next(:south) is some(other) { expect other.next(:north) == spot }
}

test "there's no way through a hedge or off the map" {
  expect home.next(:west) is none
  expect Place.pagoda.spot().next(each(Direction.north, Direction.west)) is none
}

test "the way home takes as long as it was said to, from anywhere" {
  var spot = each(spots.filter(other => other.mark() != ' '))
  for _ in 0..distance(spot, home) {
    spot = spot.next(way(spot, home) else panic("no way")) else panic("no lane")
  }

  expect spot == home and way(spot, home) is none
}

// The claim on the log of visits knows a place by its spot.
test "no two places share a spot" {
  expect Set.of(Place.all.map(place => place.spot())).size == Place.all.size
}
