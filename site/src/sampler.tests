import ./course
import ./strands

expect patterns.map(pattern => pattern.routes.size) == [2, 3, 4, 6, 4, 6]
expect patterns.map(pattern => pattern.pins.size) == [4, 5, 6, 34, 7, 6]
expect patterns.map(pattern => pattern.requests.size) == [3, 5, 9, 10, 10, 18]

test "the twist's second thread goes over, under and over, round the outside of two pins" {
  expect twist().requests_for(0).is_empty()
  expect twist().requests_for(1).map(request => request.crossing.above) == [1, 0, 1]
  expect twist().routes[1].gates().map(gate => gate.side) == [:right, :left]
}

test "every strand holds in a pattern that's worked as it asks" {
  for pattern in patterns { expect strands.planned(pattern).all(strand => strand.holds) }
}

test "every route runs downhill from the top to the hem, and no pin is in its way" {
  for pattern in patterns {
    for each in pattern.routes {
      expect each.start().y == pillow.top and each.finish().y == pillow.hem
      expect every i in 1..each.spots.size { each.spots[i - 1].y < each.spots[i].y }
      for pin in pattern.pins {
        expect (course.x_at(each.course(), pin.y) - pin.x).abs() > pillow.pin_radius - 0.01
      }
    }
  }
}
