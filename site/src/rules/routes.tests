// A square of corners 0 to 3, with a diagonal from 0 to 2. No street reaches corner 4.
fn square() -> Network {
  ends: List<(Size, Size)> = [(0, 1), (2, 1), (2, 3), (3, 0), (0, 2)]
  Network { corner_count: 5, links: ends.map(((from, to)) => Link { from, to }) }
}

fn streets_to(corner: Size, open: [Bool], costs: [Size]) -> List<Size>? {
  route = try square().cheapest_from(0, open, costs)[corner]
  route.steps.map(step => step.street)
}

test "the direct street is taken only while it's the cheapest" {
  expect streets_to(2, [true; 5], [3, 3, 4, 4, 5]) == [4]
  expect streets_to(2, [true; 5], [3, 3, 4, 4, 7]) == [0, 1]
}

test "a closed street isn't taken, however cheap it is" {
  expect streets_to(2, [true, false, true, true, false], [1, 1, 50, 50, 0]) == [3, 2]
}

test "there's no route to a corner that's cut off" {
  expect streets_to(4, [true; 5], [1, 1, 1, 1, 1]) is none
  expect streets_to(1, [false, false, true, true, true], [1, 1, 1, 1, 1]) is none
}

test "the search ends when streets cost nothing" {
  expect streets_to(0, [true; 5], [0, 0, 0, 0, 0])?.size == 0
}
