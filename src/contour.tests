import ./plain { chain_of, pack }
import ./plain_necks

test "a line is inside only if it keeps clear of the outline" {
  // This is 5 by 3, with a socket that's 1 wide and 2 deep in the middle of its top.
  contour = Contour.of(chain_of("EESSENNEESSSWWWWWNNN"))
  expect contour.is_inside(4, 15)
  expect contour.is_inside(0, 15)

  expect not contour.is_inside(3, 6)    // It's in the socket.
  expect not contour.is_inside(10, 19)  // It crosses the socket.
  expect not contour.is_inside(0, 14)   // It grazes the socket's corner.
  expect not contour.is_inside(0, 13)   // It cuts that corner, between points.
  expect not contour.is_inside(0, 1)    // It's one of the steps.
}

test "a line is inside just if following it says so" (dents: u8, seed: Int) {
  steps = plain_necks.random_outline(dents % 40, seed)
  (contour, points) = (Contour.of(pack(steps)), plain.points(steps))
  for second in 0..steps.size {
    for first in 0..second {
      expect contour.is_inside(first, second) == plain_necks.is_inside(points, first, second)
    }
  }
}
