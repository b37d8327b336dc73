// An outline that closes, doesn't meet itself and has a positive area winds once around each square
// inside it, and not at all around the others. That's Jordan's theorem, on a grid.
part of tiling

// Something to add up over a path's steps, which a step's way back cancels.
spec type Gauge =
  | box(left: Int, right: Int, top: Int, bottom: Int)  // How often it winds around each square.
  | along(x: Int, y: Int, step: Int)                   // How often it takes this step.
  | area

spec fn reading(gauge: Gauge, x: Int, y: Int, step: Int) -> Int {
  match gauge {
    :box(left, right, top, bottom) => {
      width = max(min(x, right) - left, 0)
      if step == word.south and top <= y < bottom {
        width
      } else if step == word.north and top < y <= bottom {
        -width
      } else {
        0
      }
    }
    :along(from_x, from_y, heading) => Int(x == from_x and y == from_y and step == heading) - Int(
      x + path.dx(step) == from_x and y + path.dy(step) == from_y and (step + 2) % 4 == heading
    )
    :area => if step == word.south { x } else if step == word.north { -x } else { 0 }
  }
}

spec fn Laid.up_to(self, count: Int, gauge: Gauge) -> Int {
  if count <= 0 or count > @steps.size { return 0 }
  @up_to(count - 1, gauge)
    + reading(gauge, @x_after(count - 1), @y_after(count - 1), @steps[count - 1])
}

spec fn Laid.total(self, gauge: Gauge) -> Int { @up_to(@steps.size, gauge) }

spec fn square(x: Int, y: Int) -> Gauge { :box(x, x + 1, y, y + 1) }

spec fn Laid.winding(self, x: Int, y: Int) -> Int { @total(square(x, y)) }

proof fn one_more_reading(laid: Laid, at: Int, gauge: Gauge) {
  require 0 <= at < laid.steps.size
  claim 0 <= laid.steps[at] < 4
  claim laid.x_after(at + 1) == laid.x_after(at) + path.dx(laid.steps[at])
  claim laid.y_after(at + 1) == laid.y_after(at) + path.dy(laid.steps[at])
  claim laid.up_to(at + 1, gauge)
    == laid.up_to(at, gauge) + reading(gauge, laid.x_after(at), laid.y_after(at), laid.steps[at])
}

proof fn winding_is_odd_inside(laid: Laid, count: Int, x: Int, y: Int) {
  require 0 <= count <= laid.steps.size
  decreases count
  claim laid.crossings(count, x, y) >= 0
  claim (laid.crossings(count, x, y) - laid.up_to(count, square(x, y))).floor_mod(2) == 0

  if count > 0 { winding_is_odd_inside(laid, count - 1, x, y) }
}

// Going from one square to the next changes the winding by the steps that pass between them.
proof fn winding_changes(laid: Laid, count: Int, x: Int, y: Int) {
  require 0 <= count <= laid.steps.size
  decreases count

  spec ends =
    Int(laid.x_after(count) > x and laid.y_after(count) == y) - Int(laid.x > x and laid.y == y)
  claim laid.up_to(count, square(x, y)) - laid.up_to(count, square(x, y - 1))
    == laid.up_to(count, :along(x, y, 0)) - ends
  claim laid.up_to(count, square(x - 1, y)) - laid.up_to(count, square(x, y))
    == laid.up_to(count, :along(x, y, 1))
  claim laid.up_to(count, :along(x + 1, y, 2)) == -laid.up_to(count, :along(x, y, 0))
  claim laid.up_to(count, :along(x, y + 1, 3)) == -laid.up_to(count, :along(x, y, 1))

  if count > 0 { winding_changes(laid, count - 1, x, y) }
}

spec fn Laid.is_at(self, at: Int, x: Int, y: Int) -> Bool {
  @x_after(at) == x and @y_after(at) == y
}

spec fn Laid.is_loop(self) -> Bool {
  @steps.size > 0 and path.closes(@steps) and not path.meets_itself(@steps)
}

spec fn Laid.before(self, at: Int) -> Int {
  if at == 0 { @steps.size - 1 } else { at - 1 }
}

// A loop only comes into one of its points once, and leaves it once.
proof fn passes_once(laid: Laid, at: Int, heading: Int, count: Int) {
  require laid.is_loop(), 0 <= at < laid.steps.size, 0 <= count <= laid.steps.size, 0 <= heading < 4
  decreases count

  spec before = laid.before(at)
  claim laid.up_to(count, :along(laid.x_after(at), laid.y_after(at), heading))
    == Int(at < count and laid.steps[at] == heading)
      - Int(before < count and (laid.steps[before] + 2) % 4 == heading)

  if count > 0 {
    passes_once(laid, at, heading, count - 1)
    one_more_reading(laid, count - 1, :along(laid.x_after(at), laid.y_after(at), heading))
  }
}

proof fn points_differ(laid: Laid, first: Int, second: Int) {
  require laid.is_loop(), 0 <= first < laid.steps.size, 0 <= second < laid.steps.size
  claim laid.is_at(second, laid.x_after(first), laid.y_after(first)) == (first == second)
}

// The winding of the square that's on the right of a step.
spec fn Laid.on_right(self, x: Int, y: Int, step: Int) -> Int {
  match step {
    word.east => @winding(x, y)
    word.south => @winding(x - 1, y)
    word.west => @winding(x - 1, y - 1)
    else => @winding(x, y - 1)
  }
}

spec fn Laid.beside(self, at: Int) -> Int {
  require 0 <= at < @steps.size

  @on_right(@x_after(at), @y_after(at), @steps[at])
}

// The four squares around a point have the winding on the loop's right, or one less.
proof fn around_point(laid: Laid, at: Int) {
  require laid.is_loop(), 0 <= at < laid.steps.size

  spec (x, y) = (laid.x_after(at), laid.y_after(at))
  claim laid.beside(at) == laid.beside(laid.before(at))
  claim laid.beside(at) - 1 <= laid.winding(x, y) <= laid.beside(at)
  claim laid.beside(at) - 1 <= laid.winding(x - 1, y) <= laid.beside(at)

  spec size = laid.steps.size
  passes_once(laid, at, 0, size)
  passes_once(laid, at, 1, size)
  passes_once(laid, at, 2, size)
  winding_changes(laid, size, x, y)
  winding_changes(laid, size, x - 1, y)
}

proof fn same_all_round(laid: Laid, at: Int) {
  require laid.is_loop(), 0 <= at < laid.steps.size
  decreases at
  claim laid.beside(at) == laid.beside(0)

  if at > 0 {
    same_all_round(laid, at - 1)
    around_point(laid, at)
  }
}

proof fn never_passes(laid: Laid, x: Int, y: Int, count: Int) {
  require 0 <= count <= laid.steps.size, every at in 0..count + 1 { not laid.is_at(at, x, y) }
  decreases count
  claim laid.up_to(count, :along(x, y, 1)) == 0

  if count > 0 { never_passes(laid, x, y, count - 1) }
}

proof fn nothing_far_right(laid: Laid, x: Int, y: Int, count: Int) {
  require 0 <= count <= laid.steps.size, x >= laid.x + laid.steps.size
  decreases count
  claim laid.up_to(count, square(x, y)) == 0

  if count > 0 { nothing_far_right(laid, x, y, count - 1) }
}

// Coming in from the far right, the winding only changes next to the loop.
proof fn from_the_right(laid: Laid, x: Int, y: Int) {
  require laid.is_loop()
  decreases max(laid.x + laid.steps.size - x, 0)
  claim laid.winding(x, y) == 0
    or (0 <= laid.beside(0) <= 1 and laid.winding(x, y) == 2 * laid.beside(0) - 1)

  spec size = laid.steps.size
  if x >= laid.x + size {
    nothing_far_right(laid, x, y, size)
  } else {
    from_the_right(laid, x + 1, y)
    spec at = first_visit(laid, x + 1, y)
    if at < size {
      around_point(laid, at)
      same_all_round(laid, at)
    } else {
      never_passes(laid, x + 1, y, size)
      winding_changes(laid, size, x + 1, y)
    }
  }
}

spec fn first_visit(laid: Laid, x: Int, y: Int) -> Int {
  opaque

  claim 0 <= result <= laid.steps.size and every at in 0..result { not laid.is_at(at, x, y) }
  claim result == laid.steps.size or laid.is_at(result, x, y)

  for at in 0..laid.steps.size {
    if laid.is_at(at, x, y) { return at }
  }

  laid.steps.size
}

// A box's last row, and its last column, can be split off.
proof fn box_splits(laid: Laid, count: Int, left: Int, right: Int, top: Int, bottom: Int) {
  require 0 <= count <= laid.steps.size, left <= right, top <= bottom
  decreases count

  spec whole = laid.up_to(count, :box(left, right, top, bottom))
  claim if top < bottom {
    whole
      == laid.up_to(count, :box(left, right, top, bottom - 1))
        + laid.up_to(count, :box(left, right, bottom - 1, bottom))
  }

  claim if left < right {
    whole
      == laid.up_to(count, :box(left, right - 1, top, bottom))
        + laid.up_to(count, :box(right - 1, right, top, bottom))
  }

  claim if left == right or top == bottom { whole == 0 }

  if count > 0 { box_splits(laid, count - 1, left, right, top, bottom) }
}

// A loop that doesn't have its inside on its right has no positive area in any box.
proof fn box_is_not_positive(laid: Laid, left: Int, right: Int, top: Int, bottom: Int) {
  require laid.is_loop(), laid.beside(0) != 1, left <= right, top <= bottom
  decreases right - left + bottom - top
  claim laid.total(:box(left, right, top, bottom)) <= 0

  box_splits(laid, laid.steps.size, left, right, top, bottom)
  if bottom > top + 1 {
    box_is_not_positive(laid, left, right, top, bottom - 1)
    box_is_not_positive(laid, left, right, bottom - 1, bottom)
  } else if right > left + 1 {
    box_is_not_positive(laid, left, right - 1, top, bottom)
    box_is_not_positive(laid, right - 1, right, top, bottom)
  } else {
    from_the_right(laid, left, top)
  }
}

spec fn Laid.surroundings(self) -> Gauge {
  :box(@x - @steps.size, @x + @steps.size, @y - @steps.size, @y + @steps.size)
}

proof fn box_has_area(laid: Laid, count: Int) {
  require 0 <= count <= laid.steps.size
  decreases count

  spec (area, down) = (path.area_after(laid.steps, count), path.y_after(laid.steps, count))
  claim laid.up_to(count, laid.surroundings()) == area + laid.steps.size * down
  claim laid.up_to(count, :area) == area + laid.x * down

  if count > 0 {
    box_has_area(laid, count - 1)
    path.stays_near(laid.steps, count - 1)
  }
}

proof fn winds_once(laid: Laid, x: Int, y: Int) {
  require laid.is_loop(), path.area(laid.steps) > 0
  claim laid.winding(x, y) == Int(laid.covers(x, y))
  claim laid.beside(0) == 1

  spec size = laid.steps.size
  box_has_area(laid, size)
  if laid.beside(0) != 1 {
    box_is_not_positive(laid, laid.x - size, laid.x + size, laid.y - size, laid.y + size)
  }

  from_the_right(laid, x, y)
  winding_is_odd_inside(laid, size, x, y)
}
