// Lemmas about walking a path, turned, shifted or backwards.
part of path

pub proof fn one_more_step(steps: [Step], at: Int) {
  require 0 <= at < steps.size
  claim x_after(steps, at + 1) == x_after(steps, at) + dx(steps[at])
  claim y_after(steps, at + 1) == y_after(steps, at) + dy(steps[at])
  claim area_after(steps, at + 1) == area_after(steps, at) + x_after(steps, at) * dy(steps[at])
}

// From `start` on, `whole` takes the first `count` steps of `part`, turned.
pub spec fn follows(whole: [Step], start: Int, part: [Step], count: Int, turns: Turns) -> Bool {
  0 <= start
    and 0 <= count <= part.size
    and start + count <= whole.size
    and every at in 0..count { whole[start + at] == (part[at] + turns) % 4 }
}

pub proof fn moves_alike(whole: [Step], start: Int, part: [Step], count: Int, turns: Turns) {
  require follows(whole, start, part, count, turns)
  decreases count

  spec x = x_after(part, count)
  spec y = y_after(part, count)
  claim x_after(whole, start + count) == x_after(whole, start) + turned_x(x, y, turns)
  claim y_after(whole, start + count) == y_after(whole, start) + turned_y(x, y, turns)

  if count > 0 { moves_alike(whole, start, part, count - 1, turns) }
}

pub proof fn sweeps_alike(whole: [Step], start: Int, part: [Step], count: Int, turns: Turns) {
  require follows(whole, start, part, count, turns)
  decreases count

  spec x = x_after(part, count)
  spec y = y_after(part, count)
  claim area_after(whole, start + count)
    == area_after(whole, start)
      + x_after(whole, start) * turned_y(x, y, turns)
      + area_after(part, count)
      - if turns % 2 == 1 { x * y } else { 0 }

  if count > 0 {
    sweeps_alike(whole, start, part, count - 1, turns)
    moves_alike(whole, start, part, count - 1, turns)
    one_more_step(whole, start + count - 1)
  }
}

pub proof fn stays_near(steps: [Step], count: Int) {
  require 0 <= count <= steps.size
  claim -count <= x_after(steps, count) <= count and -count <= y_after(steps, count) <= count
}

pub proof fn keys_of_keys(steps: [Step]) {
  claim key(key(steps)) == key(steps)
  claim mate_key(key(steps)) == mate_key(steps)
  claim key(mate_key(steps)) == mate_key(steps)
  claim mate_key(mate_key(steps)) == key(steps)
}

pub proof fn is_shortest_if_straight(steps: [Step], count: Int) {
  require 0 <= count <= steps.size
  decreases count
  claim x_after(steps, count) <= count
  claim x_after(steps, count) < count or every at in 0..count { steps[at] == east }

  if count > 0 { is_shortest_if_straight(steps, count - 1) }
}

pub proof fn walks_back(steps: [Step], count: Int) {
  require 0 <= count <= steps.size
  decreases count
  claim x_after(backwards(steps), count)
    == x_after(steps, steps.size - count) - x_after(steps, steps.size)
  claim y_after(backwards(steps), count)
    == y_after(steps, steps.size - count) - y_after(steps, steps.size)

  if count > 0 { walks_back(steps, count - 1) }
}

pub proof fn goes_straight(steps: [Step], count: Int) {
  require is_straight(steps), steps.size > 0, 0 <= count <= steps.size
  decreases count
  claim x_after(steps, count) == turned_x(count, 0, steps[0])
  claim y_after(steps, count) == turned_y(count, 0, steps[0])

  if count > 0 { goes_straight(steps, count - 1) }
}
