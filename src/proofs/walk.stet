part of walk

proof fn table_is_right(steps: u8) {
  spec a = word.step_at(steps, 0)
  spec b = word.step_at(steps, 1)
  spec c = word.step_at(steps, 2)
  spec d = word.step_at(steps, 3)
  claim groups[steps].x == x_change(a) + x_change(b) + x_change(c) + x_change(d)
  claim groups[steps].y == y_change(a) + y_change(b) + y_change(c) + y_change(d)
  claim groups[steps].area
    == x_change(a) * y_change(b)
      + (x_change(a) + x_change(b)) * y_change(c)
      + (x_change(a) + x_change(b) + x_change(c)) * y_change(d)
}

proof fn group_walks_on(chain: Chain, index: Int, byte: Int) {
  require 0 <= index < chain.words.size, 0 <= byte < 8

  spec walked = chain.all_lanes()
  spec at = index * lanes + byte * 4
  spec steps = word.byte_at(chain.words[index], byte)
  spec group = groups[steps]
  claim x_after(walked, at + 4) == x_after(walked, at) + group.x
  claim y_after(walked, at + 4) == y_after(walked, at) + group.y
  claim area_after(walked, at + 4)
    == area_after(walked, at) + x_after(walked, at) * group.y + group.area

  prove walked[at] == word.step_at(steps, 0)
  prove walked[at + 1] == word.step_at(steps, 1)
  prove walked[at + 2] == word.step_at(steps, 2)
  prove walked[at + 3] == word.step_at(steps, 3)
  table_is_right(steps)
  path.one_more_step(walked, at)
  path.one_more_step(walked, at + 1)
  path.one_more_step(walked, at + 2)
  path.one_more_step(walked, at + 3)
}

proof fn spare_lanes_go_east(chain: Chain, count: Int) {
  require chain.size <= count <= chain.words.size * lanes

  spec walked = chain.all_lanes()
  claim x_after(walked, count) == x_after(chain.steps(), chain.size) + count - chain.size
  claim y_after(walked, count) == y_after(chain.steps(), chain.size)
  claim area_after(walked, count) == area_after(chain.steps(), chain.size)

  if count > chain.size {
    spare_lanes_go_east(chain, count - 1)
  } else {
    path.moves_alike(walked, 0, chain.steps(), count, 0)
  }
}
