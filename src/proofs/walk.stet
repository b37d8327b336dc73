part of walk

proof fn table_is_right(steps: u8) {
  spec a = word.step_at(steps, 0)
  spec b = word.step_at(steps, 1)
  spec c = word.step_at(steps, 2)
  spec d = word.step_at(steps, 3)
  claim groups[steps].x == x_change(a) + x_change(b) + x_change(c) + x_change(d)
  claim groups[steps].y == y_change(a) + y_change(b) + y_change(c) + y_change(d)
  claim groups[steps].area
    == x_change(a) * y_change(b)
      + (x_change(a) + x_change(b)) * y_change(c)
      + (x_change(a) + x_change(b) + x_change(c)) * y_change(d)
}

proof fn one_more_step(words: [u64], at: Int) {
  require 0 <= at < words.size * lanes, words.size <= 1 << 48

  spec step = chain.step_in(words, at)
  claim x_after(words, at + 1) == x_after(words, at) + x_change(step)
  claim y_after(words, at + 1) == y_after(words, at) + y_change(step)
  claim area_after(words, at + 1) == area_after(words, at) + x_after(words, at) * y_change(step)
}

proof fn group_walks_on(words: [u64], index: Int, byte: Int) {
  require 0 <= index < words.size, 0 <= byte < 8, words.size <= 1 << 48

  spec at = index * lanes + byte * 4
  spec steps = word.byte_at(words[index], byte)
  spec group = groups[steps]
  claim x_after(words, at + 4) == x_after(words, at) + group.x
  claim y_after(words, at + 4) == y_after(words, at) + group.y
  claim area_after(words, at + 4)
    == area_after(words, at) + x_after(words, at) * group.y + group.area

  prove chain.step_in(words, at) == word.step_at(steps, 0)
  prove chain.step_in(words, at + 1) == word.step_at(steps, 1)
  prove chain.step_in(words, at + 2) == word.step_at(steps, 2)
  prove chain.step_in(words, at + 3) == word.step_at(steps, 3)
  table_is_right(steps)
  one_more_step(words, at)
  one_more_step(words, at + 1)
  one_more_step(words, at + 2)
  one_more_step(words, at + 3)
}

proof fn spare_lanes_go_east(chain: Chain, count: Int) {
  require chain.size <= count <= chain.words.size * lanes
  claim x_after(chain.words, count) == x_after(chain.words, chain.size) + count - chain.size
  claim y_after(chain.words, count) == y_after(chain.words, chain.size)
  claim area_after(chain.words, count) == area_after(chain.words, chain.size)

  if count > chain.size { spare_lanes_go_east(chain, count - 1) }
}
