// Why a block of pairs can be ruled out by its ends or its middle.
part of necks

spec fn Block.is_on(self, steps: [Step]) -> Bool {
  0 <= @firsts.low <= @firsts.high < steps.size and 0 <= @seconds.low <= @seconds.high < steps.size
}

spec fn Block.has_no_neck(self, steps: [Step]) -> Bool {
  every first in @firsts.low..@firsts.high + 1 {
    every second in @seconds.low..@seconds.high + 1 { not chord.is_neck(steps, first, second) }
  }
}

spec fn Neck.holds_in(self, steps: [Step], block: Block) -> Bool {
  every first in block.firsts.low..block.firsts.high + 1 {
    every second in block.seconds.low..block.seconds.high + 1 {
      not @loses_to(steps, first, second)
    }
  }
}

spec fn Run.center(self) -> Int { (@low + @high) / 2 }

proof fn direct_block(steps: [Step], block: Block) {
  spec (low, high) = (block.firsts.low, block.seconds.high)

  require block.is_on(steps), chord.distance(steps, low, high) >= high - low

  claim block.has_no_neck(steps)

  prove every first in low..block.firsts.high + 1 {
    every second in block.seconds.low..high + 1 { not chord.is_neck(steps, first, second) }
  } by {
    if first < second { chord.direct_has_no_neck(steps, low, high, first, second) }
  }
}

proof fn wide_block(steps: [Step], block: Block, best: Neck, width: Int) {
  spec (from, to) = (block.firsts.center(), block.seconds.center())
  spec reach = block.firsts.high - from + block.seconds.high - to

  require block.is_on(steps)
  require (width >= 0 and best.width_squared < width * width)
    or chord.way_round(steps, from, to) + reach < 4 * width

  spec is_wide = chord.width_squared(steps, from, to) >= (width + reach) * (width + reach)
  claim if is_wide { best.holds_in(steps, block) }

  if is_wide {
    prove every first in block.firsts.low..block.firsts.high + 1 {
      every second in block.seconds.low..block.seconds.high + 1 {
        not best.loses_to(steps, first, second)
      }
    } by {
      if chord.is_neck(steps, first, second) {
        prove 0 < chord.way_round(steps, first, second) <= chord.way_round(steps, from, to) + reach
        chord.stays_wide(steps, from, to, first, second, reach, width)
      }
    }
  }
}

proof fn outside_block(steps: [Step], block: Block) {
  spec (from, to) = (block.firsts.center(), block.seconds.center())
  spec reach = block.firsts.high - from + block.seconds.high - to
  spec most = max(chord.across(steps, from, to).abs(), chord.down(steps, from, to).abs()) + reach
  spec area = chord.part_area(steps, from, to)

  require block.is_on(steps), min(area, 2 * path.area(steps) - area) + reach * most <= 0

  claim block.has_no_neck(steps)

  prove every first in block.firsts.low..block.firsts.high + 1 {
    every second in block.seconds.low..block.seconds.high + 1 {
      not chord.is_neck(steps, first, second)
    }
  } by {
    chord.area_changes_slowly(steps, from, to, first, second, reach, most)
  }
}
