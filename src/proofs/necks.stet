// Why a block of pairs can be ruled out by its ends, its middle or a stretch that crosses it.
part of necks

spec fn Block.is_on(self, steps: [Step]) -> Bool {
  0 <= @firsts.low <= @firsts.high < steps.size
    and 0 <= @seconds.low <= @seconds.high < steps.size
    and @middle.first == @firsts.center()
    and @middle.second == @seconds.center()
    and @middle.width_squared == chord.width_squared(steps, @middle.first, @middle.second)
}

spec fn Block.has_no_neck(self, steps: [Step]) -> Bool {
  every first in @firsts.low..@firsts.high + 1 {
    every second in @seconds.low..@seconds.high + 1 { not chord.is_neck(steps, first, second) }
  }
}

spec fn Best.width_squared(self) -> Int {
  match self {
    :limit(width) => width * width
    :found(neck, _) => neck.width_squared
  }
}

spec fn Best.loses_to(self, steps: [Step], first: Int, second: Int) -> Bool {
  match self {
    :limit(width) => chord.is_neck(steps, first, second)
      and chord.width_squared(steps, first, second) < width * width
    :found(neck, _) => neck.loses_to(steps, first, second)
  }
}

spec fn Best.has_its_width(self) -> Bool {
  if self is :found(neck, width) { neck.width_squared < (width + 1) * (width + 1) }
}

// It's the same as an earlier best, or a real neck that beats it.
spec fn Best.is_as_good_as(self, earlier: Best, steps: [Step]) -> Bool {
  self == earlier
    or (self is :found(neck, _)
      and neck.is_on(steps)
      and @has_its_width()
      and earlier.loses_to(steps, neck.first, neck.second))
}

spec fn Best.holds_in(self, steps: [Step], block: Block) -> Bool {
  every first in block.firsts.low..block.firsts.high + 1 {
    every second in block.seconds.low..block.seconds.high + 1 {
      not @loses_to(steps, first, second)
    }
  }
}

spec fn Run.center(self) -> Int { (@low + @high) / 2 }

proof fn direct_block(steps: [Step], block: Block) {
  spec (low, high) = (block.firsts.low, block.seconds.high)

  require block.is_on(steps), chord.distance(steps, low, high) >= high - low

  claim block.has_no_neck(steps)

  prove every first in low..block.firsts.high + 1 {
    every second in block.seconds.low..high + 1 { not chord.is_neck(steps, first, second) }
  } by {
    if first < second { chord.direct_has_no_neck(steps, low, high, first, second) }
  }
}

proof fn wide_block(steps: [Step], block: Block, best: Best, width: Int) {
  spec (from, to) = (block.firsts.center(), block.seconds.center())
  spec reach = block.firsts.high - from + block.seconds.high - to

  require block.is_on(steps)
  require (width >= 0 and best.width_squared() < width * width)
    or chord.way_round(steps, from, to) + reach < 4 * width

  spec is_wide = chord.width_squared(steps, from, to) >= (width + reach) * (width + reach)
  claim if is_wide { best.holds_in(steps, block) }

  if is_wide {
    prove every first in block.firsts.low..block.firsts.high + 1 {
      every second in block.seconds.low..block.seconds.high + 1 {
        not best.loses_to(steps, first, second)
      }
    } by {
      if chord.is_neck(steps, first, second) {
        prove 0 < chord.way_round(steps, first, second) <= chord.way_round(steps, from, to) + reach
        chord.stays_wide(steps, from, to, first, second, reach, width)
      }
    }
  }
}

proof fn outside_block(steps: [Step], block: Block) {
  spec (from, to) = (block.firsts.center(), block.seconds.center())
  spec reach = block.firsts.high - from + block.seconds.high - to
  spec most = max(chord.across(steps, from, to).abs(), chord.down(steps, from, to).abs()) + reach
  spec area = chord.part_area(steps, from, to)

  require block.is_on(steps), min(area, 2 * path.area(steps) - area) + reach * most <= 0

  claim block.has_no_neck(steps)

  prove every first in block.firsts.low..block.firsts.high + 1 {
    every second in block.seconds.low..block.seconds.high + 1 {
      not chord.is_neck(steps, first, second)
    }
  } by {
    chord.area_changes_slowly(steps, from, to, first, second, reach, most)
  }
}

// Point `at` is on the same side of every pair's line as it is of the middle one's.
spec fn Block.is_clear_of(self, steps: [Step], at: Int) -> Bool {
  (from, to) = (@firsts.center(), @seconds.center())
  (first_reach, second_reach) = (@firsts.high - from, @seconds.high - to)
  chord.side(steps, from, to, at).abs()
    > first_reach * chord.longer_gap(steps, at, to)
      + second_reach * (chord.longer_gap(steps, at, from) + first_reach)
}

proof fn crossed_block(steps: [Step], block: Block, stretch: Run) {
  spec (from, to) = (block.firsts.center(), block.seconds.center())
  spec (first_reach, second_reach) = (block.firsts.high - from, block.seconds.high - to)
  spec (low, middle, high) = (stretch.low, stretch.center(), stretch.high)

  require block.is_on(steps), 0 <= low <= high <= steps.size
  require block.is_clear_of(steps, low), block.is_clear_of(steps, high)
  require chord.are_opposite(chord.side(steps, from, to, low), chord.side(steps, from, to, high))
  require max(chord.distance(steps, from, middle), chord.distance(steps, to, middle))
      + (high - middle)
      + 2 * (first_reach + second_reach)
    < chord.distance(steps, from, to)

  claim block.has_no_neck(steps)

  prove every first in block.firsts.low..block.firsts.high + 1 {
    every second in block.seconds.low..block.seconds.high + 1 {
      not chord.is_neck(steps, first, second)
    }
  } by {
    chord.side_sways_little(steps, from, to, first, second, first_reach, second_reach, low)
    chord.side_sways_little(steps, from, to, first, second, first_reach, second_reach, high)
    chord.stays_amid(steps, from, to, first, second, first_reach + second_reach, low, middle, high)
    chord.crossed_is_no_neck(steps, first, second, low, high)
  }
}
