// Finds where pieces are narrowest.
//
// The search takes an outline's pairs of points in blocks, and halves any block that it can't rule
// out. A point is only one step from the next, so a block's middle pair says much about the rest.
import parallel
import ./chain { Chain }
import ./chord
import ./contour { Contour, are_opposite, dot }
import ./path
import ./word { Step }

part proofs/necks

// The shorter way round between a neck's ends is at least this many times its width.
const detour = 4

// A neck's ends are two of its outline's points. Its width is kept squared, so that it's exact.
pub data Neck { first: Int, second: Int, width_squared: Int }

spec fn Neck.is_on(self, steps: [Step]) -> Bool {
  chord.is_neck(steps, @first, @second)
    and @width_squared == chord.width_squared(steps, @first, @second)
}

// These points make a neck that's narrower, or as narrow with a lower first point, or else second.
spec fn Neck.loses_to(self, steps: [Step], first: Int, second: Int) -> Bool {
  other = chord.width_squared(steps, first, second)
  wins_tie = first < @first or (first == @first and second < @second)
  chord.is_neck(steps, first, second)
    and (other < @width_squared or (other == @width_squared and wins_tie))
}

// This is what trying every pair of points gives.
pub spec fn Neck.is_narrowest_on(self, steps: [Step]) -> Bool {
  @is_on(steps) and every first in 0..steps.size {
    every second in 0..steps.size { not @loses_to(steps, first, second) }
  }
}

// Returns a piece's narrowest neck, if it has one that's narrower than `limit`.
pub fn narrowest(outline: Chain, limit: Size) -> Neck? {
  require outline.size > 0
  claim (result is none) == chord.has_no_neck_under(outline.steps(), limit)
  claim if result is some(neck) { neck.is_narrowest_on(outline.steps()) }

  contour = Contour.of(outline)
  all = Run { low: 0, high: outline.size - 1 }
  pairs = Block.of(contour, all, all)

  // Rough searches come first, each finer than the last. Without a narrow neck to go by, the exact
  // one could be led far among wide lines that graze a socket, which are slow to tell apart.
  var best = Best.limit(limit), grain = limit / grains_per_limit
  while grain >= finest_grain {
    invariant best.is_as_good_as(:limit(limit), contour.steps)

    search_roughly(contour, pairs, grain, edit best)
    grain /= refinement
  }

  search_exactly(contour, pairs, edit best)
  match best {
    :limit(_) => none
    :found(neck, _) => neck
  }
}

// These only affect the speed, which test/necks.sh checks. The first grain goes by the limit, so
// that a small limit, which rules out wide lines by itself, gets no rough search. With an outline's
// whole length for the limit, the grain is small beside a knob's stem.
const grains_per_limit = 1024

// Each grain is this many times finer than the last, so that there are only a few rough searches.
const refinement = 8

// A search that's any finer would repeat most of the exact one's work.
const finest_grain = 8

// A piece's narrowest neck. The piece is named by its index.
pub data Finding { piece: Int, neck: Neck }

pub spec fn Finding.is_among(self, outlines: [Chain]) -> Bool {
  0 <= @piece < outlines.size and @neck.is_narrowest_on(outlines[@piece].steps())
}

// Returns a finding for each piece that has a neck, narrowest first, and then in the pieces' order.
pub fn measure(outlines: [Chain]) -> List<Finding> {
  claim every finding in result { finding.is_among(outlines) }
  claim every piece, outline in outlines {
    chord.has_no_neck(outline.steps()) or any finding in result { finding.piece == piece }
  }

  // A piece has only one narrowest neck, so this also means that none is listed twice.
  claim every at in 1..result.size {
    spec (one, other) = (result[at - 1], result[at])
    (one.neck.width_squared, one.piece) < (other.neck.width_squared, other.piece)
  }

  found = parallel.map(outlines, outline => narrowest(outline, limit: outline.size))
  var findings = List<Finding>()
  for piece, narrowest_neck in found {
    invariant every done in 0..piece {
      chord.has_no_neck(outlines[done].steps()) or any finding in findings { finding.piece == done }
    }

    invariant every at, finding in findings {
      finding.piece < piece and every earlier in findings[..at] { earlier.piece < finding.piece }
    }

    proof chord.no_neck_is_as_long_as_its_outline(outlines[piece].steps())
    if narrowest_neck is some(neck) { findings.push(Finding { piece, neck }) }
  }

  findings.sorted_by(finding => (finding.neck.width_squared, finding.piece))
}

pub fn under(findings: [Finding], limit: Size) -> List<Finding> {
  findings.filter(finding => finding.neck.width_squared < limit * limit)
}

// Any two of an outline's points, which may or may not make a neck.
data Pair { first: Int, second: Int, width_squared: Int }

inline fn Pair.of(contour: Contour, first: Int, second: Int) -> Pair {
  gap = contour.gap(first, second)
  Pair { first, second, width_squared: dot(gap, gap) }
}

inline fn Pair.way_round(self, contour: Contour) -> Int {
  min(@second - @first, contour.size() - (@second - @first))
}

// What a pair has to beat: the limit at first, and then the narrowest neck so far. Its width
// is rounded down, and is kept because a square root for every block would be slow.
type Best = limit(Size) | found(Neck, width: Size)

inline fn Best.is_beaten_by(self, pair: Pair) -> Bool {
  match self {
    :limit(width) => pair.width_squared < width * width
    :found(neck, _) =>
      (pair.width_squared, pair.first, pair.second) < (neck.width_squared, neck.first, neck.second)
  }
}

inline fn Best.width(self) -> Int {
  match self {
    :limit(width) => width
    :found(_, width) => width
  }
}

// The points from `low` to `high`, including both.
data Run { low: Int, high: Int }

inline fn Run.middle(self) -> Int { (@low + @high) / 2 }

// No point of a run is more steps than this from its middle.
inline fn Run.reach(self) -> Int { @high - @middle() }

inline fn Run.lower(self) -> Run { Run { low: @low, high: @middle() } }

inline fn Run.upper(self) -> Run { Run { low: @middle() + 1, high: @high } }

// The pairs that have a point from each run, and whose first point is the smaller.
data Block { firsts: Run, seconds: Run, middle: Pair }

inline fn Block.of(contour: Contour, firsts: Run, seconds: Run) -> Block {
  Block { firsts, seconds, middle: Pair.of(contour, firsts.middle(), seconds.middle()) }
}

inline fn Block.reach(self) -> Int { @firsts.reach() + @seconds.reach() }

// Splits the longer run. The half with the narrower middle comes first, since the sooner a narrow
// neck is found, the more it rules out.
inline fn Block.halves(self, contour: Contour) -> (Block, Block) {
  (lower, upper) = if @firsts.reach() >= @seconds.reach() {
    (Block.of(contour, @firsts.lower(), @seconds), Block.of(contour, @firsts.upper(), @seconds))
  } else {
    (Block.of(contour, @firsts, @seconds.lower()), Block.of(contour, @firsts, @seconds.upper()))
  }

  is_lower_nearer = lower.middle.width_squared <= upper.middle.width_squared
  if is_lower_nearer { (lower, upper) } else { (upper, lower) }
}

// Replaces `best` with the block's narrowest neck, if that beats it.
fn search_exactly(contour: Contour, block: Block, edit best: Best) {
  proved require block.is_on(contour.steps) and best.has_its_width()
  claim best.is_as_good_as(old best, contour.steps) and best.holds_in(contour.steps, block)

  if is_hopeless(contour, block, best) { return }
  if block.reach() == 0 { return try_pair(contour, block.middle, edit best) }
  if is_worth_scanning(contour, block, best) and is_crossed(contour, block) { return }
  (nearer, farther) = block.halves(contour)
  search_exactly(contour, nearer, edit best)
  search_exactly(contour, farther, edit best)
}

// May replace `best` with some neck that beats it. A block whose reach is no more than `grain` only
// has its middle pair tried, so a narrower neck may be missed.
fn search_roughly(contour: Contour, block: Block, grain: Size, edit best: Best) {
  proved require block.is_on(contour.steps) and best.has_its_width()
  claim best.is_as_good_as(old best, contour.steps)

  if is_hopeless(contour, block, best) { return }
  if block.reach() <= grain { return try_pair(contour, block.middle, edit best) }
  if is_worth_scanning(contour, block, best) and is_crossed(contour, block) { return }
  (nearer, farther) = block.halves(contour)
  search_roughly(contour, nearer, grain, edit best)
  search_roughly(contour, farther, grain, edit best)
}

inline fn try_pair(contour: Contour, pair: Pair, edit best: Best) {
  proved require pair.width_squared == chord.width_squared(contour.steps, pair.first, pair.second)
  claim best.is_as_good_as(old best, contour.steps)
  claim not best.loses_to(contour.steps, pair.first, pair.second)

  Pair { first, second, width_squared } = pair
  is_better = could_beat(contour, pair, best) and contour.is_inside(first, second)
  if is_better {
    best = :found(Neck { first, second, width_squared }, width_squared.isqrt())
  }
}

// A pair is a neck that beats `best`, so long as its line is inside the piece.
inline fn could_beat(contour: Contour, pair: Pair, best: Best) -> Bool {
  way = pair.way_round(contour)
  best.is_beaten_by(pair)
    and pair.first < pair.second
    and pair.width_squared <= way * way / (detour * detour)
}

// One of the three quick rules shows that no pair in the block is a neck that beats `best`.
inline fn is_hopeless(contour: Contour, block: Block, best: Best) -> Bool {
  proved require block.is_on(contour.steps) and best.has_its_width()
  claim if result { best.holds_in(contour.steps, block) }

  is_direct(contour, block) or is_too_wide(contour, block, best) or is_outside(contour, block)
}

// The outline never doubles back from the block's first point to its last, so it makes no detour.
inline fn is_direct(contour: Contour, block: Block) -> Bool {
  proved require block.is_on(contour.steps)
  claim if result { block.has_no_neck(contour.steps) } by { direct_block(contour.steps, block) }

  contour.distance(block.firsts.low, block.seconds.high) >= block.seconds.high - block.firsts.low
}

// Every pair is wider than `best`, or too wide for its way round.
inline fn is_too_wide(contour: Contour, block: Block, best: Best) -> Bool {
  proved require block.is_on(contour.steps) and best.has_its_width()
  claim if result { best.holds_in(contour.steps, block) }

  longest_way = block.middle.way_round(contour) + block.reach()
  too_wide = min(best.width(), longest_way / detour) + 1
  enough = too_wide + block.reach()
  proof wide_block(contour.steps, block, best, too_wide)
  block.middle.width_squared >= enough * enough
}

// Every pair closes a socket. A step at either end of a line sweeps less area than its length.
inline fn is_outside(contour: Contour, block: Block) -> Bool {
  proved require block.is_on(contour.steps)
  claim if result { block.has_no_neck(contour.steps) } by { outside_block(contour.steps, block) }

  middle = block.middle
  most_per_step = contour.longer_gap(middle.first, middle.second) + block.reach()
  contour.lesser_area(middle.first, middle.second) + block.reach() * most_per_step <= 0
}

// `is_crossed` goes all round the outline. That doesn't pay for a small block, or for one that the
// quicker rules are likely to finish off.
inline fn is_worth_scanning(contour: Contour, block: Block, best: Best) -> Bool {
  middle = block.middle
  block.reach() >= least_scanned_reach
    and could_beat(contour, middle, best)
    and contour.lesser_area(middle.first, middle.second) > 0
}

const least_scanned_reach = 32

// The outline crosses every pair's line, as a socket does that lies between the block's two runs.
// This looks for a stretch that goes from one side of all those lines to the other, between their
// ends.
fn is_crossed(contour: Contour, block: Block) -> Bool {
  proved require block.is_on(contour.steps)
  claim if result { block.has_no_neck(contour.steps) }

  middle = block.middle
  if contour.distance(middle.first, middle.second) <= 2 * block.reach() { return false }

  // These are the last point that was found to be clear of all the lines, and its side, if any.
  var clear = 0, clear_side = 0
  var at = 0
  while at <= contour.size() {
    invariant 0 <= clear <= at
    invariant if clear_side != 0 {
      clear_side == chord.side(contour.steps, middle.first, middle.second, clear)
        and block.is_clear_of(contour.steps, clear)
    }

    (side, margin) =
      (contour.side(middle.first, middle.second, at), side_margin(contour, block, at))
    if side.abs() > margin {
      stretch = Run { low: clear, high: at }
      if are_opposite(clear_side, side) and is_between(contour, block, stretch) {
        proof crossed_block(contour.steps, block, stretch)
        return true
      }

      (clear, clear_side) = (at, side)
    }

    // This many steps could at most reach the middle line, or get from there to the margin.
    at += max(max(side.abs(), margin) / contour.longer_gap(middle.first, middle.second), 1)
  }

  false
}

// The most by which point `at`'s side of any pair's line differs from its side of the middle one's.
inline fn side_margin(contour: Contour, block: Block, at: Int) -> Int {
  Block { firsts, seconds, middle } = block
  firsts.reach() * contour.longer_gap(at, middle.second)
    + seconds.reach() * (contour.longer_gap(at, middle.first) + firsts.reach())
}

// All of a stretch is nearer to both points of every pair than those are to each other.
inline fn is_between(contour: Contour, block: Block, stretch: Run) -> Bool {
  middle = block.middle
  farther = max(
    contour.distance(middle.first, stretch.middle()),
    contour.distance(middle.second, stretch.middle()),
  )
  farther + stretch.reach() + 2 * block.reach() < contour.distance(middle.first, middle.second)
}
