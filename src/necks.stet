// Finds where pieces are narrowest.
//
// The search takes an outline's pairs of points in blocks, and halves any block that it can't rule
// out. A point is only one step from the next, so a block's middle pair says much about the rest.
import parallel
import ./chain { Chain }
import ./chord
import ./contour { Contour, are_opposite, dot }
import ./path
import ./word { Step }

part proofs/necks

// The shorter way round between a neck's ends is at least this many times its width.
const detour = 4

// A neck's ends are two of its outline's points. Its width is kept squared, so that it's exact.
pub data Neck { first: Int, second: Int, width_squared: Int }

fn Neck.comes_before(self, other: Neck) -> Bool {
  (@width_squared, @first, @second) < (other.width_squared, other.first, other.second)
}

spec fn Neck.is_on(self, steps: [Step]) -> Bool {
  chord.is_neck(steps, @first, @second)
    and @width_squared == chord.width_squared(steps, @first, @second)
}

// These points make a neck that's narrower, or as narrow with a lower first point, or else second.
spec fn Neck.loses_to(self, steps: [Step], first: Int, second: Int) -> Bool {
  other = chord.width_squared(steps, first, second)
  wins_tie = first < @first or (first == @first and second < @second)
  chord.is_neck(steps, first, second)
    and (other < @width_squared or (other == @width_squared and wins_tie))
}

// This is what trying every pair of points gives.
pub spec fn Neck.is_narrowest_on(self, steps: [Step]) -> Bool {
  @is_on(steps) and every first in 0..steps.size {
    every second in 0..steps.size { not @loses_to(steps, first, second) }
  }
}

// Returns a piece's narrowest neck, if it has one that's narrower than `limit`.
pub fn narrowest(outline: Chain, limit: Size) -> Neck? {
  require outline.size > 0
  claim (result is none) == chord.has_no_neck_under(outline.steps(), limit)
  claim if result is some(neck) { neck.is_narrowest_on(outline.steps()) }

  // No neck that's as wide as this stand-in comes before it.
  stand_in = Neck { first: 0, second: 0, width_squared: limit * limit }
  all = Run { low: 0, high: outline.size - 1 }
  (contour, pairs) = (Contour.of(outline), Block { firsts: all, seconds: all })

  // Rough searches come first, each finer than the last. Without a narrow neck to go by, the exact
  // one could be led far among wide lines that graze a socket, which are slow to tell apart. A
  // small limit rules those out already.
  var best = stand_in, grain = limit / 1024
  while grain >= 8 {
    invariant best == stand_in or (best.is_on(contour.steps) and best.comes_before(stand_in))

    best = search(contour, pairs, grain, best)
    grain /= 8
  }

  best = search(contour, pairs, grain: 0, best)
  if best == stand_in { none } else { best }
}

// A piece's narrowest neck. The piece is named by its index.
pub data Finding { piece: Int, neck: Neck }

pub spec fn Finding.is_among(self, outlines: [Chain]) -> Bool {
  0 <= @piece < outlines.size and @neck.is_narrowest_on(outlines[@piece].steps())
}

// Returns a finding for each piece that has a neck, narrowest first, and then in the pieces' order.
pub fn measure(outlines: [Chain]) -> List<Finding> {
  claim every finding in result { finding.is_among(outlines) }
  claim every piece, outline in outlines {
    chord.has_no_neck(outline.steps()) or any finding in result { finding.piece == piece }
  }

  // A piece has only one narrowest neck, so this also means that none is listed twice.
  claim every at in 1..result.size {
    spec (one, other) = (result[at - 1], result[at])
    (one.neck.width_squared, one.piece) < (other.neck.width_squared, other.piece)
  }

  found = parallel.map(outlines, outline => narrowest(outline, limit: outline.size))
  var findings = List<Finding>()
  for piece, narrowest_neck in found {
    invariant every done in 0..piece {
      chord.has_no_neck(outlines[done].steps()) or any finding in findings { finding.piece == done }
    }

    invariant every at, finding in findings {
      finding.piece < piece and every earlier in findings[..at] { earlier.piece < finding.piece }
    }

    proof chord.no_neck_is_as_long_as_its_outline(outlines[piece].steps())
    if narrowest_neck is some(neck) { findings.push(Finding { piece, neck }) }
  }

  findings.sorted_by(finding => (finding.neck.width_squared, finding.piece))
}

pub fn under(findings: [Finding], limit: Size) -> List<Finding> {
  findings.filter(finding => finding.neck.width_squared < limit * limit)
}

// The points from `low` to `high`, including both.
data Run { low: Int, high: Int }

inline fn Run.middle(self) -> Int { (@low + @high) / 2 }

// No point of a run is more steps than this from its middle.
inline fn Run.reach(self) -> Int { @high - @middle() }

// The pairs that have a point from each run, and whose first point is the smaller.
data Block { firsts: Run, seconds: Run }

inline fn Block.reach(self) -> Int { @firsts.reach() + @seconds.reach() }

// Splits the longer run.
inline fn Block.halves(self) -> (Block, Block) {
  var lower = self, upper = self
  if @firsts.reach() >= @seconds.reach() {
    (lower.firsts.high, upper.firsts.low) = (@firsts.middle(), @firsts.middle() + 1)
  } else {
    (lower.seconds.high, upper.seconds.low) = (@seconds.middle(), @seconds.middle() + 1)
  }

  (lower, upper)
}

// Returns whichever comes first, of `best` and the block's necks. A block whose reach is no more
// than `grain` only has its middle pair tried, so the answer is only exact if that's 0.
fn search(contour: Contour, block: Block, grain: Size, best: Neck) -> Neck {
  proved require block.is_on(contour.steps)
  claim result == best or (result.is_on(contour.steps) and result.comes_before(best))
  claim if grain == 0 { result.holds_in(contour.steps, block) }

  if is_direct(contour, block) or is_too_wide(contour, block, best) or is_outside(contour, block) {
    return best
  }

  if block.reach() <= grain { return try_pair(contour, middle_pair(contour, block), best) }
  if is_worth_scanning(contour, block, best) and is_crossed(contour, block) { return best }

  // The sooner a narrow neck is found, the more it rules out.
  (lower, upper) = block.halves()
  is_lower_nearer =
    middle_pair(contour, lower).width_squared <= middle_pair(contour, upper).width_squared
  (nearer, farther) = if is_lower_nearer { (lower, upper) } else { (upper, lower) }
  search(contour, farther, grain, search(contour, nearer, grain, best))
}

inline fn middle_pair(contour: Contour, block: Block) -> Neck {
  (first, second) = (block.firsts.middle(), block.seconds.middle())
  gap = contour.gap(first, second)
  Neck { first, second, width_squared: dot(gap, gap) }
}

fn try_pair(contour: Contour, pair: Neck, best: Neck) -> Neck {
  proved require pair.width_squared == chord.width_squared(contour.steps, pair.first, pair.second)
  claim result == best or (result.is_on(contour.steps) and result.comes_before(best))
  claim not result.loses_to(contour.steps, pair.first, pair.second)

  is_better = could_beat(contour, pair, best) and contour.is_inside(pair.first, pair.second)
  if is_better { pair } else { best }
}

// A pair is a neck that comes before `best`, unless the outline touches its line.
inline fn could_beat(contour: Contour, pair: Neck, best: Neck) -> Bool {
  way = way_round(contour, pair.first, pair.second)
  pair.comes_before(best)
    and pair.first < pair.second
    and pair.width_squared <= way * way / (detour * detour)
    and contour.lesser_area(pair.first, pair.second) > 0
}

inline fn way_round(contour: Contour, first: Int, second: Int) -> Int {
  min(second - first, contour.size() - (second - first))
}

// The outline never doubles back from the block's first point to its last, so it makes no detour.
inline fn is_direct(contour: Contour, block: Block) -> Bool {
  proved require block.is_on(contour.steps)
  claim if result { block.has_no_neck(contour.steps) } by { direct_block(contour.steps, block) }

  contour.distance(block.firsts.low, block.seconds.high) >= block.seconds.high - block.firsts.low
}

// Every pair is wider than `best`, or too wide for its way round.
inline fn is_too_wide(contour: Contour, block: Block, best: Neck) -> Bool {
  proved require block.is_on(contour.steps)
  claim if result { best.holds_in(contour.steps, block) }

  (first, second) = (block.firsts.middle(), block.seconds.middle())
  longest_way = way_round(contour, first, second) + block.reach()
  too_wide = min(best.width_squared.isqrt(), longest_way / detour) + 1
  (gap, enough) = (contour.gap(first, second), too_wide + block.reach())
  proof wide_block(contour.steps, block, best, too_wide)
  dot(gap, gap) >= enough * enough
}

// Every pair closes a socket. A step at either end of a line sweeps less area than its length.
inline fn is_outside(contour: Contour, block: Block) -> Bool {
  proved require block.is_on(contour.steps)
  claim if result { block.has_no_neck(contour.steps) } by { outside_block(contour.steps, block) }

  (first, second) = (block.firsts.middle(), block.seconds.middle())
  most_per_step = contour.extent(first, second) + block.reach()
  contour.lesser_area(first, second) + block.reach() * most_per_step <= 0
}

// `is_crossed` goes all round the outline. That doesn't pay for a small block, or for one that the
// quicker rules are likely to finish off.
inline fn is_worth_scanning(contour: Contour, block: Block, best: Neck) -> Bool {
  block.reach() >= least_scanned_reach and could_beat(contour, middle_pair(contour, block), best)
}

const least_scanned_reach = 32

// The outline crosses every pair's line, as a socket does that lies between the block's two runs.
// This looks for a stretch that goes from one side of all those lines to the other, between their
// ends.
fn is_crossed(contour: Contour, block: Block) -> Bool {
  proved require block.is_on(contour.steps)
  claim if result { block.has_no_neck(contour.steps) }

  (first, second) = (block.firsts.middle(), block.seconds.middle())
  if contour.distance(first, second) <= 2 * block.reach() { return false }

  // These are the last point that was found to be clear of all the lines, and its side, if any.
  var clear = 0, clear_side = 0
  var at = 0
  while at <= contour.size() {
    invariant 0 <= clear <= at
    invariant if clear_side != 0 {
      clear_side == chord.side(contour.steps, first, second, clear)
        and block.is_clear_of(contour.steps, clear)
    }

    (side, margin) = (contour.side(first, second, at), side_margin(contour, block, at))
    if side.abs() > margin {
      stretch = Run { low: clear, high: at }
      if are_opposite(clear_side, side) and is_between(contour, block, stretch) {
        proof crossed_block(contour.steps, block, stretch)
        return true
      }

      (clear, clear_side) = (at, side)
    }

    // This many steps could at most reach the middle line, or get from there to the margin.
    at += max(max(side.abs(), margin) / contour.extent(first, second), 1)
  }

  false
}

// The most by which point `at`'s side of any pair's line differs from its side of the middle one's.
inline fn side_margin(contour: Contour, block: Block, at: Int) -> Int {
  (firsts, seconds) = (block.firsts, block.seconds)
  firsts.reach() * contour.extent(at, seconds.middle())
    + seconds.reach() * (contour.extent(at, firsts.middle()) + firsts.reach())
}

// All of a stretch is nearer to both points of every pair than those are to each other.
inline fn is_between(contour: Contour, block: Block, stretch: Run) -> Bool {
  (first, second) = (block.firsts.middle(), block.seconds.middle())
  farther =
    max(contour.distance(first, stretch.middle()), contour.distance(second, stretch.middle()))
  farther + stretch.reach() + 2 * block.reach() < contour.distance(first, second)
}
