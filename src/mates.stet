// Each edge's mate.

// What's known of an edge's mate: its number, or one of these.
pub type Mate = Int where it >= -2

pub const straight = -1
pub const unmatched = -2

// A mate is kept as the two halves of how far it is above `unmatched`. The high halves take no
// memory until some mate needs one.
pub type Mates { lows: List<u32> = [], highs: List<u32> = [] }
  claim @highs.size <= @lows.size

pub spec fn Mates.list(self) -> [Int] {
  opaque

  claim result.size == @lows.size
  claim every edge in 0..result.size {
    result[edge] == (@highs.get(edge) else 0) * (1 << 32) + @lows[edge] + unmatched
  }

  range_list(0, @lows.size)
    .map(edge => (@highs.get(edge) else 0) * (1 << 32) + @lows[edge] + unmatched)
}

pub fn Mates.new() -> Mates { Mates {} }

pub inline fn Mates.size(self) -> Size { @lows.size }

pub fn Mates.reserve(edit self, more: Size) {
  claim @list() == (old self).list()

  @lows.reserve(more)
}

// Adds some straight edges.
pub fn Mates.grow_by(edit self, count: Size) {
  claim @size() == (old self).size() + count
  claim every edge, mate in @list() { mate == ((old self).list().get(edge) else straight) }

  @lows.grow_by(count, u32(straight - unmatched))
}

pub inline fn Mates.prefetch(self, edge: Int) { @lows.prefetch(edge) }

pub inline fn Mates.of(self, edge: Int) -> Mate {
  claim 0 <= edge < @size() and result == @list()[edge]

  high = if edge < @highs.size { Int(@highs[edge]) << 32 } else { 0 }
  high + @lows[edge] + unmatched
}

pub inline fn Mates.set(edit self, edge: Int, mate: Mate) {
  claim 0 <= edge < (old self).size() and @list() == (old self).list().with_item_at(edge, mate)

  kept = mate - unmatched
  @lows[edge] = u32(kept & 0xffff_ffff)
  if kept >> 32 != 0 or edge < @highs.size {
    @highs.grow_to(edge + 1, 0)
    @highs[edge] = u32(kept >> 32)
  }
}

pub fn Mates.unmatched_edges(self) -> List<Int> {
  var edges = List<Int>()
  if not @lows.has(0) { return edges }
  for edge in 0..@size() {
    if @of(edge) == unmatched { edges.push(edge) }
  }

  edges
}
