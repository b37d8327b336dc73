// Finds each edge's mate, by looking up its pattern and comparing words. Edges are known by number,
// and straight ones are left out.
import ./index { Index }
import ./pattern { Pattern, Patterns, Side }

// What's known of an edge's mate: its number, or one of these.
pub type Mate = Int where it >= -2

pub const straight = -1
pub const unmatched = -2

// A pattern is kept in one or more cells, so that most can be copied and compared in one go.
const words_per_cell = 4

data Cell { head: u64, words: [u64; words_per_cell] }

// A head has the number of the edge that the pattern came from, and these flags below it.
const has_more: u64 = 1  // The pattern goes on in the next cell.
const is_back: u64 = 2
const is_both: u64 = 4
const is_matched: u64 = 8
const flag_bits = 4

inline fn head_of(edge: Size, side: Side) -> u64 {
  (u64(edge) << flag_bits) | (u64(side is :back) * is_back) | (u64(side is :both) * is_both)
}

inline fn edge_of(head: u64) -> Int { Int(head >> flag_bits) }

// The patterns of some edges, in order, ready to be looked up.
pub type Cards { cells: List<Cell> = [], hashes: List<u64> = [] }

pub fn Cards.new(expected: Size) -> Cards {
  var cards = Cards {}
  cards.cells.reserve(expected)
  cards.hashes.reserve(expected)
  cards
}

pub fn Cards.size(self) -> Size { @hashes.size }

pub fn Cards.add(edit self, edge: Size, found: Pattern) {
  @add_words(
    head_of(edge, found.side),
    found.hash,
    found.words.size,
    at => found.words.get(at) else 0,
  )
}

// Adds the pattern in one track, which is `size` words long.
pub inline fn Cards.add_track(edit self, edge: Size, found: Patterns, track: Int, size: Size) {
  @add_words(head_of(edge, found.side(track)), found.hashes[track], size, at => {
    if at < found.rows.size { found.rows[at][track] } else { 0 }
  })
}

inline fn Cards.add_words(edit self, head: u64, hash: u64, size: Size, word: fn(Int) -> u64) {
  @hashes.push(hash)
  for at in 0..size by words_per_cell {
    @cells.push(Cell {
      head: head | if at + words_per_cell < size { has_more } else { 0 },
      words: [word(at), word(at + 1), word(at + 2), word(at + 3)],
    })
  }
}

// Returns the cells of the pattern that starts at `start`.
inline fn pattern_at(cells: [Cell], start: Int) -> [Cell] {
  var last = start
  while cells[last].head & has_more != 0 { last += 1 }
  cells[start..last + 1]
}

// Returns true if `cells` begin with this pattern.
inline fn begins_with(cells: [Cell], wanted: [Cell]) -> Bool {
  for at, cell in wanted {
    other = cells[at]
    var differences = (cell.head ^ other.head) & has_more
    for word in 0..words_per_cell { differences |= cell.words[word] ^ other.words[word] }
    if differences != 0 { return false }
  }

  true
}

// An edge that's the same as an earlier one.
pub data Twin { edge: Int, first: Int }

// It keeps the first card of each pattern.
pub type Catalog {
  cells: List<Cell> = [],
  count: Size = 0,
  index: Index,
  pub readonly twins: List<Twin> = [],
}

// It can grow, at some cost, if it's given more than the expected number of patterns.
pub fn Catalog.new(expected: Size) -> Catalog {
  var catalog = Catalog { index: Index.new(expected) }
  catalog.cells.reserve(catalog.index.capacity)
  catalog
}

// How many cards ahead memory is fetched: first a bucket of the index, and then the pattern.
const bucket_lead = 32
const pattern_lead = 16

// Looks up each card, and notes the mates that it finds. The cards' edges are numbered from
// `first_edge`. A twin is left unmatched.
pub simd fn Catalog.add(edit self, cards: Cards, first_edge: Size, edit mates: [Mate]) {
  var earlier_ends = List<(Int, Int)>(), start = 0
  earlier_ends.reserve(cards.size())
  for at, hash in cards.hashes {
    if cards.hashes.get(at + bucket_lead) is some(later) { @index.prefetch(later) }
    if cards.hashes.get(at + pattern_lead) is some(later) { @cells.prefetch(@index.guess(later)) }
    if @count == @index.capacity { @grow() }

    card = pattern_at(cards.cells, start)
    start += card.size
    head = card[0].head + (u64(first_edge) << flag_bits)
    edge = edge_of(head)
    place = @cells.size
    found = @index.find_or_add(hash, place, other => begins_with(@cells[other..], card)) else {
      for cell in card { @cells.push(cell) }
      @cells[place].head = head
      @count += 1
      mates[edge] = if head & is_both != 0 { edge } else { unmatched }
      continue
    }

    kept = @cells[found].head
    first = edge_of(kept)
    if (kept ^ head) & (is_back | is_matched) == is_back {
      @cells[found].head = kept | is_matched
      mates[edge] = first
      earlier_ends.push((first, edge))
      mates.prefetch(first)
    } else {
      settle(edit earlier_ends, edit mates)
      mates[edge] = unmatched
      @twins.push(Twin {
        edge,
        first: if (kept ^ head) & is_back == 0 { first } else { mates[first] },
      })
    }
  }

  settle(edit earlier_ends, edit mates)
}

// Tells the earlier edge of each pair about its mate. That's put off, so that its memory can come.
fn settle(edit pairs: List<(Int, Int)>, edit mates: [Mate]) {
  for (earlier, later) in pairs { mates[earlier] = later }
  pairs.clear()
}

fn Catalog.grow(edit self) {
  @index = Index.new(2 * @count)
  var start = 0
  while start < @cells.size {
    cells = pattern_at(@cells, start)
    hash = pattern.hash(cells.flat_map(cell => cell.words.list()))
    _ = @index.find_or_add(hash, start, _ => false)
    start += cells.size
  }
}
