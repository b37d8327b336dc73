// Finds each edge's mate, by looking up its pattern and comparing words. Edges are known by number,
// and straight ones are left out.
import ./index { Index }
import ./mates { Mates, unmatched }
import ./pattern { Pattern, Patterns, Side }

// A pattern is kept in one or more cells, so that most can be copied and compared in one go.
const words_per_cell = 4

data Cell { head: u64, words: [u64; words_per_cell] }

// A head has the number of the edge that the pattern came from, and these flags below it.
const has_more: u64 = 1  // The pattern goes on in the next cell.
const has_earlier: u64 = 2
const is_back: u64 = 4
const is_both: u64 = 8
const is_matched: u64 = 16
const flag_bits = 5

inline fn head_of(edge: Size, side: Side) -> u64 {
  (u64(edge) << flag_bits) | (u64(side is :back) * is_back) | (u64(side is :both) * is_both)
}

inline fn edge_of(head: u64) -> Int { Int(head >> flag_bits) }

// The patterns of some edges, in order, ready to be looked up.
pub type Cards { cards: List<Card> = [], cells: List<Cell> = [] }

// A pattern's hash, and its first cell.
data Card { hash: u64, start: Size }

pub fn Cards.new(expected: Size) -> Cards {
  var cards = Cards {}
  cards.cells.reserve(expected)
  cards.cards.reserve(expected)
  cards
}

pub fn Cards.size(self) -> Size { @cards.size }

pub fn Cards.add(edit self, edge: Size, found: Pattern) {
  @add_words(
    head_of(edge, found.side),
    found.hash,
    found.words.size,
    at => found.words.get(at) else 0,
  )
}

// Adds the pattern in one track, which is `size` words long.
pub inline fn Cards.add_track(edit self, edge: Size, found: Patterns, track: Int, size: Size) {
  @add_words(head_of(edge, found.side(track)), found.hashes[track], size, at => {
    if at < found.rows.size { found.rows[at][track] } else { 0 }
  })
}

inline fn Cards.add_words(edit self, head: u64, hash: u64, size: Size, word: fn(Int) -> u64) {
  @cards.push(Card { hash, start: @cells.size })
  for at in 0..size by words_per_cell {
    @cells.push(Cell {
      head: head | (u64(at + words_per_cell < size) * has_more) | (u64(at > 0) * has_earlier),
      words: [word(at), word(at + 1), word(at + 2), word(at + 3)],
    })
  }
}

// Returns the cells of the pattern that starts at `start`.
inline fn pattern_at(cells: [Cell], start: Int) -> [Cell] {
  var last = start
  while cells[last].head & has_more != 0 { last += 1 }
  cells[start..last + 1]
}

// Returns true if `cells` begin with this pattern.
inline fn begins_with(cells: [Cell], wanted: [Cell]) -> Bool {
  for at, cell in wanted {
    other = cells[at]
    var differences = (cell.head ^ other.head) & (has_more | has_earlier)
    for word in 0..words_per_cell { differences |= cell.words[word] ^ other.words[word] }
    if differences != 0 { return false }
  }

  true
}

// An edge that's the same as an earlier one.
pub data Twin { edge: Int, first: Int }

// It keeps the first card of each pattern.
pub type Catalog { cells: List<Cell> = [], count: Size = 0, index: Index, twins: List<Twin> = [] }

// It has room for `samples` sets of cards like `sample`, if they come in pairs. It can grow, at
// some cost, if there are more.
pub fn Catalog.new(sample: Cards, samples: Size) -> Catalog {
  cells = sample.cells.size * samples / 2
  var catalog = Catalog { index: Index.new(sample.size() * samples / 2, expected_largest: cells) }
  catalog.cells.reserve(cells + cells / 16)
  catalog
}

pub fn Catalog.all_twins(self) -> List<Twin> { @twins.sorted_by(twin => twin.edge) }

// How many cards ahead memory is fetched.
const lead = 24

// Looks up each card, and notes the mates that it finds. The cards' edges are numbered from
// `first_edge`. A twin is left unmatched.
//
// It's a toss-up whether a card's pattern is new. So the cards are first sorted by a guess, and
// each kind gets a loop whose branches can be predicted. Cards with one pattern stay in order,
// since they get the same guess.
pub fn Catalog.add(edit self, cards: Cards, first_edge: Size, edit mates: Mates) {
  while @count + cards.size() > @index.capacity { @grow() }
  (known, unknown) = sorted_by_guess(@index, cards.cards)
  var pairs = List<Pair>()
  pairs.reserve(known.size)
  @add_known(cards, known, first_edge, edit mates, edit pairs)
  @add_unknown(cards, unknown, first_edge, edit mates, edit pairs)
  settle(edit pairs, edit mates)
}

// A card, by its index, and where its pattern probably is in the catalog.
data Guess { card: u32, place: Int }

simd fn sorted_by_guess(index: Index, cards: [Card]) -> (List<Guess>, List<u32>) {
  var known = List.filled(cards.size, Guess { card: 0, place: 0 }), known_count = 0
  var unknown = List.filled(cards.size, u32(0))
  for at, card in cards {
    if at + lead < cards.size { index.prefetch(cards[at + lead].hash) }
    place = index.guess(card.hash)
    known[known_count] = Guess { card: u32(at), place }
    unknown[at - known_count] = u32(at)
    known_count += Int(place >= 0)
  }

  known.truncate(known_count)
  unknown.truncate(cards.size - known_count)
  (known, unknown)
}

simd fn Catalog.add_known(
  edit self,
  cards: Cards,
  guesses: [Guess],
  first_edge: Size,
  edit mates: Mates,
  edit pairs: List<Pair>,
) {
  for at, guess in guesses {
    if at + lead < guesses.size { @cells.prefetch(guesses[at + lead].place) }
    cells = pattern_at(cards.cells, cards.cards[guess.card].start)
    if begins_with(@cells[guess.place..], cells) {
      @meet(guess.place, cells[0].head, first_edge, edit mates, edit pairs)
    } else {
      @add_unknown(cards, [guess.card], first_edge, edit mates, edit pairs)
    }
  }
}

simd fn Catalog.add_unknown(
  edit self,
  cards: Cards,
  chosen: [u32],
  first_edge: Size,
  edit mates: Mates,
  edit pairs: List<Pair>,
) {
  for at, number in chosen {
    if at + lead < chosen.size { @index.prefetch(cards.cards[chosen[at + lead]].hash) }
    card = cards.cards[number]
    cells = pattern_at(cards.cells, card.start)
    head = cells[0].head
    found = @index.find_or_add(card.hash, @cells.size, place => begins_with(@cells[place..], cells))
    if found is some(place) {
      @meet(place, head, first_edge, edit mates, edit pairs)
      continue
    }

    edge = first_edge + edge_of(head)
    @cells.push(Cell { head: head + (u64(first_edge) << flag_bits), words: cells[0].words })
    for cell in cells[1..] { @cells.push(cell) }
    @count += 1
    mates.set(edge, if head & is_both != 0 { edge } else { unmatched })
  }
}

// Two mates, of which only the later has been told.
data Pair { earlier: Int, later: Int }

// Deals with a card whose pattern is at `place` already.
inline fn Catalog.meet(
  edit self,
  place: Int,
  head: u64,
  first_edge: Size,
  edit mates: Mates,
  edit pairs: List<Pair>,
) {
  kept = @cells[place].head
  (first, edge) = (edge_of(kept), first_edge + edge_of(head))
  if (kept ^ head) & (is_back | is_matched) == is_back {
    @cells[place].head = kept | is_matched
    mates.set(edge, first)
    pairs.push(Pair { earlier: first, later: edge })
  } else {
    settle(edit pairs, edit mates)
    mates.set(edge, unmatched)
    @twins.push(Twin {
      edge,
      first: if (kept ^ head) & is_back == 0 { first } else { mates.of(first) },
    })
  }
}

// The earlier edges are scattered, so they're told all together, with their memory fetched ahead.
fn settle(edit pairs: List<Pair>, edit mates: Mates) {
  for at, pair in pairs {
    if at + lead < pairs.size { mates.prefetch(pairs[at + lead].earlier) }
    mates.set(pair.earlier, pair.later)
  }

  pairs.clear()
}

fn Catalog.grow(edit self) {
  @index = Index.new(2 * @index.capacity, expected_largest: 2 * @cells.size + @index.capacity)
  var start = 0
  while start < @cells.size {
    cells = pattern_at(@cells, start)
    hash = pattern.hash(cells.flat_map(cell => cell.words.list()))
    _ = @index.find_or_add(hash, start, _ => false)
    start += cells.size
  }
}
