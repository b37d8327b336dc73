// Finds each edge's mate, by looking up its pattern and comparing words. Edges are known by number,
// and straight ones are left out.
import ./bundle
import ./index { Index }
import ./mates { Mates, straight, unmatched }
import ./path
import ./pattern { Pattern, Patterns, Side }
import ./seal
import ./word { Step, lanes }

part proofs/catalog

// What a list of mates says of the edges that have these keys. An edge that's marked straight is,
// and mates come in pairs that have the same steps, reversed and half-turned.
pub spec fn are_mates(mates: [Int], keys: [List<Step>]) -> Bool {
  come_in_pairs(mates, keys)
    and every edge, mate in mates { mate != straight or path.is_straight(keys[edge]) }
}

pub spec fn come_in_pairs(mates: [Int], keys: [List<Step>]) -> Bool {
  mates.size == keys.size and every edge, mate in mates {
    mate < 0
      or (mate < mates.size and mates[mate] == edge and keys[mate] == path.mate_key(keys[edge]))
  }
}

// A pattern is kept in one or more cells, so that most can be copied and compared in one go.
const words_per_cell = 4

data Cell { head: u64, words: [u64; words_per_cell] }

// A head has the number of the edge that the pattern came from, and these flags below it.
const has_more: u64 = 1  // The pattern goes on in the next cell.
const has_earlier: u64 = 2
const is_back: u64 = 4
const is_both: u64 = 8
const is_matched: u64 = 16
const flag_bits = 5

inline fn head_of(edge: Size, side: Side) -> u64 {
  (u64(edge) << flag_bits) | (u64(side is :back) * is_back) | (u64(side is :both) * is_both)
}

inline fn edge_of(head: u64) -> Int { Int(head >> flag_bits) }

// The patterns of some edges, in order, ready to be looked up.
pub type Cards {
  cards: List<Card> = [],
  cells: List<Cell> = [],
  // Every edge's key, including the straight ones'.
  pub readonly keys: ProofOnly<List<List<Step>>> = proof_only([]),
  // Each card's edge.
  edges: ProofOnly<List<Int>> = proof_only([]),
}
  claim @edges.size == @cards.size and path.is_rising(@edges)
  claim every edge, key in @keys { path.is_straight(key) or @edges.has(edge) }
  claim every at, edge in @edges {
    0 <= edge < @keys.size and is_card(@cells, @cards[at].start, edge, @keys[edge])
  }

// A pattern's hash, and its first cell.
data Card { hash: u64, start: Size }

pub fn Cards.new(expected: Size) -> Cards {
  claim result.keys.size == 0

  var cards = Cards {}
  cards.cells.reserve(expected)
  cards.cards.reserve(expected)
  cards
}

pub fn Cards.size(self) -> Size { @cards.size }

pub fn Cards.add(edit self, edge: Size, found: Pattern) {
  proved require edge == @keys.size and path.key(found.key) == found.key
  claim @keys == old @keys + [found.key]

  prove every at in found.words.size..found.words.size + words_per_cell {
    seal.word_of(pattern.steps_of(found.key), at) == 0
  } by {
    seal.ends_in_zeros(pattern.steps_of(found.key), at)
  }

  @add_words(
    edge,
    found.side,
    found.hash,
    found.words.size,
    found.key,
    at => found.words.get(at) else 0,
  )
}

// Adds the pattern in one track, which is `size` words long.
pub inline fn Cards.add_track(edit self, edge: Size, found: Patterns, track: Int, size: Size) {
  require 0 <= track < bundle.tracks
  spec key = found.keys.steps(track)
  proved require edge == @keys.size and path.key(key) == key and size == key.size / lanes + 1
  claim @keys == old @keys + [key]

  prove every at in size..size + words_per_cell {
    seal.word_of(pattern.steps_of(key), at) == 0
  } by {
    seal.ends_in_zeros(pattern.steps_of(key), at)
  }

  @add_words(edge, found.side(track), found.hashes[track], size, proof_only(key), at => {
    if at < found.rows.size { found.rows[at][track] } else { 0 }
  })
}

// Passes over an edge that needs no card. Only proofs see any difference.
pub inline fn Cards.add_straight(edit self, key: ProofOnly<List<Step>>) {
  proved require path.is_straight(key)
  claim @keys == old @keys + [key]

  @keys = proof_only(@keys + [key])
}

inline fn Cards.add_words(
  edit self,
  edge: Size,
  side: Side,
  hash: u64,
  size: Size,
  key: ProofOnly<List<Step>>,
  word: fn(Int) -> u64,
) {
  proved require edge == @keys.size and path.key(key) == key
  proved require side == pattern.side_of(key) and size == key.size / lanes + 1
  proved require every at in 0..size + words_per_cell {
    word(at) == seal.word_of(pattern.steps_of(key), at)
  }

  claim @keys == old @keys + [key]

  head = head_of(edge, side)
  @cards.push(Card { hash, start: @cells.size })
  spec earlier = @cells
  for at in 0..size by words_per_cell {
    invariant every part in 0..at / words_per_cell {
      is_part(@cells[earlier.size + part], key, part)
    }

    invariant at == 0 or is_head(@cells[earlier.size].head, edge, key)

    proof flags_of_part(edge, side, at + words_per_cell < size, at > 0)
    @cells.push(Cell {
      head: head | (u64(at + words_per_cell < size) * has_more) | (u64(at > 0) * has_earlier),
      words: [word(at), word(at + 1), word(at + 2), word(at + 3)],
    })
  }

  prove is_card(@cells, earlier.size, edge, key)
  @keys = proof_only(@keys + [key])
  @edges = proof_only(@edges + [edge])
}

// Returns the cells of the pattern that starts at `start`.
inline fn pattern_at(cells: [Cell], start: Int) -> [Cell] {
  claim 0 <= start < start + result.size <= cells.size
    and result == cells[start..start + result.size]
  claim every at, cell in result { is_set(cell.head, has_more) == (at + 1 < result.size) }

  var last = start
  while cells[last].head & has_more != 0 { last += 1 }
  cells[start..last + 1]
}

// Returns true if `cells` begin with this pattern.
inline fn begins_with(cells: [Cell], wanted: [Cell]) -> Bool {
  claim if result { are_alike(cells, wanted) }

  for at, cell in wanted {
    if not has_same_part(cells[at], cell) { return false }
  }

  true
}

inline fn has_same_part(first: Cell, second: Cell) -> Bool {
  claim result == is_alike(first, second) by bits

  var differences = (first.head ^ second.head) & (has_more | has_earlier)
  for word in 0..words_per_cell { differences |= first.words[word] ^ second.words[word] }
  differences == 0
}

// An edge that's the same as an earlier one.
pub data Twin { edge: Int, first: Int }

// It keeps the first card of each pattern.
pub type Catalog {
  cells: List<Cell> = [],
  count: Size = 0,
  index: Index,
  twins: List<Twin> = [],
  pub readonly keys: ProofOnly<List<List<Step>>> = proof_only([]),
  // Each edge's mate, once the pairs that are waiting have been settled.
  pub readonly found: ProofOnly<List<Int>> = proof_only([]),
}
  claim come_in_pairs(@found, @keys) and are_kept(@cells, @found, @keys)

// It has room for `samples` sets of cards like `sample`, if they come in pairs. It can grow, at
// some cost, if there are more.
pub fn Catalog.new(sample: Cards, samples: Size) -> Catalog {
  claim result.keys.size == 0

  cells = sample.cells.size * samples / 2
  var catalog = Catalog { index: Index.new(sample.size() * samples / 2, expected_largest: cells) }
  catalog.cells.reserve(cells + cells / 16)
  catalog
}

pub fn Catalog.all_twins(self) -> List<Twin> { @twins.sorted_by(twin => twin.edge) }

// How many cards ahead memory is fetched.
const lead = 24

// Looks up each card, and notes the mates that it finds. The cards' edges are numbered from
// `first_edge`. A twin is left unmatched.
//
// It's a toss-up whether a card's pattern is new. So the cards are first sorted by a guess, and
// each kind gets a loop whose branches can be predicted. Cards with one pattern stay in order,
// since they get the same guess.
pub fn Catalog.add(edit self, cards: Cards, first_edge: Size, edit mates: Mates) {
  proved require first_edge == @keys.size and are_mates(@found, @keys)
  proved require mates.size() == first_edge + cards.keys.size
  proved require every edge, mate in mates.list() { mate == (@found.get(edge) else straight) }
  claim @keys == old @keys + cards.keys
  claim mates.list() == @found and are_mates(@found, @keys)

  @keys = proof_only(@keys + cards.keys)
  @found = proof_only(mates.list())
  while @count + cards.size() > @index.capacity { @grow() }

  (known, unknown) = sorted_by_guess(@index, cards.cards)
  var pairs = List<Pair>()
  pairs.reserve(known.size)
  @add_known(cards, known, first_edge, edit mates, edit pairs)
  @add_unknown(cards, unknown, first_edge, edit mates, edit pairs)
  settle(edit pairs, edit mates, @found)
}

// A card, by its index, and where its pattern probably is in the catalog.
data Guess { card: u32, place: Int }

simd fn sorted_by_guess(index: Index, cards: [Card]) -> (List<Guess>, List<u32>) {
  claim are_dealt(result.0, result.0.size, result.1, result.1.size, cards.size)

  var known = List.filled(cards.size, Guess { card: 0, place: 0 }), known_count = 0
  var unknown = List.filled(cards.size, u32(0))
  for at, card in cards {
    if at + lead < cards.size { index.prefetch(cards[at + lead].hash) }
    place = index.guess(card.hash)
    known[known_count] = Guess { card: u32(at), place }
    unknown[at - known_count] = u32(at)
    known_count += Int(place >= 0)
  }

  known.truncate(known_count)
  unknown.truncate(cards.size - known_count)
  (known, unknown)
}

simd fn Catalog.add_known(
  edit self,
  cards: Cards,
  guesses: [Guess],
  first_edge: Size,
  edit mates: Mates,
  edit pairs: List<Pair>,
) {
  proved require are_last(cards, first_edge, @keys) and are_waiting(pairs, mates.list(), @found)
  proved require every guess in guesses {
    guess.card < cards.edges.size and @found[first_edge + cards.edges[guess.card]] == straight
  }

  proved require every later in 0..guesses.size {
    every at in 0..later { guesses[at].card < guesses[later].card }
  }

  claim @keys == old @keys and are_waiting(pairs, mates.list(), @found)
  claim every edge, mate in @found {
    (mate == straight)
      == ((old @found)[edge] == straight
        and every guess in guesses { edge != first_edge + cards.edges[guess.card] })
  }

  for at, guess in guesses {
    if at + lead < guesses.size { @cells.prefetch(guesses[at + lead].place) }
    cells = cards.cells_of(guess.card)
    spec edge = first_edge + cards.edges[guess.card]
    if begins_with(@cells[guess.place..], cells) {
      proof same_pattern(@cells, @found, @keys, guess.place, cells, @keys[edge])
      @meet(guess.place, cells[0].head, first_edge, edit mates, edit pairs)
    } else {
      @add_unknown(cards, [guess.card], first_edge, edit mates, edit pairs)
    }
  }
}

simd fn Catalog.add_unknown(
  edit self,
  cards: Cards,
  chosen: [u32],
  first_edge: Size,
  edit mates: Mates,
  edit pairs: List<Pair>,
) {
  proved require are_last(cards, first_edge, @keys) and are_waiting(pairs, mates.list(), @found)
  proved require every card in chosen {
    card < cards.edges.size and @found[first_edge + cards.edges[card]] == straight
  }

  proved require every later in 0..chosen.size {
    every at in 0..later { chosen[at] < chosen[later] }
  }

  claim @keys == old @keys and are_waiting(pairs, mates.list(), @found)
  claim every edge, mate in @found {
    (mate == straight)
      == ((old @found)[edge] == straight
        and every card in chosen { edge != first_edge + cards.edges[card] })
  }

  for at, number in chosen {
    if at + lead < chosen.size { @index.prefetch(cards.cards[chosen[at + lead]].hash) }
    cells = cards.cells_of(number)
    spec edge = first_edge + cards.edges[number]
    found = @index.find_or_add(
      cards.cards[number].hash,
      @cells.size,
      place => begins_with(@cells[place..], cells),
    )
    if found is some(place) {
      proof same_pattern(@cells, @found, @keys, place, cells, @keys[edge])
      @meet(place, cells[0].head, first_edge, edit mates, edit pairs)
    } else {
      @keep(cells, first_edge, edit mates, proof_only(pairs))
    }
  }
}

inline fn Cards.cells_of(self, card: Int) -> [Cell] {
  require 0 <= card < @cards.size
  claim is_card(result, 0, @edges[card], @keys[@edges[card]])
  claim result.size == cells_for(@keys[@edges[card]])

  spec (start, key) = (@cards[card].start, @keys[@edges[card]])
  cells = pattern_at(@cells, @cards[card].start)
  prove is_part(
    @cells[start + min(cells.size, cells_for(key)) - 1],
    key,
    min(cells.size, cells_for(key)) - 1,
  )
  cells
}

// Deals with a card whose pattern is new.
inline fn Catalog.keep(
  edit self,
  cells: [Cell],
  first_edge: Size,
  edit mates: Mates,
  pairs: ProofOnly<List<Pair>>,
) {
  proved require cells.size > 0 and are_waiting(pairs, mates.list(), @found)
  proved require first_edge + edge_of(cells[0].head) < @keys.size
  proved require @found[first_edge + edge_of(cells[0].head)] == straight
  proved require cells.size == cells_for(@keys[first_edge + edge_of(cells[0].head)])
  proved require is_card(
    cells,
    0,
    edge_of(cells[0].head),
    @keys[first_edge + edge_of(cells[0].head)],
  )
  claim @keys == old @keys and are_waiting(pairs, mates.list(), @found)
  claim is_now_known(first_edge + edge_of(cells[0].head), old @found, @found)

  head = cells[0].head
  edge = first_edge + edge_of(head)
  spec earlier = @cells
  @cells.push(Cell { head: head + (u64(first_edge) << flag_bits), words: cells[0].words })
  for cell in cells[1..] { @cells.push(cell) }

  @count += 1
  mate = if head & is_both != 0 { edge } else { unmatched }
  mates.set(edge, mate)
  proof flags_stay(head, first_edge)
  proof one_more_is_kept(earlier, @cells, cells, @found, @keys, edge, mate)
  @found = proof_only(@found.with_item_at(edge, mate))
}

// Two mates, of which only the later has been told.
data Pair { earlier: Int, later: Int }

// Deals with a card whose pattern is at `place` already.
inline fn Catalog.meet(
  edit self,
  place: Int,
  head: u64,
  first_edge: Size,
  edit mates: Mates,
  edit pairs: List<Pair>,
) {
  proved require are_waiting(pairs, mates.list(), @found)
  proved require first_edge + edge_of(head) < @keys.size
    and @found[first_edge + edge_of(head)] == straight
  proved require is_head(head, edge_of(head), @keys[first_edge + edge_of(head)])
  proved require is_pattern_of(@cells, place, @keys, @keys[first_edge + edge_of(head)])
  claim @keys == old @keys and are_waiting(pairs, mates.list(), @found)
  claim is_now_known(first_edge + edge_of(head), old @found, @found)

  kept = @cells[place].head
  (first, edge) = (edge_of(kept), first_edge + edge_of(head))
  if (kept ^ head) & (is_back | is_matched) == is_back {
    spec earlier = @cells
    @cells[place].head = kept | is_matched
    proof one_more_pair(earlier, @cells, @found, @keys, place, edge)
    mates.set(edge, first)
    pairs.push(Pair { earlier: first, later: edge })
    @found = proof_only(@found.with_item_at(edge, first).with_item_at(first, edge))
  } else {
    settle(edit pairs, edit mates, @found)
    mates.set(edge, unmatched)
    @found = proof_only(@found.with_item_at(edge, unmatched))
    @twins.push(Twin {
      edge,
      first: if (kept ^ head) & is_back == 0 { first } else { mates.of(first) },
    })
  }
}

// The earlier edges are scattered, so they're told all together, with their memory fetched ahead.
fn settle(edit pairs: List<Pair>, edit mates: Mates, found: ProofOnly<List<Int>>) {
  proved require are_waiting(pairs, mates.list(), found)
  claim pairs.size == 0 and mates.list() == found

  for at, pair in pairs {
    invariant every edge, mate in mates.list() {
      mate == found[edge] or any later in at..pairs.size { pairs[later].earlier == edge }
    }

    if at + lead < pairs.size { mates.prefetch(pairs[at + lead].earlier) }
    mates.set(pair.earlier, pair.later)
  }

  pairs.clear()
}

fn Catalog.grow(edit self) {
  claim @keys == old @keys and @found == old @found

  @index = Index.new(2 * @index.capacity, expected_largest: 2 * @cells.size + @index.capacity)
  var start = 0
  while start < @cells.size {
    cells = pattern_at(@cells, start)
    hash = pattern.hash(cells.flat_map(cell => cell.words.list()))
    _ = @index.find_or_add(hash, start, _ => false)
    start += cells.size
  }
}
