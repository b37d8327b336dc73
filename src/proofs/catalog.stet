// What cells and heads stand for, and why each lookup leaves the mates in pairs.
part of catalog

spec fn is_set(head: u64, flag: u64) -> Bool { head & flag != 0 }

spec fn cells_for(key: [Step]) -> Int { key.size / (words_per_cell * lanes) + 1 }

// A cell has one part of the pattern of the edge that has this key.
spec fn is_part(cell: Cell, key: [Step], part: Int) -> Bool {
  is_set(cell.head, has_more) == (part + 1 < cells_for(key))
    and is_set(cell.head, has_earlier) == (part > 0)
    and every at in 0..words_per_cell {
      cell.words[at] == seal.word_of(pattern.steps_of(key), words_per_cell * part + at)
    }
}

spec fn has_parts(cells: [Cell], start: Int, key: [Step]) -> Bool {
  0 <= start
    and start + cells_for(key) <= cells.size
    and every at in start..start + cells_for(key) { is_part(cells[at], key, at - start) }
}

spec fn has_side(head: u64, key: [Step]) -> Bool {
  path.key(key) == key
    and is_set(head, is_back) == (pattern.side_of(key) is :back)
    and is_set(head, is_both) == (pattern.side_of(key) is :both)
}

spec fn is_head(head: u64, edge: Int, key: [Step]) -> Bool {
  edge_of(head) == edge and has_side(head, key) and not is_set(head, is_matched)
}

spec fn is_card(cells: [Cell], start: Int, edge: Int, key: [Step]) -> Bool {
  has_parts(cells, start, key) and is_head(cells[start].head, edge, key)
}

// The cells from `place` on have the pattern of the edge that they name, which has been looked up.
spec fn is_kept(cells: [Cell], place: Int, found: [Int], keys: [List<Step>]) -> Bool {
  require 0 <= place < cells.size

  head = cells[place].head
  edge = edge_of(head)
  edge < keys.size
    and edge < found.size
    and has_parts(cells, place, keys[edge])
    and has_side(head, keys[edge])
    and found[edge] != straight
    and (is_set(head, is_matched) or found[edge] == unmatched or found[edge] == edge)
}

spec fn is_start(cell: Cell) -> Bool { not is_set(cell.head, has_earlier) }

spec fn are_kept(cells: [Cell], found: [Int], keys: [List<Step>]) -> Bool {
  (every place, cell in cells { not is_start(cell) or is_kept(cells, place, found, keys) })
    and every later, cell in cells {
      every place in 0..later {
        not is_start(cell)
          or not is_start(cells[place])
          or edge_of(cells[place].head) != edge_of(cell.head)
      }
    }
}

// `mates` will be `found` once these pairs are settled.
spec fn are_waiting(pairs: [Pair], mates: [Int], found: [Int]) -> Bool {
  mates.size == found.size
    and (every pair in pairs {
      0 <= pair.earlier < found.size
        and pair.later >= 0
        and pair.later != pair.earlier
        and found[pair.earlier] == pair.later
    })
    and every edge, mate in mates {
      mate == found[edge] or any pair in pairs { pair.earlier == edge }
    }
}

spec fn are_last(cards: Cards, first_edge: Int, keys: [List<Step>]) -> Bool {
  first_edge >= 0
    and keys.size == first_edge + cards.keys.size
    and every edge, key in cards.keys { keys[first_edge + edge] == key }
}

// One more edge has been looked up.
spec fn is_now_known(known: Int, was: [Int], now: [Int]) -> Bool {
  now.size == was.size and every edge, mate in now {
    (mate == straight) == (was[edge] == straight and edge != known)
  }
}

// Each of `count` cards is in just one of two lists, which are in order.
spec fn are_dealt(
  known: [Guess],
  known_count: Int,
  unknown: [u32],
  unknown_count: Int,
  count: Int,
) -> Bool {
  known_count <= known.size
    and unknown_count <= unknown.size
    and (every later in 0..known_count {
      known[later].card < count and every at in 0..later { known[at].card < known[later].card }
    })
    and (every later in 0..unknown_count {
      unknown[later] < count and every at in 0..later { unknown[at] < unknown[later] }
    })
    and (every at in 0..known_count {
      every other in 0..unknown_count { known[at].card != unknown[other] }
    })
    and every card in 0..count {
      (any at in 0..known_count { known[at].card == card })
        or any at in 0..unknown_count { unknown[at] == card }
    }
}

spec fn is_alike(first: Cell, second: Cell) -> Bool {
  is_set(first.head, has_more) == is_set(second.head, has_more)
    and is_start(first) == is_start(second)
    and every at in 0..4 { first.words[at] == second.words[at] }
}

spec fn are_alike(cells: [Cell], wanted: [Cell]) -> Bool {
  wanted.size <= cells.size and every at, cell in wanted { is_alike(cells[at], cell) }
}

// The edge that's kept at `place` has the same pattern as the one with this key.
spec fn is_pattern_of(cells: [Cell], place: Int, keys: [List<Step>], key: [Step]) -> Bool {
  0 <= place < cells.size
    and is_start(cells[place])
    and edge_of(cells[place].head) < keys.size
    and pattern.steps_of(keys[edge_of(cells[place].head)]) == pattern.steps_of(key)
}

proof fn flags_of_part(edge: Size, side: Side, is_more: Bool, is_later: Bool) {
  spec head = head_of(edge, side) | (u64(is_more) * has_more) | (u64(is_later) * has_earlier)
  claim edge_of(head) == edge and not is_set(head, is_matched)
  claim is_set(head, has_more) == is_more and is_set(head, has_earlier) == is_later
  claim is_set(head, is_back) == (side is :back) and is_set(head, is_both) == (side is :both)
}

spec fn has_same_flags(first: u64, second: u64) -> Bool {
  is_set(first, has_more) == is_set(second, has_more)
    and is_set(first, has_earlier) == is_set(second, has_earlier)
    and is_set(first, is_back) == is_set(second, is_back)
    and is_set(first, is_both) == is_set(second, is_both)
}

proof fn flags_stay(head: u64, first_edge: Size) {
  require head + (u64(first_edge) << flag_bits) <= u64.max_value()

  spec moved = u64(head + (u64(first_edge) << flag_bits))
  claim has_same_flags(moved, head) and edge_of(moved) == edge_of(head) + first_edge by bits
}

proof fn flags_of_meeting(kept: u64, head: u64) {
  claim ((kept ^ head) & (is_back | is_matched) == is_back)
    == (is_set(kept, is_back) != is_set(head, is_back)
      and is_set(kept, is_matched) == is_set(head, is_matched)) by bits
  claim has_same_flags(kept | is_matched, kept)
    and edge_of(kept | is_matched) == edge_of(kept) by bits
  claim is_set(kept | is_matched, is_matched) by bits
}

// Comparing cells is comparing patterns.
proof fn same_pattern(
  cells: [Cell],
  found: [Int],
  keys: [List<Step>],
  place: Int,
  wanted: [Cell],
  key: [Step],
) {
  require are_kept(cells, found, keys), 0 <= place <= cells.size, are_alike(cells[place..], wanted)
  require has_parts(wanted, 0, key), wanted.size == cells_for(key)
  claim is_pattern_of(cells, place, keys, key)

  spec other = keys[edge_of(cells[place].head)]
  spec last = min(cells_for(key), cells_for(other)) - 1
  prove is_part(cells[place + last], other, last) and is_part(wanted[last], key, last)
  prove every index in 0..words_per_cell * wanted.size {
    seal.word_of(pattern.steps_of(other), index) == seal.word_of(pattern.steps_of(key), index)
  } by {
    spec (part, at) = (index / words_per_cell, index % words_per_cell)
    prove is_part(cells[place + part], other, part) and is_part(wanted[part], key, part)
  }

  seal.equal_by_words(pattern.steps_of(other), pattern.steps_of(key), words_per_cell * wanted.size)
}

proof fn one_more_is_kept(
  was: [Cell],
  now: [Cell],
  card: [Cell],
  found: [Int],
  keys: [List<Step>],
  edge: Int,
  mate: Int,
) {
  require come_in_pairs(found, keys),
    are_kept(was, found, keys),
    0 <= edge < keys.size,
    found[edge] == straight
  require card.size == cells_for(keys[edge]),
    has_parts(card, 0, keys[edge]),
    has_side(card[0].head, keys[edge])
  require now.size == was.size + card.size, every at, cell in was { now[at] == cell }
  require every at in was.size + 1..now.size { now[at] == card[at - was.size] }
  require now[was.size].words == card[0].words, has_same_flags(now[was.size].head, card[0].head)
  require edge_of(now[was.size].head) == edge
  require mate == if is_set(card[0].head, is_both) { edge } else { unmatched }

  spec next = found.with_item_at(edge, mate)
  claim come_in_pairs(next, keys) and are_kept(now, next, keys)
}

proof fn one_more_pair(
  was: [Cell],
  now: [Cell],
  found: [Int],
  keys: [List<Step>],
  place: Int,
  edge: Int,
) {
  require come_in_pairs(found, keys),
    are_kept(was, found, keys),
    0 <= edge < keys.size,
    found[edge] == straight
  require is_pattern_of(was, place, keys, keys[edge]), path.key(keys[edge]) == keys[edge]

  spec kept = was[place].head
  spec first = edge_of(kept)

  require not is_set(kept, is_matched),
    is_set(kept, is_back) != (pattern.side_of(keys[edge]) is :back)
  require now == was.with_item_at(place, Cell { head: kept | is_matched, words: was[place].words })

  spec next = found.with_item_at(edge, first).with_item_at(first, edge)
  claim first != edge and (found[first] == unmatched or found[first] == first)
  claim come_in_pairs(next, keys) and are_kept(now, next, keys)

  prove is_kept(was, place, found, keys)
  flags_of_meeting(kept, kept)
  prove path.mate_key(path.mate_key(keys[edge])) == keys[edge]
  prove keys[edge] == path.mate_key(keys[first]) and keys[first] == path.mate_key(keys[edge])
  prove every at, cell in now {
    is_alike(cell, was[at]) and edge_of(cell.head) == edge_of(was[at].head)
  }

  prove every at, cell in now { not is_start(cell) or is_kept(now, at, next, keys) } by {
    prove is_kept(was, at, found, keys)
  }
}
