import ./bundle { Bundle }
import ./chain { Chain }
import ./plain { chain_of, pack, random_steps }
import ./seal

// A few edges from which to pick, so that there are mates and twins. Some take several cells, and
// those that are cut from one chain begin alike.
fn edge_for(pick: u8) -> Chain {
  long = chain_of("EEEEEEEEN").joined(pack(random_steps(300, 1))).joined(chain_of("SSSSSSSSE"))
  edge = match pick / 2 % 12 {
    0 => chain_of("EESEE")  // This one fits itself.
    1..=6 => long.slice(0, [20, 127, 128, 129, 256, 300][pick / 2 % 12 - 1])
    else => pack(random_steps(40, pick / 2 % 12))
  }

  if pick % 2 == 0 { edge } else { edge.backwards() }
}

fn cards_for(edges: [Chain], is_bundled: Bool) -> Cards {
  var cards = Cards.new(0)
  patterns = pattern.of_keys(Bundle.of(edges.map(edge => edge.key())))
  for at, edge in edges {
    if is_bundled {
      cards.add_track(at, patterns, at, seal.words_for(edge.size))
    } else {
      cards.add(at, pattern.of(edge))
    }
  }

  cards
}

type Hashes = own | all_alike

test "mates and twins agree with a search of all the edges" (picks: List<u8>, hashes: Hashes) {
  expect_plain_answers(picks, hashes)
}

test "a pattern isn't mistaken for the last cells of a longer one" {
  expect_plain_answers([83, 78, 78], :own)
}

fn expect_plain_answers(picks: [u8], hashes: Hashes) {
  edges = picks.first_items(40).map(pick => edge_for(pick))

  // It only grows by the patterns' own hashes.
  var catalog =
    Catalog.new(cards_for([edge_for(0)], false), if hashes is :own { 0 } else { 2 * edges.size })
  var mates = Mates.new()
  mates.grow_by(edges.size)
  for first in 0..edges.size by 7 {
    var cards = cards_for(edges[first..].first_items(7), is_bundled: first % 2 == 0)
    if hashes is :all_alike {
      for edit card in cards.cards { card.hash = 1 }
    }

    catalog.add(cards, first, edit mates)
  }

  keys = edges.map(edge => edge.key())
  var twins = List<Twin>()
  for at, edge in edges {
    first = keys.find(keys[at]) else panic("it's there")
    if first < at { twins.push(Twin { edge: at, first }) }
    expect mates.of(at)
      == if first < at { unmatched } else { keys.find(edge.mate_key()) else unmatched }
  }

  expect catalog.all_twins() == twins
}

test "edges that differ in any one step aren't mates, even if their hashes are alike" {
  steps = random_steps(300, 2)
  for at in 0..steps.size {
    var changed = copy steps
    changed[at] = (steps[at] + 1) % 4
    var cards = cards_for([pack(steps), pack(changed).backwards()], is_bundled: at % 2 == 0)
    for edit card in cards.cards { card.hash = 1 }

    var catalog = Catalog.new(cards, 2), mates = Mates.new()
    mates.grow_by(2)
    catalog.add(cards, 0, edit mates)
    expect mates.unmatched_edges() == [0, 1] and catalog.all_twins().is_empty()
  }
}
