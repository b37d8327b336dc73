// The program handles a puzzle a batch at a time. These give the tests all of one at once.
import ./assembly
import ./bundle { Bundle }
import ./chain { Chain }
import ./cutter
import ./grid { Grid }
import ./inspection
import ./inventory { Batch, Inventory, Pieces }
import ./knob { LeastNeck }
import ./plain_puzzle { Puzzle }

pub fn cut_whole(
  grid: Grid,
  seed: Int,
  least_neck: LeastNeck? = none,
  is_classic: Bool = false,
) -> Puzzle {
  var made = cutter.cut(grid, seed, least_neck)
  if is_classic { made.make_classic() }
  inspection.check(made)
  var all = List<Chain>()
  for batch in assembly.batches(made) {
    assembly.each_outlines(made, batch, (_, outlines) => all.append(outlines.list()))
  }

  Puzzle { board: grid.board(), outlines: all }
}

// The outlines go in several batches. The first of each is examined alone, and the rest in a
// bundle.
pub fn pieces_of(outlines: [Chain]) -> Pieces {
  var inventory = Inventory.new(1)
  for some_outlines in outlines.chunks(9) {
    var batch = Batch.new(0, keeps_outlines: true)
    batch.add(:single(some_outlines[0]))
    batch.add(:bundled(Bundle.of(some_outlines[1..]), some_outlines.size - 1))
    inventory.add(batch)
  }

  pieces = inventory.finish()
  expect pieces.outlines == outlines
  pieces
}
