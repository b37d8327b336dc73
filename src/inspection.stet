// The check that a cut has to pass before it's saved.
import parallel
import ./assembly
import ./bundle { tracks }
import ./chain { Chain }
import ./chord
import ./cutter { Cut }
import ./necks
import ./path
import ./piece { Piece }
import ./puzzle { Board, Outlines }
import ./split
import ./squares
import ./word { Step }

part proofs/inspection

spec fn total_area(outlines: [List<Step>]) -> Int { outlines.sum(outline => path.area(outline)) }

// Panics unless every outline is a piece with no neck that's too narrow, and their areas add up to
// the board's.
pub fn check(made: Cut) {
  claim every outline in made.all_outlines() { split.is_piece(outline) }
  claim total_area(made.all_outlines()) == made.grid.board().width * made.grid.board().height
  claim if made.least_neck is some(width) {
    every outline in made.all_outlines() { chord.has_no_neck_under(outline, width) }
  }

  batches = assembly.batches(made)
  areas = parallel.map(batches, batch => batch_area(made, batch))
  if not add_up(areas, made.grid.board()) { panic("the cutter made a bad piece") }
  proof batches_add_up(made.all_outlines(), assembly.batch_size(made), areas, areas.size)

  least_neck = made.least_neck else return
  verdicts = parallel.filled_by(made.deals.size, at => has_no_neck_under(made, at, least_neck))
  if verdicts.has(false) { panic("the cutter made a narrow neck") }
}

fn has_no_neck_under(made: Cut, at: Int, limit: Size) -> Bool {
  claim result == chord.has_no_neck_under(made.all_outlines()[at], limit)

  necks.narrowest(assembly.outline(made, made.deals[at]), limit) is none
}

fn batch_area(made: Cut, batch: Int) -> Int? {
  claim is_area_of(result, assembly.batch_outlines(made, batch))

  spec wanted = assembly.batch_outlines(made, batch)
  var area: Int? = 0
  assembly.each_outlines(made, batch, (done, outlines) => {
    invariant done >= 0 and is_area_of(area, wanted[..min(done, wanted.size)])

    area = plus_area(area, outlines)
  })

  area
}

fn add_up(areas: [Int?], board: Board) -> Bool {
  areas.all(area => area is not none) and areas.sum(area => area else 0) == board.area()
}

// Adds the outlines' areas to a total. Returns none if any of them isn't a piece.
fn plus_area(total: Int?, outlines: Outlines) -> Int? {
  claim if result is some(sum) {
    total is some(before) and are_pieces_with_area(outlines.steps(), sum - before)
  }

  var sum = try total
  spec before = sum
  match outlines {
    :single(outline) => sum += try area_of(outline)
    :bundled(chains, count) => {
      found = squares.of(chains)
      for track in 0..count {
        invariant track <= tracks and are_pieces_with_area(outlines.steps()[..track], sum - before)

        sum += if bundle.has(found.found, track) {
          found.areas[track]
        } else {
          try area_of(chains.chain(track))
        }
      }
    }
  }

  sum
}

fn area_of(outline: Chain) -> Int? {
  claim if result is some(area) {
    split.is_piece(outline.steps()) and area == path.area(outline.steps())
  }

  Piece.of(outline).area catch _ { none }
}
