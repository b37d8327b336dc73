// Builds a cut's outlines from its edges, a batch at a time.
import ./bundle { Bundle, Counts, tracks, zeros }
import ./chain { Chain }
import ./cutter { Cut, is_sound }
import ./dealer { Deal }
import ./piece { edges_per_piece }
import ./puzzle { Outlines }
import ./shelf { Places }
import ./survey
import ./word { Step, Turns }

// A batch is a few hundred kilobytes of a file.
pub fn batch_size(made: Cut) -> Int { max(50_000 / made.grid.span / tracks * tracks, 1) }

// Returns the number of each batch's first piece.
pub fn batches(made: Cut) -> List<Int> {
  List.filled_by(made.deals.size.ceil_div(batch_size(made)), batch => batch * batch_size(made))
}

// The outlines of the batch that starts with this piece.
pub spec fn batch_outlines(made: Cut, batch: Int) -> [List<Step>] {
  all = made.all_outlines()
  if 0 <= batch <= all.size { all[batch..min(batch + batch_size(made), all.size)] } else { [] }
}

// Passes on the outlines of one batch, in order, along with how many came before them in it.
pub inline fn each_outlines(made: Cut, batch: Int, visit: fn(Int, Outlines)) {
  deals = made.deals[batch..].first_items(batch_size(made))
  spec wanted = batch_outlines(made, batch)
  if made.grid.span > survey.max_span {
    for at, deal in deals {
      outlines = Outlines.single(outline(made, deal))
      prove outlines.steps() == wanted[at..at + 1]
      visit(at, outlines)
    }

    return
  }

  plans =
    List.filled_by(deals.size.ceil_div(tracks), at => plan_for(made, deals.chunk_up_to(at, tracks)))
  for at, plan in plans {
    outlines = Outlines.bundled(
      bundle_of(made, plan, upcoming: plans[min(at + 1, plans.size - 1)]),
      plan.count,
    )
    prove outlines.steps() == wanted[at * tracks..min(at * tracks + tracks, wanted.size)]
    visit(at * tracks, outlines)
  }
}

// Returns a piece's outline.
pub fn outline(made: Cut, deal: Deal) -> Chain {
  proved require is_sound(deal, made.grid, made.edges)
  claim result.steps() == made.steps_of(deal)

  sides = made.grid.edges_around(deal.column, deal.row).map(number => made.edges.chain(number))
  whole = sides[0]
    .joined(sides[1].turned(1))
    .joined(sides[2].backwards())
    .joined(sides[3].turned(1).backwards())
  restarted = whole.slice(deal.start(), whole.size).joined(whole.slice(0, deal.start()))
  restarted.turned(deal.turns())
}

// What's needed to build a bundle of outlines. The tracks after the first `count` repeat the last.
data Plan {
  count: Int,
  sides: [Places; edges_per_piece],
  starts: Counts,
  turns: [Turns; tracks],
  deals: ProofOnly<List<Deal>>,
}

// A plan has what its deals need.
spec fn follows(made: Cut, plan: Plan) -> Bool {
  plan.count == plan.deals.size and plan.count <= tracks and every track, deal in plan.deals {
    is_sound(deal, made.grid, made.edges)
      and plan.starts[track] == deal.twist / 4
      and plan.turns[track] == deal.twist % 4
      and every side in 0..edges_per_piece {
        made.edges.is_place(plan.sides[side], track, made.grid.edge_of(deal.column, deal.row, side))
      }
  }
}

fn plan_for(made: Cut, deals: [Deal]) -> Plan {
  proved require deals.size <= tracks
    and every deal in deals { is_sound(deal, made.grid, made.edges) }
  claim result.deals == deals and follows(made, result)

  var numbers = [[0; edges_per_piece]; tracks]
  var starts = zeros, turns: [Turns; tracks] = [0; tracks]
  for track in 0..tracks {
    invariant every done in 0..min(track, deals.size) {
      spec deal = deals[done]
      starts[done] == deal.twist / 4
        and turns[done] == deal.twist % 4
        and every side in 0..edges_per_piece {
          numbers[done][side] == made.grid.edge_of(deal.column, deal.row, side)
            and 0 <= numbers[done][side] < made.edges.size
        }
    }

    deal = deals[min(track, deals.size - 1)]
    (starts[track], turns[track]) = (i16(deal.start()), deal.turns())
    numbers[track] = made.grid.edges_around(deal.column, deal.row)
  }

  sides = [
    made.edges.places(track => numbers[track][0]),
    made.edges.places(track => numbers[track][1]),
    made.edges.places(track => numbers[track][2]),
    made.edges.places(track => numbers[track][3]),
  ]
  Plan { count: deals.size, sides, starts, turns, deals: proof_only(deals) }
}

// Does what `outline` does, for a bundle. Meanwhile it fetches the edges for the next, a few at a
// time, since a core stalls if it asks for more.
fn bundle_of(made: Cut, plan: Plan, upcoming: Plan) -> Bundle {
  proved require follows(made, plan)
  claim every track, deal in plan.deals { result.steps(track) == made.steps_of(deal) }

  quarter: [Turns; tracks] = [1; tracks]
  fetch(made, upcoming, 0)
  top = made.edges.bundle(plan.sides[0])
  fetch(made, upcoming, 1)
  right = made.edges.bundle(plan.sides[1]).turned(quarter)
  fetch(made, upcoming, 2)
  bottom = made.edges.bundle(plan.sides[2]).backwards()
  fetch(made, upcoming, 3)
  left = made.edges.bundle(plan.sides[3]).turned(quarter).backwards()
  fetch(made, upcoming, 4)
  first_half = top.joined(right)
  fetch(made, upcoming, 5)
  second_half = bottom.joined(left)
  fetch(made, upcoming, 6)
  whole = first_half.joined(second_half)
  fetch(made, upcoming, 7)
  whole.restarted(plan.starts).turned(plan.turns)
}

inline fn fetch(made: Cut, plan: Plan, eighth: Int) {
  made.edges.prefetch(plan.sides[eighth / 2], eighth % 2 * tracks / 2, tracks / 2)
}
