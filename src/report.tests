test "every fault has its own words" {
  faults: List<Fault> = [
    :flawed(0, :open),
    :wrong_area(1500),
    :twin_edges(2, 1),
    :no_mate(3),
    :detached(4),
    :misfit(5),
  ]
  expect unsolved(Board { width: 40, height: 50 }, faults).lines() == [
    "not solved",
    "piece 1: its outline doesn't close",
    "the pieces' areas add up to 1500, but the board's is 2000",
    "piece 3: an edge is the same as one on piece 2",
    "piece 4: an edge has no mate",
    "piece 5: nothing joins it to piece 1",
    "piece 6: it doesn't fit where its mates put it",
  ]
}
