test "every fault has its own words" {
  faults: List<Fault> = [
    :flawed(0, :open),
    :wrong_area(1500),
    :twin_edges(2, 1),
    :no_mate(3),
    :detached(4),
    :misfit(5),
  ]
  expect unsolved(Board { width: 40, height: 50 }, faults).lines() == [
    "not solved",
    "piece 1: its outline doesn't close",
    "the pieces' areas add up to 1500, but the board's is 2000",
    "piece 3: an edge is the same as one on piece 2",
    "piece 4: an edge has no mate",
    "piece 5: nothing joins it to piece 1",
    "piece 6: it doesn't fit where its mates put it",
  ]
}

test "a width is rounded down, and no number about necks has commas" {
  findings: List<Finding> = [
    Finding { piece: 1233, neck: Neck { first: 1, second: 13, width_squared: 8 } },
    Finding { piece: 0, neck: Neck { first: 1000, second: 9000, width_squared: 3_999_999 } },
  ]
  expect narrowest_neck(findings) == "narrowest neck: 2.8 on piece 1234\n"
  expect necks_under(2000, findings, 50_000).lines() == [
    "pieces under 2000: 2 of 50000",
    "piece 1234: 2.8 from point 1 to 13",
    "piece 1: 1999.9 from point 1000 to 9000",
  ]
}
