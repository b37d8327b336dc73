test "scrambling changes the order, the heading and the start" {
  var rng = random.new(1)
  deals = scramble(Grid { columns: 40, rows: 1, span: 32 }, List.filled(40, u32(100)), edit rng)
  columns = deals.map(deal => Int(deal.column))
  expect not columns.is_sorted() and columns.sorted() == List.filled_by(40, at => at)
  expect Set.of(deals.map(deal => deal.turns())).size == 4
  expect Set.of(deals.map(deal => deal.start())).size > 20
  expect deals.all(deal => deal.start() < 100)
}
