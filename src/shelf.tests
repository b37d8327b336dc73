import ./plain { pack, random_steps }

test "chains stay the same as a shelf widens" (sizes: List<List<u8>>, seed: Int) {
  var shelf = Shelf.new(0), expected = List<Chain>()
  for some_sizes in sizes.first_items(5) {
    var more = Shelf.new(0)
    for size in some_sizes.first_items(5) {
      more.push(pack(random_steps(size, seed)))
      expected.push(pack(random_steps(size, seed)))
    }

    shelf.append(more, final_size: 0)
  }

  expect List.filled_by(shelf.size, at => shelf.chain(at)) == expected
  if shelf.size == 0 { return }
  places = shelf.places(track => track % shelf.size)
  expect shelf.bundle(places)
    == Bundle.of(List.filled_by(tracks, track => expected[track % shelf.size]))
}
