type Small = Int where 0 <= it < 8

test "no block is dropped, covers another or leaves its column" (drawn: List<(Small, Small)>) {
  blocks = List.filled_by(drawn.size, index => {
    (from, extra) = drawn[index]
    Block { index, from, to: from + 1 + extra }
  })

  placed = side_by_side(blocks)
  expect placed.map(it => it.index).sorted() == blocks.map(it => it.index)
  for i, one in placed {
    expect 0 <= one.lane < one.lanes
    for other in placed[..i] {
      if one.from < other.to and other.from < one.to {
        expect one.lanes == other.lanes and one.lane != other.lane
      }
    }
  }
}
