fn pieces_of(heights: [Height]) -> List<Piece> {
  List.filled_by(heights.size, id => Piece { id, height: heights[id] })
}

// Tries every piece in every column.
fn fewest_columns(heights: [Height], loads: List<Int>, room: Int) -> Int {
  height = heights.first() else return loads.size
  var fewest = fewest_columns(heights[1..], loads + [height], room)
  for at, load in loads {
    if load + height > room { continue }
    var fuller = copy loads
    fuller[at] += height
    fewest = min(fewest, fewest_columns(heights[1..], fuller, room))
  }

  fewest
}

expect pack([], 100).is_empty()
expect pack(pieces_of([100, 50, 50]), 100).map(height_of) == [100, 100]

test "the search saves a column where placing the tallest first doesn't" {
  pieces = pieces_of([50, 40, 30, 30, 30, 20])
  expect first_fit(pieces, 100).size == 3
  expect pack(pieces, 100).map(height_of) == [100, 100]
}

type Middling = Int where 15 <= it <= 60

test "a few pieces take as few columns as trying every way does" (drawn: [Middling; 8]) {
  heights: List<Height> = drawn.map(height => height)
  expect pack(pieces_of(heights), 100).size == fewest_columns(heights, [], 100)
}

test "the search ends when many pieces can't be packed any tighter" {
  heights: List<Height> = List.filled_by(90, i => 34 + i % 15)
  expect pack(pieces_of(heights), 100).size == 45
}
