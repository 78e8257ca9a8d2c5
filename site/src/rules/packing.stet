// Packs pieces of different heights into as few columns as it can.
//
// Only `first_fit` ever places a piece. The search just proposes a better order to place them in,
// so a mistake there could waste paper, but couldn't lose a piece or run one off the page.

pub type Height = Int where 1 <= it <= 1000
pub data Piece { id: Size, height: Height }

// The search gives up after this many steps, so that the page never hangs.
const search_steps = 20_000

pub fn height_of(pieces: [Piece]) -> Int { pieces.sum(piece => piece.height) }

spec fn is_packing(columns: [List<Piece>], pieces: [Piece], room: Int) -> Bool {
  columns.all(column => not column.is_empty() and column.sum(piece => piece.height) <= room)
    and every piece: Piece {
      columns.sum(column => column.count_of(piece)) == pieces.count_of(piece)
    }
}

pub fn pack(pieces: [Piece], room: Height) -> List<List<Piece>> {
  require pieces.all(piece => piece.height <= room)

  // Every piece is placed exactly once, and no column is blank or overfull.
  claim is_packing(result, pieces, room)

  tallest_first = pieces.sorted_by(piece => -piece.height)
  var best = first_fit(tallest_first, room)
  while order_for(tallest_first, best.size - 1, room) is some(order) {
    tighter = first_fit(pieces.sorted_by(piece => place_in(order, piece)), room)
    if tighter.size >= best.size { break }
    best = tighter
  }

  best
}

fn place_in(order: [Piece], piece: Piece) -> Size {
  order.find(piece) else panic("the search lost a piece")
}

// Puts each piece in turn into the first column that has room for it.
fn first_fit(pieces: [Piece], room: Height) -> List<List<Piece>> {
  require pieces.all(piece => piece.height <= room)
  claim is_packing(result, pieces, room)

  var columns = List<List<Piece>>()
  for piece in pieces {
    if columns.find_where(column => height_of(column) + piece.height <= room) is some(at) {
      columns[at].push(piece)
    } else {
      columns.push([piece])
    }
  }

  columns
}

// Looks for a way to fill only this many columns, and returns the pieces a column at a time.
fn order_for(tallest_first: [Piece], columns: Int, room: Height) -> List<Piece>? {
  // So `place_in` finds every piece.
  claim if result is some(order) { tallest_first.all(piece => order.has(piece)) }

  spare = columns * room - height_of(tallest_first)
  if spare < 0 { return none }
  var search = Search { room, left: tallest_first.map(piece => piece) }
  if search.start_column(spare) { search.placed } else { none }
}

// In its methods, `spare` is how much more space may be left blank, over all the columns.
type Search { room: Int, left: List<Piece>, placed: List<Piece> = [], steps: Int = 0 }

// A search that succeeds has placed every piece, and one that fails has put them all back.
spec fn loses_nothing(before: Search, after: Search, is_done: Bool) -> Bool {
  if not is_done {
    return after.left == before.left and after.placed == before.placed
  }

  before.left.all(piece => after.placed.has(piece))
    and before.placed.all(piece => after.placed.has(piece))
}

// The tallest piece that's left has to go somewhere, so it may as well begin the next column.
fn Search.start_column(edit self, spare: Int) -> Bool {
  claim loses_nothing(old self, self, result)

  @left.is_empty() or @try_piece(0, @room, spare)
}

fn Search.try_piece(edit self, at: Size, space: Int, spare: Int) -> Bool {
  claim loses_nothing(old self, self, result)

  @steps += 1
  piece = @left.remove(at)
  @placed.push(piece)
  if @fill_column(at, space - piece.height, spare) { return true }
  @placed.pop()
  @left.insert(at, piece)
  false
}

fn Search.fill_column(edit self, from: Size, space: Int, spare: Int) -> Bool {
  claim loses_nothing(old self, self, result)

  for at in from..@left.size {
    if @steps > search_steps { return false }
    height = @left[at].height
    was_just_tried = at > from and @left[at - 1].height == height
    if height <= space and not was_just_tried and @try_piece(at, space, spare) { return true }
  }

  // Closing a column that still has room for a piece could never help.
  is_full = @left.all(piece => piece.height > space)
  is_full and space <= spare and @start_column(spare - space)
}
