// Asks how long it would take to find every way to put n queens on an n by n board, so that none
// attacks another. The search places one queen in each row.
import random
import sizeup

// How many squares the real search tests in a second. Time a small search to find your own rate.
const squares_per_second = 1e9

// A row has to fit in a mask.
type BoardSize = Int where 1 <= it <= 63

// Each mask has a bit for each square of the next row that a queen attacks from that direction.
data Board { size: BoardSize, placed: Int = 0, above: u64 = 0, left: u64 = 0, right: u64 = 0 }

fn Board.free_squares(self, rows_ahead: Int) -> u64 {
  attacked = @above | (@left <<% rows_ahead) | (@right >> rows_ahead)
  ~attacked & ((u64(1) << @size) - 1)
}

fn next_boards(board: Board) -> List<Board> {
  free = board.free_squares(0)
  var boards = List<Board>()
  for column in 0..board.size {
    queen = u64(1) << column
    if (free & queen) == 0 { continue }
    boards.push(Board {
      size: board.size,
      placed: board.placed + 1,
      above: board.above | queen,
      left: (board.left | queen) <<% 1,
      right: (board.right | queen) >> 1,
    })
  }

  boards
}

// Boards with as many free squares left tend to have subtrees of similar size.
fn room_left(board: Board) -> Int {
  var room = 0
  for row in 0..board.size - board.placed { room += board.free_squares(row).count_ones() }
  room
}

fn size_up(size: BoardSize) -> sizeup.Report {
  var rng = random.new(2027)
  sizeup.estimate(
    Board { size },
    next_boards,
    edit rng,
    is_solution: board => board.placed == size,
    cost: board => if board.placed == size { 0 } else { size },
    category: room_left,
  )
}

fn time_text(seconds: F64) -> Text {
  for (unit, length) in [("years", 31_557_600.0), ("days", 86_400.0), ("minutes", 60.0)] {
    if seconds >= 2.0 * length { return "about {(seconds / length).to_fixed(0)} {unit}" }
  }

  if seconds >= 2.0 { "about {seconds.to_fixed(0)} seconds" } else { "a moment" }
}

fn verdict(report: sizeup.Report) -> Text {
  match report.total {
    :exact(total) | :estimated(total) => {
      squares = total.cost.to_float() else return "The search would never end."
      "The search would take {time_text(squares / squares_per_second)}."
    }
    :cut_off(_) => "The tree goes below the depth limit, so its full cost isn't known."
  }
}

fn main() {
  Console.print(size_up(8).depth_table())
  for size in [8, 16, 24] {
    report = size_up(size)
    Console.print("{size} queens\n{report}\n{verdict(report)}\n")
  }
}
