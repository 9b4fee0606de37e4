// A slow, plain version of the simulation, for tests to compare with. It keeps a velocity for each
// ball and a list for the free stack, and shares no logic with the real one.
import ./ball { Ball, Cargo }

pub data Piece { address: u32, x: Int, y: Int, dx: Int, dy: Int, ball: Ball }

pub data Model { width: Int, height: Int, time: Int = 0, pieces: List<Piece> = [], free: List<u32> }

pub fn Model.place(edit self, x: Int, y: Int, ball: Ball) {
  address = @free.pop() else panic("the model's heap is full")
  @pieces.push(Piece { address, x, y, dx: 2 * (x % 2) - 1, dy: 2 * (y % 2) - 1, ball })
}

// Returns the model one step later, or none if its heap would overflow.
pub fn Model.stepped(self) -> Model? {
  var next = Model { ..self, time: @time + 1, pieces: [] }

  // Balls meet if they're heading for the same grid point. Sorting puts those in reading order.
  sorted = @pieces.sorted_by(piece => meeting_point(piece))
  for group in sorted.chunks_by(piece => meeting_point(piece)) {
    (row, column) = meeting_point(group[0])
    is_open = 0 < column < @width and 0 < row < @height
    var pieces = group.map(piece => @moved(piece, group))
    if is_open and pieces is [a, b] and can_merge(a, b) {
      (host, guest) = if a.ball.number < b.ball.number { (a, b) } else { (b, a) }
      axis = if a.x == b.x { ball.Axis.across } else { :down }
      cargo = Cargo { passenger: guest.ball.number, axis, fuse: 0 }
      next.free.push(guest.address)
      next.pieces.push(Piece { ..host, ball: Ball { ..host.ball, cargo } })
    } else if is_open and pieces is [host] and host.ball.cargo is some(cargo) and cargo.fuse == 0 {
      address = try next.free.pop()
      guest = Piece {
        ..host,
        address,
        ball: Ball { number: cargo.passenger, color: host.ball.color },
      }

      next.pieces.push(Piece { ..host, ball: Ball { ..host.ball, cargo: none } })
      next.pieces.push(match cargo.axis {
        :across => Piece { ..guest, y: host.y - host.dy, dy: -host.dy }
        :down => Piece { ..guest, x: host.x - host.dx, dx: -host.dx }
      })
    } else {
      next.pieces.append(pieces)
    }
  }

  next
}

fn meeting_point(piece: Piece) -> (Int, Int) {
  (piece.y + max(piece.dy, 0), piece.x + max(piece.dx, 0))
}

fn can_merge(a: Piece, b: Piece) -> Bool {
  a.ball.cargo is none
    and b.ball.cargo is none
    and a.ball.color == b.ball.color
    and (a.x == b.x or a.y == b.y)
}

// Along each axis, a ball either advances or turns around.
fn Model.moved(self, piece: Piece, group: [Piece]) -> Piece {
  var goes_across = true, goes_down = true, moved = copy piece
  if group.size == 1 and piece.ball.cargo is some(cargo) {
    (goes_across, goes_down) = (cargo.axis == :across, cargo.axis == :down)
  } else if group is [a, b] and a.ball.cargo is none and b.ball.cargo is none {
    (goes_across, goes_down) = (a.y != b.y, a.y == b.y)
  }

  if goes_across and 0 <= piece.x + piece.dx < @width {
    moved.x += piece.dx
  } else {
    moved.dx *= -1
  }

  if goes_down and 0 <= piece.y + piece.dy < @height { moved.y += piece.dy } else { moved.dy *= -1 }
  if edit moved.ball.cargo is some(cargo) { cargo.fuse = (cargo.fuse + 1) % 15 }
  moved
}
