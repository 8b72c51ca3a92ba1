// How the finished slice comes apart.
import ./tin { Cell, Stripe, Tin, is_firm, stripe_count, width }

// The stripes from `lowest` to `highest`, which come away together.
pub data Piece { lowest: Int, highest: Int }

// Returns the pieces in the order that they're lifted.
pub fn pieces(tin: Tin) -> List<Piece> {
  // They run from the top stripe down to the first, and leave none out.
  claim result.is_empty() == tin.beds.is_empty()
  claim if result.size > 0 {
    result[0].highest == tin.beds.size - 1 and result[result.size - 1].lowest == 0
  }

  claim every at in 1..result.size { result[at].highest == result[at - 1].lowest - 1 }

  // A piece ends at each bed that had set all the way across, and at no other.
  claim every piece in result { is_whole(tin, piece) }

  var found = List<Piece>(), highest = tin.beds.size - 1
  for stripe in reverse 0..tin.beds.size {
    if stripe == 0 or not tin.beds[stripe].is_stuck() {
      found.push(Piece { lowest: stripe, highest })
      highest = stripe - 1
    }
  }

  found
}

pub spec fn is_whole(tin: Tin, piece: Piece) -> Bool {
  0 <= piece.lowest <= piece.highest < tin.beds.size
    and (piece.lowest == 0 or is_firm(tin.beds[piece.lowest]))
    and every stripe in piece.lowest + 1..piece.highest + 1 { not is_firm(tin.beds[stripe]) }
}

spec fn comes_away(tin: Tin, piece: Piece) -> Bool {
  0 <= piece.lowest <= piece.highest < tin.beds.size
    and is_firm(tin.beds[piece.lowest])
    and (piece.highest == tin.beds.size - 1 or is_firm(tin.beds[piece.highest + 1]))
}

// Returns how many cells of a column stay behind when `stripe` and all above it are lifted.
pub fn height_under(tin: Tin, stripe: Int, x: Int) -> Size {
  if stripe == tin.beds.size { return tin.height(x) }
  tin.beds[stripe].heights[x] else panic("a piece ends at a bed that had set")
}

// Returns a piece's cells in one column, from the bottom up.
pub fn Piece.cells(self, tin: Tin, x: Int) -> [Cell] {
  claim if comes_away(tin, self) {
    every stripe in 0..stripe_count {
      result.count(cell => cell.stripe == stripe)
        == if @lowest <= stripe <= @highest {
          tin.columns[x].cells.count(cell => cell.stripe == stripe)
        } else {
          0
        }
    }
  }

  tin.columns[x].cells[height_under(tin, @lowest, x)..height_under(tin, @highest + 1, x)]
}

// In every column, a piece takes all of its own stripes' batter, and none of any other's.
pub proof fn pieces_hold_their_stripes(tin: Tin, at: Int, x: Int, stripe: Stripe) {
  require 0 <= at < pieces(tin).size, 0 <= x < width

  spec piece = pieces(tin)[at]
  claim piece.cells(tin, x) returns _
  claim piece.cells(tin, x).count(cell => cell.stripe == stripe)
    == if piece.lowest <= stripe <= piece.highest {
      tin.columns[x].cells.count(cell => cell.stripe == stripe)
    } else {
      0
    }
}
