// Shares a map's road out among its districts and the rest.
import ./crossing { Border, crossings_of }
import ./outline { Outline }
import ./segment { Bearing, Segment }
import ./tally { Road }

// A district is named by its position in the town's list.
pub type Owner = district(Size) | rest

// A stretch of road that has one owner. It's from `start` to `end`, in nanometers along a segment
// that runs northward and is `whole` nanometers long.
pub data Piece { along: Segment, whole: Int, start: Int, end: Int, owner: Owner }

// Some or all of a segment's road. It has the segment's own bearing, and its pieces' length.
pub data Share { segment: Segment, bearing: Bearing, length: Size, pieces: List<Piece> }

pub Share is Road {
  fn bearing(self) -> Bearing { @bearing }
  fn length(self) -> Int { @length }
}

// Every segment whole, in pieces that go by the outlines.
pub fn shared_out(segments: [Segment], outlines: [Outline]) -> List<Share> {
  borders = outlines.map(outline => Border.of(outline))
  segments.map(segment => {
    length = segment.length()
    pieces = pieces_of(segment.northward(), length, borders)
    Share { segment, bearing: segment.bearing(), length, pieces }
  })
}

// Which of a street's curbs are inside an outline. Along the outline itself, just one is.
data Curbs { left: Bool = false, right: Bool = false }

// A line begins outside every outline, and each crossing takes it in or out of one.
fn pieces_of(along: Segment, whole: Int, borders: [Border]) -> List<Piece> {
  var inside = List.filled(borders.size, Curbs {}), pieces = List<Piece>(), start = 0
  for crossing in crossings_of(along, whole, borders).sorted_by(crossing => crossing.at) {
    if crossing.at > start {
      add(edit pieces, Piece {
        along,
        whole,
        start,
        end: crossing.at,
        owner: owner_of(inside, borders),
      })

      start = crossing.at
    }

    was = inside[crossing.district]
    inside[crossing.district] = Curbs {
      left: was.left != crossing.left,
      right: was.right != crossing.right,
    }
  }

  add(edit pieces, Piece { along, whole, start, end: whole, owner: owner_of(inside, borders) })
  pieces
}

fn add(edit pieces: List<Piece>, piece: Piece) {
  if pieces.last()?.owner == piece.owner {
    pieces[pieces.size - 1].end = piece.end
  } else {
    pieces.push(piece)
  }
}

// The smallest district wins, and on a tie the first.
fn owner_of(inside: [Curbs], borders: [Border]) -> Owner {
  var owner = Owner.rest
  for district, curbs in inside {
    if not (curbs.left or curbs.right) { continue }
    if owner is :district(rival) and borders[rival].area <= borders[district].area { continue }
    owner = :district(district)
  }

  owner
}

// One share for each segment of which the owner has any length.
pub fn owned_by(shares: [Share], owner: Owner) -> List<Share> {
  var owned = List<Share>()
  for share in shares {
    pieces = share.pieces.filter(piece => piece.owner == owner)
    if pieces.is_empty() { continue }
    length = pieces.sum(piece => piece.end - piece.start)
    owned.push(Share { segment: share.segment, bearing: share.bearing, length, pieces })
  }

  owned
}

// All the other road. It's only for painting, so neighbors are joined, whoever owns them.
pub fn pieces_beside(shares: [Share], owner: Owner) -> List<Piece> {
  var others = List<Piece>()
  for share in shares {
    for i, piece in share.pieces {
      if piece.owner == owner { continue }
      if i > 0 and share.pieces[i - 1].owner != owner {
        others[others.size - 1].end = piece.end
      } else {
        others.push(piece)
      }
    }
  }

  others
}
