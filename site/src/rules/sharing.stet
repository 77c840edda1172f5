// Shares a map's road out among its districts and the rest.
import ./crossing { Border, Crossing, Curb, crossed_by, crossings_of, sides_crossed }
import ./outline { Outline }
import ./repeats { Parts, measured, parts_make_the_length, parts_of }
import ./rose { petal_roads }
import ./segment { Bearing, Segment }
import ./tally { Road }

// A district is named by its position in the town's list.
pub type Owner = district(Size) | rest

pub spec fn Owner.is_among(self, district_count: Int) -> Bool {
  if self is :district(at) { at < district_count } else { true }
}

// A stretch of road that has one owner. It's from `start` to `end`, in nanometers along a segment
// that runs northward and is `whole` nanometers long.
pub data Piece { along: Segment, whole: Int, start: Int, end: Int, owner: Owner } where start < end

// Some or all of a segment's road. It has the segment's own bearing, and its pieces' length. Its
// `repeats` add nothing to that, since they're counted with other segments.
pub data Share {
  segment: Segment,
  bearing: Bearing,
  length: Size,
  pieces: List<Piece>,
  repeats: List<Piece>,
}

pub fn Share.all_pieces(self) -> List<Piece> { @repeats + @pieces }

pub Share is Road {
  fn bearing(self) -> Bearing { @bearing }
  fn length(self) -> Int { @length }
}

// A district has the road that's inside its outline or along it. A line begins outside every
// outline, and each crossing takes it in or out of one.
pub spec fn covers(border: Border, street: Segment, step: Int) -> Bool {
  sides_crossed(street, :left, border.sides, step) % 2 == 1
    or sides_crossed(street, :right, border.sides, step) % 2 == 1
}

// Of the districts that cover some road, the smallest has it, and on a tie the first.
pub spec fn wins(owner: Owner, borders: [Border], is_covering: fn(Int) -> Bool) -> Bool {
  match owner {
    :district(own) => own < borders.size and is_covering(own) and every other in 0..borders.size {
      not is_covering(other)
        or borders[own].area < borders[other].area
        or (borders[own].area == borders[other].area and own <= other)
    }
    :rest => every other in 0..borders.size { not is_covering(other) }
  }
}

// Whether an owner has a street's nanometer number `step`.
pub spec fn owns(owner: Owner, borders: [Border], street: Segment, step: Int) -> Bool {
  wins(
    owner,
    borders,
    district => 0 <= district < borders.size and covers(borders[district], street, step),
  )
}

// How many of a street's first `end` nanometers an owner has.
pub spec fn owned_up_to(owner: Owner, borders: [Border], street: Segment, end: Int) -> Int {
  if end <= 0 { return 0 }
  owned_up_to(owner, borders, street, end - 1)
    + if owns(owner, borders, street, end - 1) { 1 } else { 0 }
}

pub spec fn road_in(pieces: [Piece], owner: Owner) -> Int {
  pieces.sum(piece => if piece.owner == owner { piece.end - piece.start } else { 0 })
}

pub fn borders_of(outlines: [Outline]) -> List<Border> {
  outlines.map(outline => Border.of(outline))
}

// The road that an owner has of a segment.
pub spec fn owned_length(segment: Segment, borders: [Border], owner: Owner) -> Int {
  owned_up_to(owner, borders, segment.northward(), segment.length())
}

spec fn are_pieces_of(pieces: [Piece], part: Segment?, borders: [Border]) -> Bool {
  pieces.sum(piece => piece.end - piece.start) == measured(part, segment => segment.length())
    and (every piece in pieces { piece.owner.is_among(borders.size) })
    and every owner: Owner {
      road_in(pieces, owner) == measured(part, segment => owned_length(segment, borders, owner))
    }
}

pub spec fn is_shared_out(share: Share, parts: Parts, borders: [Border]) -> Bool {
  share.segment == parts.segment
    and share.bearing == parts.segment.bearing()
    and share.length == measured(parts.counted, segment => segment.length())
    and are_pieces_of(share.pieces, parts.counted, borders)
    and are_pieces_of(share.repeats, parts.repeated, borders)
}

// Every segment whole, in pieces that go by the outlines.
pub fn shared_out(segments: [Parts], outlines: [Outline]) -> List<Share> {
  claim result.size == segments.size
  claim every i, share in result { is_shared_out(share, segments[i], borders_of(outlines)) }

  borders = borders_of(outlines)
  segments.map(parts => share_of(parts, borders))
}

fn share_of(parts: Parts, borders: [Border]) -> Share {
  claim is_shared_out(result, parts, borders)

  pieces = pieces_along(parts.counted, borders)
  Share {
    segment: parts.segment,
    bearing: parts.segment.bearing(),
    length: length_of(pieces),
    pieces,
    repeats: pieces_along(parts.repeated, borders),
  }
}

fn pieces_along(part: Segment?, borders: [Border]) -> List<Piece> {
  proved require if part is some(segment) { segment.northward() == segment } else { true }
  claim are_pieces_of(result, part, borders)

  along = part else return []
  pieces_of(along, along.length(), borders)
}

pub fn length_of(pieces: [Piece]) -> Int { pieces.sum(piece => piece.end - piece.start) }

// The road that went uncounted.
pub fn repeated_road(shares: [Share]) -> Int {
  claim result == shares.sum(share => share.repeats.sum(piece => piece.end - piece.start))

  shares.sum(share => length_of(share.repeats))
}

// These are the two amounts that the heading gives.
pub proof fn counted_and_repeated_add_up(map: [Segment], outlines: [Outline], shares: [Share]) {
  require parts_of(map) returns _ and shared_out(parts_of(map), outlines) returns _
  require shares == shared_out(parts_of(map), outlines)
  claim petal_roads(shares).sum() + repeated_road(shares) == map.sum(segment => segment.length())

  prove every i, share in shares {
    share.length + share.repeats.sum(piece => piece.end - piece.start) == map[i].length()
  } by {
    parts_make_the_length(parts_of(map)[i])
  }
}

// Which of a street's curbs are inside an outline. Along the outline itself, just one is.
data Curbs { left: Bool = false, right: Bool = false }

fn pieces_of(along: Segment, whole: Int, borders: [Border]) -> List<Piece> {
  proved require whole == along.length()
  claim every owner: Owner {
    road_in(result, owner) == owned_up_to(owner, borders, along, whole)
  }

  claim result.sum(piece => piece.end - piece.start) == whole
  claim every piece in result { piece.owner.is_among(borders.size) }

  var inside = List.filled(borders.size, Curbs {}), pieces = List<Piece>(), start = 0
  crossings = crossings_of(along, whole, borders).sorted_by(crossing => crossing.at)
  for i, crossing in crossings {
    // The curbs follow the crossings that have been passed, and the road up to `start` is settled.
    invariant inside.size == borders.size and follows(inside, crossings[..i])
    invariant every owner: Owner {
      road_in(pieces, owner) == owned_up_to(owner, borders, along, start)
    }

    invariant pieces.sum(piece => piece.end - piece.start) == start
    invariant if pieces.last() is some(last) { last.end == start }

    if crossing.at > start {
      proof one_owner_between(crossings, i, inside, borders, along, start, crossing.at)
      add(edit pieces, Piece {
        along,
        whole,
        start,
        end: crossing.at,
        owner: owner_of(inside, borders),
      })

      start = crossing.at
    }

    was = inside[crossing.district]
    inside[crossing.district] = Curbs {
      left: was.left != crossing.left,
      right: was.right != crossing.right,
    }
  }

  proof one_owner_between(crossings, crossings.size, inside, borders, along, start, whole)
  add(edit pieces, Piece { along, whole, start, end: whole, owner: owner_of(inside, borders) })
  pieces
}

spec fn lists_crossings(crossings: [Crossing], borders: [Border], street: Segment) -> Bool {
  every district in 0..borders.size, curb: Curb, step: Int {
    if 0 <= step < street.length() {
      crossed_by(crossings, district, curb, step)
        == sides_crossed(street, curb, borders[district].sides, step)
    }
  }
}

spec fn follows(inside: [Curbs], passed: [Crossing]) -> Bool {
  every district, curbs in inside {
    curbs.left == (passed.count(crossing => crossing.is_of(district, :left)) % 2 == 1)
      and curbs.right == (passed.count(crossing => crossing.is_of(district, :right)) % 2 == 1)
  }
}

// No road changes hands between one crossing and the next.
proof fn one_owner_between(
  crossings: [Crossing],
  passed: Int,
  inside: [Curbs],
  borders: [Border],
  street: Segment,
  start: Int,
  end: Int,
) {
  require 0 <= passed <= crossings.size and 0 <= start <= end <= street.length()
  require lists_crossings(crossings, borders, street)
  require inside.size == borders.size and follows(inside, crossings[..passed])
  require every i, crossing in crossings {
    if i < passed { crossing.at <= start } else { crossing.at >= end }
  }

  claim every owner: Owner {
    owned_up_to(owner, borders, street, end) - owned_up_to(owner, borders, street, start)
      == if owner == owner_of(inside, borders) { end - start } else { 0 }
  }

  decreases end

  if start < end {
    one_owner_between(crossings, passed, inside, borders, street, start, end - 1)
    prove every district in 0..borders.size, curb: Curb {
      crossed_by(crossings, district, curb, end - 1)
        == crossings[..passed].count(crossing => crossing.is_of(district, curb))
    } by {
      prove crossed_by(crossings[passed..], district, curb, end - 1) == 0
      prove crossed_by(crossings[..passed], district, curb, end - 1)
        == crossings[..passed].count(crossing => crossing.is_of(district, curb))
    }

    prove every district, curbs in inside {
      covers(borders[district], street, end - 1) == (curbs.left or curbs.right)
    }

    prove every owner: Owner {
      owns(owner, borders, street, end - 1) == (owner == owner_of(inside, borders))
    }
  }
}

fn add(edit pieces: List<Piece>, piece: Piece) {
  if pieces.last()?.owner == piece.owner {
    pieces[pieces.size - 1].end = piece.end
  } else {
    pieces.push(piece)
  }
}

// The smallest district wins, and on a tie the first.
fn owner_of(inside: [Curbs], borders: [Border]) -> Owner {
  proved require inside.size == borders.size
  claim every other: Owner {
    (other == result)
      == wins(other, borders, d => 0 <= d < inside.size and (inside[d].left or inside[d].right))
  }

  var owner = Owner.rest
  for district, curbs in inside {
    invariant wins(owner, borders, d => 0 <= d < district and (inside[d].left or inside[d].right))

    if not (curbs.left or curbs.right) { continue }
    if owner is :district(rival) and borders[rival].area <= borders[district].area { continue }
    owner = :district(district)
  }

  owner
}

// One share for each segment of which the owner has any length, counted or repeated.
pub fn owned_by(shares: [Share], owner: Owner) -> List<Share> {
  claim result.size
    == shares.count(share => road_in(share.pieces, owner) + road_in(share.repeats, owner) > 0)
  spec kept = shares.filter(share => share.enters(owner))
  claim result.size == kept.size and every i, share in result {
    share.segment == kept[i].segment
      and share.bearing == kept[i].bearing
      and share.length == road_in(kept[i].pieces, owner)
      and share.pieces.sum(piece => piece.end - piece.start) == share.length
      and share.repeats.sum(piece => piece.end - piece.start) == road_in(kept[i].repeats, owner)
  }

  shares.filter(share => share.enters(owner)).map(share => share.portion(owner))
}

fn Share.enters(self, owner: Owner) -> Bool {
  @pieces.any(piece => piece.owner == owner) or @repeats.any(piece => piece.owner == owner)
}

fn Share.portion(self, owner: Owner) -> Share {
  claim result.bearing == @bearing and result.length == road_in(@pieces, owner)
  claim result.repeats.sum(piece => piece.end - piece.start) == road_in(@repeats, owner)

  pieces = @pieces.filter(piece => piece.owner == owner)
  Share {
    segment: @segment,
    bearing: @bearing,
    length: length_of(pieces),
    pieces,
    repeats: @repeats.filter(piece => piece.owner == owner),
  }
}

// All the other road, once. It's only for painting, so neighbors are joined, whoever owns them.
pub fn pieces_beside(shares: [Share], owner: Owner) -> List<Piece> {
  var others = List<Piece>()
  for share in shares {
    for i, piece in share.pieces {
      if piece.owner == owner { continue }
      if i > 0 and share.pieces[i - 1].owner != owner {
        others[others.size - 1].end = piece.end
      } else {
        others.push(piece)
      }
    }
  }

  others
}

// However an owner's road is picked out by its bearing, it's the owner's pieces that are added up.
pub proof fn owned_by_keeps_the_road(shares: [Share], owner: Owner, counts: fn(Bearing) -> Bool) {
  require owned_by(shares, owner) returns _
  claim owned_by(shares, owner).sum(share => if counts(share.bearing) { share.length } else { 0 })
    == shares.sum(share => if counts(share.bearing) { road_in(share.pieces, owner) } else { 0 })

  spec kept = shares.filter(share => share.enters(owner))
  prove owned_by(shares, owner).sum(share => if counts(share.bearing) { share.length } else { 0 })
    == kept.sum(share => if counts(share.bearing) { road_in(share.pieces, owner) } else { 0 })
}
