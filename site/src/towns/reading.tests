// However streets are punctuated, they're read as they were meant, or else refused.

table Style  | opening: Str   | in_point: Str | between_points: Str | closing: Str {
  commas     | ""             | ","           | " "                 | ""
  spaces     | ""             | " "           | ","                 | ""
  roomy      | ""             | ","           | ", "                | ""
  semicolons | ""             | ", "          | "; "                | ""
  tabs       | ""             | " "           | "\t"                | ""
  tuples     | "("            | ", "          | "), ("              | ")"
  well_known | "LINESTRING (" | " "           | ", "                | ")"
}

table Ending      | characters: Str {
  line_feed       | "\n"
  both            | "\r\n"
  carriage_return | "\r"
}

// Only well-known text can be wrapped.
data Corner { east: i8, north: i8, height: u8, is_wrapped: Bool }
type Corners = List<Corner> where 2 <= it.size <= 5
type Streets = List<Corners> where 1 <= it.size <= 4

fn written(street: Corners, style: Style, ending: Ending, numbers: Size = 2) -> Text {
  points = street.map(corner => {
    wrap = if corner.is_wrapped and style == :well_known { ending.characters } else { "" }
    all = ["{corner.east}", "{corner.north}", "{corner.height}", "0"]
    wrap + all[..numbers].join(style.in_point)
  })

  style.opening + points.join(style.between_points) + style.closing
}

fn meant(street: Corners) -> Line {
  street.map(corner => Pair { first: F64(corner.east), second: F64(corner.north) })
}

test "streets on their own lines are read just as they were meant" (
  streets: Streets,
  style: Style,
  ending: Ending,
) {
  text = streets.map(street => written(street, style, ending)).join(ending.characters)
  expect read_plain(text) == streets.map(meant)
}

test "points of more than two numbers are refused" (street: Corners, style: Style, ending: Ending) {
  for numbers in 3..=4 {
    expect read_plain(written(street, style, ending, numbers: numbers)) fails Unreadable { .. }
  }
}

test "streets that are bracketed on one line are refused" (
  first: Corners,
  others: Streets,
  style: Style,
) {
  // A tuple's brackets are round its points, and don't mark out a street.
  if style == :tuples { return }
  streets = ([first][..] + others).map(street => {
    "({written(street.map(corner => Corner { ..corner, is_wrapped: false }), style, :line_feed)})"
  })

  expect read_plain(streets.join(", ")) fails Unreadable { .. }
}

test "a row of bare numbers is read in pairs" (street: Corners) {
  for mark in [",", ", ", " ", ";", "\t"] {
    text = street.map(corner => "{corner.east}{mark}{corner.north}").join(mark)
    expect read_plain(text) == [meant(street)]
  }
}
