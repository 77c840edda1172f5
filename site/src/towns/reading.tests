// However streets are punctuated, they're read as they were meant, or else refused.
import ./pasted_text { Unreadable }

table Style  | opening: Str   | in_point: Str | between_points: Str | closing: Str {
  commas     | ""             | ","           | " "                 | ""
  spaces     | ""             | " "           | ","                 | ""
  loose      | ""             | ", "          | " "                 | ""
  roomy      | ""             | ","           | ", "                | ""
  semicolons | ""             | ", "          | "; "                | ""
  tabs       | ""             | " "           | "\t"                | ""
  cells      | ""             | ","           | "\t"                | ""
  columns    | ""             | "\t"          | ";"                 | ""
  pairs      | "("            | " "           | ") ("               | ")"
  nested     | "(("           | ", "          | "), ("              | "))"
  tuples     | "("            | ", "          | "), ("              | ")"
  well_known | "LINESTRING (" | " "           | ", "                | ")"
}

table Ending      | characters: Str {
  line_feed       | "\n"
  both            | "\r\n"
  carriage_return | "\r"
}

// A point may be written with a height, or with that and a measure.
type Numbers = Size where 2 <= it <= 4

// Only well-known text can be wrapped.
data Corner { east: i8, north: i8, height: u8, numbers: Numbers, is_wrapped: Bool }
type Corners = List<Corner> where 2 <= it.size <= 5
type Streets = List<Corners> where 1 <= it.size <= 4

fn written(street: Corners, style: Style, ending: Ending, most_numbers: Size = 2) -> Text {
  points = street.map(corner => {
    wrap = if corner.is_wrapped and style == :well_known { ending.characters } else { "" }
    all = ["{corner.east}", "{corner.north}", "{corner.height}", "0"]
    wrap + all[..min(corner.numbers, most_numbers)].join(style.in_point)
  })

  style.opening + points.join(style.between_points) + style.closing
}

fn meant(street: Corners) -> Pairs {
  street.map(corner => Pair { first: F64(corner.east), second: F64(corner.north) })
}

test "streets on their own lines are read just as they were meant" (
  streets: Streets,
  style: Style,
  ending: Ending,
) {
  text = streets.map(street => written(street, style, ending)).join(ending.characters)
  expect read_plain(text).streets == streets.map(meant)
}

test "points of more than two numbers are refused" (street: Corners, style: Style, ending: Ending) {
  for numbers in 3..=4 {
    all_alike = street.map(corner => Corner { ..corner, numbers })
    expect read_plain(written(all_alike, style, ending, most_numbers: 4)) fails Unreadable { .. }
  }
}

test "so is a street in which only some points have more" (street: Corners, ending: Ending) {
  if street.all(corner => corner.numbers == 2) { return }
  for style in Style.all {
    expect read_plain(written(street, style, ending, most_numbers: 4)) fails Unreadable { .. }
  }
}

fn on_one_line(street: Corners, style: Style) -> Text {
  written(street.map(corner => Corner { ..corner, is_wrapped: false }), style, :line_feed)
}

const marks: List<Text> = [",", ", ", " ", ";", "; ", "\t"]

test "streets that are bracketed on one line are refused" (first: Corners, others: Streets) {
  for style in Style.all {
    streets = ([first][..] + others).map(street => "({on_one_line(street, style)})")
    for mark in marks {
      expect read_plain(streets.join(mark)) fails Unreadable { .. }
    }
  }
}

test "so are streets that are divided by another mark than their points are" (
  first: Corners,
  others: Streets,
) {
  for style in Style.all {
    streets = ([first][..] + others).map(street => on_one_line(street, style))
    for mark in marks {
      between_streets = style.closing + mark + style.opening
      if between_streets.replace(" ", "") == style.between_points.replace(" ", "") { continue }
      expect read_plain(streets.join(mark)) fails Unreadable { .. }
    }
  }
}

type Cells = List<i8> where it.size <= 3

test "a LINESTRING with any number beside it is refused for its columns" (
  street: Corners,
  before: Cells,
  after: Cells,
  ending: Ending,
) {
  if before.is_empty() and after.is_empty() { return }
  for (opening, closing) in [("", ""), ("\"", "\""), ("A", ".5")] {
    (left, right) =
      (before.map(n => "{opening}{n}{closing}"), after.map(n => "{opening}{n}{closing}"))
    for mark in marks {
      row = (left + [written(street, :well_known, ending)] + right).join(mark)
      expect read_plain("\n{row}") fails Unreadable {
        message: "Line 2: there's a number outside the LINESTRING's brackets. Other columns have to be removed.",
      }
    }
  }
}

test "nor are single numbers in the cells beside any other street taken for points" (
  street: Corners,
  before: Cells,
  after: Cells,
) {
  if before.is_empty() and after.is_empty() { return }
  for style in [Style.commas, Style.spaces, Style.loose, Style.roomy, Style.cells, Style.tuples] {
    cells = before.map(n => "{n}") + [on_one_line(street, style)] + after.map(n => "{n}")
    for mark in ["\t", ";"] { expect read_plain(cells.join(mark)) fails Unreadable { .. } }
  }
}

test "a row of bare numbers is read in pairs" (street: Corners) {
  for mark in marks {
    text = street.map(corner => "{corner.east}{mark}{corner.north}").join(mark)
    expect read_plain(text).streets == [meant(street)]
  }
}

test "careless spacing doesn't refuse a street" {
  text = each(
    "0,0 100,0  100,100 0,100",
    "0, 0 100,0 100 , 100 0,100",
    "0,0, 100, 0, 100,100, 0, 100",
    "0 0 100 0  100 100 0 100",
    "  0   0 100   0 100 100   0 100",
    "0,0; 100 0;100,100; 0\x0c100;",
    "0,0\t\t100,0\t100,100\t0,100",
    "( 0,0 ),( 100,0 ), (100 100) , (0, 100)",
    "LINESTRING(0 0,100 0,\n\t100 100,\n\t0 100\n)",
    "LINESTRING (0\t0,100\t0,100\t100,0\t100)",
  )

  expect read_plain(text) == read_plain("0,0 100,0 100,100 0,100")
}

test "heights and streets that only spacing or brackets set off are refused" {
  text = each(
    "0 0 5  100 0 5",
    "0 0  100 0 5  100 100 5",
    "0\t0\t5\t\t100\t0\t5",
    "0 0,100 0, 0 50,100 50",
    "0,0\t100,0\t\t0,50\t100,50",
    "0,0;100,0;;0,50;100,50",
    "((0, 0)), ((100, 0))",
    "LINESTRING (0 0) LINESTRING (100 0)",
  )

  expect read_plain(text) fails Unreadable { .. }
}
