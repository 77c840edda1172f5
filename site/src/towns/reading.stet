// Reads the lines of a map from pasted text, which is a plain list of coordinates or GeoJSON.
import json
import ./punctuation { separators, shows_one_street }

// Two numbers as they were written. What they mean depends on the units.
pub data Pair { first: F64, second: F64 }

// A street's points, in order.
pub type Line = List<Pair>

// The message is for the person who pasted the text.
pub data Unreadable { message: Text }

pub fn is_geojson(text: Str) -> Bool { text.trim().starts_with("\{") }

pub const district_keyword = "District"
const street_keyword = "LINESTRING"

// A district as it was written, and the number of its line.
pub data DistrictRow { number: Int, name: Text, corners: Line }

fn lines_of(text: Str) -> List<Text> {
  (text.replace("\r\n", "\n").replace("\r", "\n") + "\n\n").lines().map(line => Text(line))
}

// A name may have colons of its own, so it runs to the last one.
pub fn read_districts(text: Str) -> List<DistrictRow> {
  var rows = List<DistrictRow>()
  for index, line in lines_of(text) {
    rest = line.trim().strip_prefix(district_keyword) else continue
    (name, some(corners)) =
      rest.cut_last(':') else fail on_row(index + 1, "a district's name needs a colon after it.")

    rows.push(DistrictRow { number: index + 1, name, corners: read_row(corners, index + 1) })
  }

  rows
}

// A row with several points is a whole street. Rows with one point each make a street together,
// which a blank row ends.
pub fn read_plain(text: Str) -> List<Line> {
  var lines = List<Line>(), column = Line(), column_start = 0
  for row in rows_of(text) {
    points = read_row(row.text, row.number)
    if points.size == 1 {
      if column.is_empty() { column_start = row.number }
      column.push(points[0])
      continue
    }

    if column.size == 1 {
      fail on_row(column_start, "a street needs at least two points.")
    }

    if not column.is_empty() { lines.push(replace(edit column, [])) }
    if not points.is_empty() { lines.push(points) }
  }

  lines
}

// The number is that of the line on which it starts.
data Row { number: Int, text: Text }

// This leaves out the comments and districts, makes one row of a wrapped LINESTRING, and ends with
// a blank row.
fn rows_of(text: Str) -> List<Row> {
  var rows = List<Row>(), is_wrapped = false
  for index, line in lines_of(text) {
    if line.trim().starts_with("#") or line.trim().starts_with(district_keyword) { continue }
    has_keyword = line.contains(street_keyword)
    if is_wrapped and has_keyword { break }
    if is_wrapped {
      rows[rows.size - 1].text.add(" {line.trim()}")
    } else {
      rows.push(Row { number: index + 1, text: line })
    }

    is_wrapped = (is_wrapped or has_keyword) and not line.has(')')
  }

  if is_wrapped {
    fail on_row(rows[rows.size - 1].number, "this LINESTRING has no closing bracket.")
  }

  rows
}

pub fn on_row(number: Int, problem: Str) -> Unreadable {
  Unreadable { message: "Line {number}: {problem}" }
}

// Whether a row has a LINESTRING, and a digit that isn't in the brackets of one.
fn has_other_columns(row: Str) -> Bool {
  (before, some(rest)) = row.cut_text(street_keyword) else return false
  before.bytes.any(c => c.is_digit())
    or rest.split_text(street_keyword).any(has_digit_outside_first_brackets)
}

fn has_digit_outside_first_brackets(text: Str) -> Bool {
  var depth = 0, has_closed = false
  for c in text.bytes {
    if c == '(' { depth += 1 }
    if c == ')' { (depth, has_closed) = (depth - 1, has_closed or depth == 1) }
    if c.is_digit() and (depth <= 0 or has_closed) { return true }
  }

  false
}

fn read_row(row: Str, number: Int) -> Line {
  if has_other_columns(row) {
    fail on_row(
      number,
      "there's a number outside the LINESTRING's brackets. Other columns have to be removed.",
    )
  }

  // Dropping the keyword lets this read well-known text too.
  text = row.replace(street_keyword, " ")
  var numbers = List<F64>()
  for word in text.split_in(separators) {
    if word.is_empty() { continue }
    numbers.push(
      word.to_float() else fail on_row(number, "“{word.first_bytes(24)}” isn't a number.")
    )
  }

  if row.count(street_keyword) > 1 or not shows_one_street(text) {
    fail on_row(number, "give each point two numbers, and each street its own line.")
  }

  if numbers.size % 2 == 1 {
    fail on_row(number, "the last point is missing its second number.")
  }

  List.filled_by(numbers.size / 2, i => Pair { first: numbers[2 * i], second: numbers[2 * i + 1] })
}

// Points and polygons aren't streets, so they're passed over.
pub fn read_geojson(text: Str) -> List<Line> {
  var lines = List<Line>()
  {
    collect_lines(json.parse(text).root(), edit lines)
  } catch e {
    fail Unreadable { message: "That GeoJSON can't be read: {e}" }
  }

  lines
}

fn collect_lines(node: json.Node, edit lines: List<Line>) fails json.Error {
  match node.at("type").opt_text() else "" {
    "FeatureCollection" => for feature in node.at("features").items() {
      collect_lines(feature, edit lines)
    }
    "GeometryCollection" => for part in node.at("geometries").items() {
      collect_lines(part, edit lines)
    }
    "Feature" => if node.at("geometry").has_value() {
      collect_lines(node.at("geometry"), edit lines)
    }
    "LineString" => lines.push(read_positions(node.at("coordinates")))
    "MultiLineString" => for part in node.at("coordinates").items() {
      lines.push(read_positions(part))
    }
    else => {}
  }
}

fn read_positions(node: json.Node) -> Line {
  node.list(position => Pair { first: position.item(0).float(), second: position.item(1).float() })
}
