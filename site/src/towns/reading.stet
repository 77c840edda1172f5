// Reads the streets and districts of a map from a plain list of coordinates.
import ./linestring
import ./pasted_text { Pair, Pairs, TextLine, lines_of, on_line }
import ./punctuation { separators, shows_one_street }

pub const district_keyword = "District"

// A map as it was written, before it has units.
pub data Listing { streets: List<Pairs>, districts: List<ListedDistrict> }
pub data ListedDistrict { line_number: Int, name: Text, corners: Pairs }

// The streets are read just as if the comments and the districts' lines weren't there.
pub fn read_plain(text: Str) -> Listing {
  var street_lines = List<TextLine>(), district_lines = List<TextLine>()
  for line in take lines_of(text) {
    if line.text.trim().strip_prefix(district_keyword) is some(rest) {
      district_lines.push(TextLine { number: line.number, text: rest })
    } else if not line.text.trim().starts_with("#") {
      street_lines.push(line)
    }
  }

  Listing {
    streets: read_streets(linestring.join_wrapped(street_lines)),
    districts: district_lines.map(line => read_district(line)),
  }
}

// The line has lost its keyword. A name may have colons of its own, so it runs to the last one.
fn read_district(line: TextLine) -> ListedDistrict {
  (name, some(corners)) = line.text.cut_last(':')
    else fail on_line(line.number, "a district's name needs a colon after it.")

  ListedDistrict {
    line_number: line.number,
    name,
    corners: read_pairs(TextLine { number: line.number, text: corners }),
  }
}

// A line with several points is a whole street. Lines with one point each make a street together,
// which any other line ends, even a blank one.
fn read_streets(lines: [TextLine]) -> List<Pairs> {
  var streets = List<Pairs>(), column = Column {}
  for line in lines {
    points = read_pairs(line)
    if points.size == 1 {
      column.add(points[0], line.number)
      continue
    }

    column.finish(edit streets)
    if not points.is_empty() { streets.push(points) }
  }

  column.finish(edit streets)
  streets
}

// A street that's written one point to a line.
data Column { first_line: Int = 0, points: Pairs = [] }

fn Column.add(edit self, point: Pair, line_number: Int) {
  if @points.is_empty() { @first_line = line_number }
  @points.push(point)
}

fn Column.finish(edit self, edit streets: List<Pairs>) {
  if @points.size == 1 {
    fail on_line(@first_line, "a street needs at least two points.")
  }

  if not @points.is_empty() { streets.push(replace(edit @points, [])) }
}

fn read_pairs(line: TextLine) -> Pairs {
  text = linestring.without_keyword(line)
  var numbers = List<F64>()
  for word in text.split_in(separators) {
    if word.is_empty() { continue }
    numbers.push(
      word.to_float() else fail on_line(line.number, "“{word.first_bytes(24)}” isn't a number.")
    )
  }

  if linestring.count_in(line) > 1 or not shows_one_street(text) {
    fail on_line(line.number, "give each point two numbers, and each street its own line.")
  }

  if numbers.size % 2 == 1 {
    fail on_line(line.number, "the last point is missing its second number.")
  }

  List.filled_by(numbers.size / 2, i => Pair { first: numbers[2 * i], second: numbers[2 * i + 1] })
}
