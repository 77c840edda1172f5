// What the punctuation of a line of numbers shows about its points.

pub const separators = ascii_set_where(c => c.is_space() or c is ',' | ';' | '(' | ')')

// What stands between two numbers. Its marks leave out its spaces, and all but one of its tabs.
// It's padded if it has any of those to spare.
data Gap { marks: Text, is_padded: Bool }

fn Gap.of(text: Str) -> Gap {
  var marks = ""
  for word in text.words() { marks.add(word) }
  if text.has('\t') { marks.add("\t") }
  Gap { marks, is_padded: text.size > max(marks.size, 1) }
}

// A comma and a space are level, since either may be the one that's inside a point.
type Strength = comma_or_space | semicolon_or_tab | bracket

fn Gap.strength(self) -> Strength {
  if @marks.has('(') or @marks.has(')') { return :bracket }
  if @marks.has(';') or @marks.has('\t') { :semicolon_or_tab } else { :comma_or_space }
}

fn Gap.has_marks(self) -> Bool { @marks != "" }

// Between two points of one street, any brackets close just one point and open the next.
fn Gap.has_nested_brackets(self) -> Bool {
  (@marks.count(")"), @marks.count("(")) is not (0, 0) | (1, 1)
}

fn gaps_in(line: Str) -> List<Gap> {
  var gaps = List<Gap>(), rest = line.trim_chars(separators)
  while rest.bytes.find_in(separators) is some(start) {
    end = rest.bytes.skip(start, separators)
    gaps.push(Gap.of(rest[start..end]))
    rest = rest[end..]
  }

  gaps
}

// When a line's numbers are taken in pairs, its gaps are by turns inside a point and between two.
data Punctuation { gaps: List<Gap>, inside: List<Gap>, between: List<Gap>, has_brackets: Bool }

fn Punctuation.of(line: Str) -> Punctuation {
  gaps = gaps_in(line)
  inside = List.filled_by((gaps.size + 1) / 2, i => gaps[2 * i])
  between = List.filled_by(gaps.size / 2, i => gaps[2 * i + 1])
  Punctuation { gaps, inside, between, has_brackets: line.has('(') }
}

// Whether taking a line's numbers in pairs agrees with its punctuation. If it doesn't, the line has
// heights, other columns or several streets, and the pairs would make a different map.
pub fn shows_one_street(line: Str) -> Bool {
  punctuation = Punctuation.of(line)
  if punctuation.between.is_empty() { return not punctuation.has(:bracket_in_point) }
  not Flaw.all.any(flaw => punctuation.has(flaw))
}

// The ways in which punctuation can disagree with the pairs.
table Flaw          | example: Str {
  bracket_in_point  | "(0) (0) (100) (0)"
  mixed_dividers    | "0,0 100,0; 0,50 100,50"
  nested_brackets   | "((0, 0)), ((100, 0))"
  unlike_points     | "0,0,5 100,0,5"
  spreadsheet_cells | "17;0,0;100,0;50"
  uneven_padding    | "0,0,5, 100,0,5"
  padded_heights    | "0 0 5  100 0 5"
  padded_streets    | "0 0,100 0, 0 50,100 50"
}

test "each flaw's example has that flaw and no other" {
  flaw = each(Flaw.all)
  expect Flaw.all.filter(other => Punctuation.of(flaw.example).has(other)) == [flaw]
  expect not shows_one_street(flaw.example)
}

// All but the first flaw need a line that has a divider.
fn Punctuation.has(self, flaw: Flaw) -> Bool {
  match flaw {
    :bracket_in_point => @inside.any(gap => gap.strength() == :bracket)
    :mixed_dividers => @between.any(gap => gap.marks != @divider().marks)
    :nested_brackets => @divider().has_nested_brackets()
    :unlike_points => @has_unlike_points()
    :spreadsheet_cells => @has_commas_in_cells()
    :uneven_padding => @has_one_mark() and @divider().has_marks() and @pads_unevenly()
    :padded_heights => @has_one_mark() and not @divider().has_marks() and @pads_heights()
    :padded_streets => not @has_one_mark() and @divider().has_marks() and @pads_streets()
  }
}

// What stands between the first two points.
fn Punctuation.divider(self) -> read Gap { @between[0] }

// Points that are written differently need a stronger mark to tell them apart.
fn Punctuation.has_unlike_points(self) -> Bool {
  @inside.any(gap => gap.marks != @inside[0].marks)
    and @inside.any(gap => Int(gap.strength()) >= Int(@divider().strength()))
}

// A spreadsheet puts semicolons or tabs between its cells, so bare commas are inside those.
fn Punctuation.has_commas_in_cells(self) -> Bool {
  @inside[0].strength() == :semicolon_or_tab
    and @between.has(Gap { marks: ",", is_padded: false })
    and not @has_brackets
}

// Whether the same mark is inside points and between them, which leaves only spacing to go by.
fn Punctuation.has_one_mark(self) -> Bool { @inside[0].marks == @divider().marks }

// If any gap is padded, all those between points have to be.
fn Punctuation.pads_unevenly(self) -> Bool {
  @gaps.any(gap => gap.is_padded) and not @between.all(gap => gap.is_padded)
}

// Extra spaces are often strays, or line numbers up, so they only count if they set off heights.
fn Punctuation.pads_heights(self) -> Bool {
  sizes = group_sizes(@gaps)
  sizes.size > 1 and sizes.has(3) and sizes.all(size => size is 2 | 3)
}

// Whether spacing alone sets off groups of several points.
fn Punctuation.pads_streets(self) -> Bool {
  sizes = group_sizes(@between)
  sizes.size > 1 and not sizes.has(1)
}

// How many of the things that these gaps divide there are from each padded gap to the next.
fn group_sizes(gaps: [Gap]) -> List<Int> {
  var sizes: List<Int> = [1]
  for gap in gaps {
    if gap.is_padded { sizes.push(1) } else { sizes[sizes.size - 1] += 1 }
  }

  sizes
}
