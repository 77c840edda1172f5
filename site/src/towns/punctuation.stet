// What the punctuation of a row of numbers shows about its points.

pub const separators = ascii_set_where(c => c.is_space() or c is ',' | ';' | '(' | ')')

// What stands between two numbers. Its marks leave out its spaces, and all but one of its tabs.
// It's padded if it has any of those to spare.
data Gap { marks: Text, is_padded: Bool }

fn Gap.of(text: Str) -> Gap {
  var marks = ""
  for word in text.words() { marks.add(word) }
  if text.has('\t') { marks.add("\t") }
  Gap { marks, is_padded: text.size > max(marks.size, 1) }
}

// A comma and a space are level, since either may be the one that's inside a point.
type Strength = comma_or_space | semicolon_or_tab | bracket

fn Gap.strength(self) -> Strength {
  if @marks.has('(') or @marks.has(')') { return :bracket }
  if @marks.has(';') or @marks.has('\t') { :semicolon_or_tab } else { :comma_or_space }
}

fn gaps_in(row: Str) -> List<Gap> {
  var gaps = List<Gap>(), rest = row.trim_chars(separators)
  while rest.bytes.find_in(separators) is some(start) {
    end = rest.bytes.skip(start, separators)
    gaps.push(Gap.of(rest[start..end]))
    rest = rest[end..]
  }

  gaps
}

// Whether taking a row's numbers in pairs agrees with its punctuation. If it doesn't, the row has
// heights, other columns or several streets, and the pairs would make a different map.
pub fn shows_one_street(row: Str) -> Bool {
  gaps = gaps_in(row)
  inside = List.filled_by((gaps.size + 1) / 2, i => gaps[2 * i])
  between = List.filled_by(gaps.size / 2, i => gaps[2 * i + 1])
  if inside.any(gap => gap.strength() == :bracket) { return false }
  divider = between.first() else return true

  // The same marks divide all the points, and any brackets there close just one and open the next.
  if between.any(gap => gap.marks != divider.marks) { return false }
  if (divider.marks.count(")"), divider.marks.count("(")) is not (0, 0) | (1, 1) { return false }

  // Points that are written differently need a stronger mark to tell them apart.
  are_alike = inside.all(gap => gap.marks == inside[0].marks)
  if not are_alike and inside.any(gap => Int(gap.strength()) >= Int(divider.strength())) {
    return false
  }

  if inside[0].marks == divider.marks { return pads_only_points(gaps, between) }

  // In `17;0,0;100,0;50`, the commas are inside a spreadsheet's cells.
  is_in_cells = inside[0].strength() == :semicolon_or_tab
    and between.has(Gap { marks: ",", is_padded: false })
    and not row.has('(')
  not is_in_cells and not pads_streets(between)
}

// With the same marks all the way along a row, its spacing is all that there is to go by.
fn pads_only_points(gaps: [Gap], between: [Gap]) -> Bool {
  if gaps[0].marks != "" {
    return between.all(gap => gap.is_padded) or not gaps.any(gap => gap.is_padded)
  }

  // Extra spaces are often strays, or line numbers up, so they only count if they set off heights.
  sizes = group_sizes(gaps)
  not (sizes.size > 1 and sizes.has(3) and sizes.all(size => size is 2 | 3))
}

// Whether spacing alone sets off groups of several points, as in `0 0,100 0, 0 50,100 50`.
fn pads_streets(between: [Gap]) -> Bool {
  sizes = group_sizes(between)
  between[0].marks != "" and sizes.size > 1 and not sizes.has(1)
}

// How many of the things that these gaps divide there are from each padded gap to the next.
fn group_sizes(gaps: [Gap]) -> List<Int> {
  var sizes: List<Int> = [1]
  for gap in gaps {
    if gap.is_padded { sizes.push(1) } else { sizes[sizes.size - 1] += 1 }
  }

  sizes
}
