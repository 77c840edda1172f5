// Makes plain lines of well-known text, such as `LINESTRING (0 0, 100 0)`.
import ./pasted_text { TextLine, on_line }

const keyword = "LINESTRING"

// A LINESTRING runs on to its closing bracket. It keeps the number of the line that it starts on.
pub fn join_wrapped(take lines: List<TextLine>) -> List<TextLine> {
  var joined = List<TextLine>(), is_open = false
  for line in take lines {
    (opens, closes) = (line.text.contains(keyword), line.text.has(')'))
    if is_open and opens { break }
    if is_open {
      joined[joined.size - 1].text.add(" {line.text.trim()}")
    } else {
      joined.push(line)
    }

    is_open = (is_open or opens) and not closes
  }

  if is_open {
    fail on_line(joined[joined.size - 1].number, "this LINESTRING has no closing bracket.")
  }

  joined
}

pub fn count_in(line: TextLine) -> Int { line.text.count(keyword) }

// What's left is read like any other line, so a number in another column would pass for a point's.
pub fn without_keyword(line: TextLine) -> Text {
  if has_other_columns(line.text) {
    fail on_line(
      line.number,
      "there's a number outside the LINESTRING's brackets. Other columns have to be removed.",
    )
  }

  line.text.replace(keyword, " ")
}

// Whether a line has a LINESTRING, and a digit that isn't in the brackets of one.
fn has_other_columns(line: Str) -> Bool {
  (before, some(rest)) = line.cut_text(keyword) else return false
  before.bytes.any(c => c.is_digit())
    or rest.split_text(keyword).any(has_digit_outside_first_brackets)
}

fn has_digit_outside_first_brackets(text: Str) -> Bool {
  var depth = 0, has_closed = false
  for c in text.bytes {
    if c == '(' { depth += 1 }
    if c == ')' { (depth, has_closed) = (depth - 1, has_closed or depth == 1) }
    if c.is_digit() and (depth <= 0 or has_closed) { return true }
  }

  false
}
