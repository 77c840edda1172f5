// What the readers of pasted text have in common.

// Two numbers as they were written. What they mean depends on the units.
pub data Pair { first: F64, second: F64 }

// A street's points or a district's corners, in order.
pub type Pairs = List<Pair>

// The message is for the person who pasted the text.
pub data Unreadable { message: Text }

pub fn on_line(number: Int, problem: Str) -> Unreadable {
  Unreadable { message: "Line {number}: {problem}" }
}

// The first line's number is 1.
pub data TextLine { number: Int, text: Text }

pub fn lines_of(text: Str) -> List<TextLine> {
  lines = text.replace("\r\n", "\n").replace("\r", "\n").lines()
  List.filled_by(lines.size, i => TextLine { number: i + 1, text: lines[i] })
}
