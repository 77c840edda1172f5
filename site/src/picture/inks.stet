// The colors of the grids. Yellow is kept for the sun.
import ../rules/family { Axis, Family, quarter_turn }

pub table Ink | label: Str    | color: Literal {
  sky         | "Blue grid"   | "#5cb3ff"
  coral       | "Coral grid"  | "#ff7d6b"
  teal        | "Teal grid"   | "#45dcc3"
  violet      | "Violet grid" | "#b191ff"
  lime        | "Green grid"  | "#9bdc62"
  pink        | "Pink grid"   | "#ff8ad0"
}

pub const leftover_color: Literal = "#76809f"

pub const focus_color: Literal = "#ffffff"
pub const faded: Literal = "#28315a"

// Road that isn't being studied. The eraser's faded streets still show against it.
pub const dimmed: Literal = "#39426b"

pub const outline_color: Literal = "#f4efff"

// Streets have this color until their grids are known.
pub const chalk: Literal = "#e9e4d6"

// Night is the background. A veil of it goes behind a label, and a shade over half of a petal.
const night_rgb = "13 18 38"
pub const night = "rgb({night_rgb})"
pub const night_veil = "rgb({night_rgb} / 0.7)"
pub const night_shade = "rgb({night_rgb} / 0.25)"

// A grid's color goes by its angle, so that it seldom changes while the map is being edited. If a
// stronger grid has that color, it takes the next one that's free.
pub fn inks_for(axes: [Axis]) -> List<Ink> {
  require axes.size <= Ink.all.size
  claim result.size == axes.size
  claim never panics

  // A color never stands for two families.
  claim every i in 0..result.size {
    color_of(:grid(i), result) != color_of(:leftover, result)
      and every j in 0..i { color_of(:grid(i), result) != color_of(:grid(j), result) }
  }

  var inks = List<Ink>()
  for axis in axes {
    var choice = axis * Ink.all.size / quarter_turn
    while inks.has(Ink.all[choice]) { choice = (choice + 1) % Ink.all.size }
    inks.push(Ink.all[choice])
  }

  inks
}

pub fn color_of(family: Family, inks: [Ink]) -> Literal {
  match family {
    :grid(grid) => inks[grid].color
    :leftover => leftover_color
  }
}

expect inks_for([8900, 8000, 1500]) == [:pink, :sky, :coral]
