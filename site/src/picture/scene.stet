import ../rules/almanac { Latitude }
import ../rules/segment { Point, Segment }
import ../rules/sunlight { Azimuth }
import ../rules/family { Family }
import ../rules/rose { Rose }
import ../rules/sharing { Piece }
import ../rules/survey { Stick }
import ../towns/district { Districts }
import ../towns/study { Row }
import ./camera { Lens }
import ./flight { Flyer }
import ./inks { Ink, chalk, color_of, faded }
import ./layout { Layout }

// What the stroke in progress would do. `line` runs from its start to its end.
pub data Draft { line: Segment? = none, added: List<Segment> = [], erased: Set<Segment> = Set() }

// Streets spin when they're reversed, and crack apart when they're cut. When some are drawn, that
// many of the last sticks dart to the rose.
pub type Flourish = still | spin | crack | dart(Size)

pub type Focus = street(Stick) | petal(Int)

// Everything that one picture is painted from.
pub data Scene {
  layout: Layout,
  lens: Lens,
  segment_count: Int,  // In the whole town.
  districts: Districts,
  studied: Row,
  other_road: Frozen<List<Piece>>,
  sticks: Frozen<List<Stick>>,
  rose: Rose,
  inks: List<Ink>,
  singled_out: Family?,
  petal_scale: F64,  // In pixels to a nanometer of road.
  flyers: Frozen<List<Flyer>>,
  progress: F64,
  sun: Azimuth,
  latitude: Latitude,
  draft: Draft,
  corners: List<Point>,  // Of the outline that's being drawn.
  next_corner: Point?,
  focus: Focus?,
  flourish: Flourish,
  flourish_progress: F64,
}

// The leftovers come first, so that the grids are painted over them.
pub fn Scene.families(self) -> List<Family> {
  [Family.leftover][..] + List.filled_by(@inks.size, grid => Family.grid(grid))
}

pub fn Scene.color(self, family: Family) -> Literal {
  if @singled_out is none { return color_of(family, @inks) }
  if @singled_out != family { return faded }
  if family == :leftover { chalk } else { color_of(family, @inks) }
}
