import ../rules/family { Family }
import ../rules/rose { Rose }
import ../rules/survey { Stick }
import ./camera { Lens }
import ./inks { Ink }
import ./layout { Layout }

// Everything that one picture is painted from.
pub data Scene {
  layout: Layout,
  lens: Lens,
  sticks: Frozen<List<Stick>>,
  rose: Rose,
  inks: List<Ink>,
}

// The leftovers come first, so that the grids are painted over them.
pub fn Scene.families(self) -> List<Family> {
  [Family.leftover][..] + List.filled_by(@inks.size, grid => Family.grid(grid))
}

// The rose's scale, in pixels to a nanometer of road.
pub fn Scene.petal_scale(self) -> F64 {
  @layout.dial().petal_reach() / F64(max(@rose.longest_petal(), 1))
}
