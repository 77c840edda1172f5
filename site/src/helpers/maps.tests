// Maps for the page's tests to paste.
import ../rules/repeats { parts_of }
import ../rules/rose { Rose, rose_of }
import ../rules/sharing { shared_out }
import ../towns/coordinates { read_town }

// A square grid with 1,400 m of road, a tilted one with 500 m, a street of 401 m that's 4.3° off
// the square grid, and a stray one of 130 m.
pub const two_grids = """
  0,0 0,600 500,600
  0,0 300,0
  500,0 680,240
  500,0 340,120
  100,100 130,500
  200,300 250,420
  """

pub const two_grids_summary = "Pasted map · 7 segments · 2.4 km of road"

pub const mill = """
  0,0 300,0
  100,-100 100,100
  District Mill: 50,-50 150,-50 150,50 50,50
  """

pub const nested = """
  0,0 400,0
  District Big: 0,-100 300,-100 300,100 0,100
  District Small: 100,0 200,0 200,50 100,50
  District Tip: 350,0 380,40 320,40
  """

// Each corner is joined to its neighbors.
pub fn blocks(count: Size, corner: fn(Int, Int) -> Text) -> Text {
  List
    .filled_by(count + 1, i => {
      along = List.filled_by(count + 1, j => corner(i, j)).join(" ")
      across = List.filled_by(count + 1, j => corner(j, i)).join(" ")
      "{along}\n{across}\n"
    })
    .join("")
}

// The whole town's rose at ±3°, as the page works it out, with repeats counted once.
pub fn exact_rose(text: Str) -> Rose {
  rose_of(shared_out(parts_of(read_town("Test", text, :meters).segments), []), 3)
}
