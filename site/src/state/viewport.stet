// The size of the canvas, and the part of the map that it shows.
import ../picture/camera { Camera }
import ../picture/layout { Layout }
import ./atlas

pub var layout = Layout(1280.0, 560.0)
var camera = Camera.showing(atlas.town.segments)

pub live lens = @camera.lens(@layout.map)

pub fn resize(width: F64, height: F64) { @layout = Layout(width, height) }
pub fn show_whole_town() { @camera = Camera.showing(atlas.town.segments) }
