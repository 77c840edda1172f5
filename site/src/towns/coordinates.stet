// Turns pasted coordinates into a town, and a town back into coordinates.
//
// Points reach the map by whole-number sums and products alone. So points that were pasted in a
// straight line stay in one, and a street has the same rose however many pieces it came in.
import ../rules/almanac { Latitude }
import ../rules/segment { Coordinate, Point, Segment, micrometers_per_meter }
import ../rules/streets { segments_of }
import ./reading { Line, Pair, Unreadable, is_geojson, read_geojson, read_plain }
import ./town { Town, max_segments }

pub table Units   | label: Str {
  meters          | "Meters east, north"
  longitude_first | "Longitude, latitude"
  latitude_first  | "Latitude, longitude"
}

// Degrees are read to seven places, as OpenStreetMap keeps them, and one such tick of latitude is
// about 11 mm.
const ticks_per_degree = 10_000_000
const micrometers_per_tick = 11_120

// A point in whole units, which may be too far out for the map until it's been moved.
data Spot { x: Int, y: Int }

// A download's first two lines end and begin with these.
const units_note = ", in meters east and north"
const latitude_note = "# Latitude "

// GeoJSON is always in longitude and latitude, and a download in meters.
pub fn has_own_units(text: Str) -> Bool { is_geojson(text) or is_download(text) }

fn is_download(text: Str) -> Bool { text.trim().cut('\n').0.trim().ends_with(units_note) }

fn noted_latitude(download: Str) -> Latitude? {
  line = (try download.trim().cut('\n').1).cut('\n').0
  Latitude.of(try (try line.trim().strip_prefix(latitude_note)).to_int())
}

// `units` is for text that has none of its own.
pub fn read_town(name: Str, text: Str, units: Units) -> Town {
  if is_geojson(text) { return town_on_globe(name, read_geojson(text)) }
  lines = read_plain(text)
  if is_download(text) {
    town = town_on_plane(name, lines)
    return Town { ..town, latitude: noted_latitude(text) else town.latitude }
  }

  match units {
    :meters => town_on_plane(name, lines)
    :longitude_first => town_on_globe(name, lines)
    :latitude_first => town_on_globe(name, lines.map(line => line.map(swapped)))
  }
}

fn swapped(pair: Pair) -> Pair { Pair { first: pair.second, second: pair.first } }

// Coordinates that are far from their origin, as a national grid's are, are moved back to it.
fn town_on_plane(name: Str, lines: [Line]) -> Town {
  spots = lines.map(line => line.map(pair => {
    to_spot(pair, micrometers_per_meter, 1e8, 1e8) else fail too_wide()
  }))

  is_near = spots.all(line => line.all(spot => to_point(spot) is not none))
  origin = if is_near { Spot { x: 0, y: 0 } } else { middle_of(spots) }
  segments = join(spots, spot => Spot { x: spot.x - origin.x, y: spot.y - origin.y })
  Town { name, segments, is_handmade: false }
}

// A town is small enough to be treated as flat, once its longitudes are shrunk to suit its
// latitude.
fn town_on_globe(name: Str, lines: [Line]) -> Town {
  spots = unwrapped(lines.map(line => line.map(pair => {
    to_spot(pair, ticks_per_degree, 180.0, 90.0) else fail Unreadable {
      message: "Longitudes go up to 180°, and latitudes up to 90°. Are these in other units?",
    }
  })))

  middle = middle_of(spots)
  latitude = F64(middle.y) / F64(ticks_per_degree)

  // A multiple of 8 leaves lattice points inside every segment, where it can be cut later.
  east_scale = 8
    * (F64(micrometers_per_tick / 8) * latitude.to_radians().cos()).round()
      .to_int_clamped(1, micrometers_per_tick)
  segments = join(spots, spot => Spot {
    x: (spot.x - middle.x) * east_scale,
    y: (spot.y - middle.y) * micrometers_per_tick,
  })

  Town { name, segments, latitude: latitude.round().to_int_clamped(-90, 90), is_handmade: false }
}

// A town that straddles the 180th meridian has its longitudes carried on past it.
fn unwrapped(take lines: List<List<Spot>>) -> List<List<Spot>> {
  if not lines.any(line => line.any(spot => spot.x > 90 * ticks_per_degree)) { return lines }
  lines.map(line => line.map(spot => Spot { ..spot, x: spot.x.floor_mod(360 * ticks_per_degree) }))
}

fn to_spot(pair: Pair, per_unit: Int, x_limit: F64, y_limit: F64) -> Spot? {
  if pair.first.abs() > x_limit or pair.second.abs() > y_limit { return none }
  Spot {
    x: try (pair.first * F64(per_unit)).round().to_int(),
    y: try (pair.second * F64(per_unit)).round().to_int(),
  }
}

fn to_point(spot: Spot) -> Point? {
  Point { x: try Coordinate.of(spot.x), y: try Coordinate.of(spot.y) }
}

fn middle_of(lines: [List<Spot>]) -> Spot {
  Spot {
    x: midrange(lines.flat_map(line => line.map(spot => spot.x))),
    y: midrange(lines.flat_map(line => line.map(spot => spot.y))),
  }
}

fn midrange(numbers: [Int]) -> Int { ((numbers.min() else 0) + (numbers.max() else 0)) / 2 }

fn join(lines: [List<Spot>], place: fn(Spot) -> Spot) -> List<Segment> {
  segments =
    segments_of(lines.map(line => line.map(spot => to_point(place(spot)) else fail too_wide())))
  if segments.is_empty() { fail Unreadable { message: "There are no streets in that." } }
  if segments.size > max_segments {
    fail Unreadable {
      message: "That has {segments.size.with_commas()} segments, and a map can hold {max_segments.with_commas()}.",
    }
  }

  segments
}

fn too_wide() -> Unreadable {
  Unreadable { message: "A map can be at most 200 km across." }
}

// One segment to a line, in meters, with nothing rounded away.
pub fn write_town(town: Town) -> Text {
  name_on_one_line = town.name.words().list().join(" ")
  var text = "# {name_on_one_line}{units_note}\n{latitude_note}{town.latitude}\n"
  for segment in town.segments {
    text.add("{point_text(segment.from)} {point_text(segment.to)}\n")
  }

  text
}

fn point_text(point: Point) -> Text {
  [point.x, point.y].map(n => (F64(n) / F64(micrometers_per_meter)).without_exponent()).join(",")
}
