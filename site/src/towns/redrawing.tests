// The first rule, for whole maps of pasted text in every format and unit. The proofs begin once the
// text has become points, so these cover reading the numbers and placing them on the map.
import ../rules/repeats { counted_once }
import ../rules/rose { rose_of }
import ../rules/segment { Segment }
import ../rules/tally { tally_of }
import ./coordinates { Units, read_town }

// These are in the last place that's read, which is the sixth of a meter or the seventh of a
// degree.
table Site      | units: Units     | places: Int | east: Int          | north: Int        | step: Int {
  origin        | :meters          | 6           | 0                  | 0                 | 1
  map_edge      | :meters          | 6           | 99_990_000_000     | -99_990_000_000   | 1001
  national_grid | :meters          | 6           | 32_500_000_123_457 | 5_400_000_765_431 | 1001
  greenwich     | :longitude_first | 7           | 0                  | 514_800_000       | 1
  quito         | :latitude_first  | 7           | -785_000_000       | 0                 | 1
  dhaka         | :longitude_first | 7           | 900_000_000        | 238_000_000       | 1
  fiji          | :longitude_first | 7           | 1_800_000_000      | -168_000_000      | 1
  svalbard      | :latitude_first  | 7           | 156_000_000        | 782_000_000       | 1
}

type Format = rows | columns | well_known_text | geojson

type Eighths = Int where 1 <= it <= 7

// A straight stretch of eight steps. When it's redrawn it's cut, and the street may be broken
// there.
data Leg { east: i16, north: i16, cut: Eighths, is_broken: Bool } where (east, north) != (0, 0)

data Route { east: i16, north: i16, legs: List<Leg>, is_backward: Bool, rank: u8 }
  where 1 <= legs.size <= 4

type Routes = List<Route> where 1 <= it.size <= 8

// A street's corners, in steps from the site.
type Corners = List<(Int, Int)>

fn drawn(route: Route) -> Corners {
  var corners: Corners = [(route.east, route.north)]
  for leg in route.legs {
    (x, y) = corners[corners.size - 1]
    corners.push((x + 8 * Int(leg.east), y + 8 * Int(leg.north)))
  }

  corners
}

fn redrawn(route: Route) -> List<Corners> {
  corners = drawn(route)
  var pieces = List<Corners>(), piece: Corners = [corners[0]]
  for i, leg in route.legs {
    cut = (corners[i].0 + leg.cut * leg.east, corners[i].1 + leg.cut * leg.north)
    piece.push(cut)
    if leg.is_broken { pieces.push(replace(edit piece, [cut])) }
    piece.push(corners[i + 1])
  }

  pieces.push(piece)
  if route.is_backward { pieces.map(part => part.reversed()) } else { pieces }
}

// No floating point is used, so that nothing is rounded before the page reads it.
fn decimal(number: Int, places: Int) -> Text {
  (sign, one) = (if number < 0 { "-" } else { "" }, 10.pow(places))
  "{sign}{number.abs() / one}.{(number.abs() % one).zero_pad(places)}"
}

fn corner_text(corner: (Int, Int), site: Site, format: Format) -> Text {
  var east = site.east + corner.0 * site.step
  if site.units != :meters and east > 1_800_000_000 { east -= 3_600_000_000 }
  (x, y) = (decimal(east, site.places), decimal(site.north + corner.1 * site.step, site.places))
  if format == :geojson { return "[{x},{y}]" }
  if site.units == :latitude_first { "{y} {x}" } else { "{x} {y}" }
}

fn pasted(streets: [Corners], site: Site, format: Format) -> List<Segment> {
  lines = streets.map(street => street.map(corner => corner_text(corner, site, format)))
  text = match format {
    :rows => lines.map(line => line.join("; ")).join("\n")
    :columns => lines.map(line => line.join("\n")).join("\n\n")
    :well_known_text => lines.map(line => "LINESTRING ({line.join(", ")})").join("\n")
    :geojson => {
      parts = lines.map(line => "[{line.join(",")}]").join(",")
      `{"type":"MultiLineString","coordinates":[` + parts + "]}"
    }
  }

  read_town("Test", text, site.units).segments
}

// GeoJSON is never in meters.
fn Site.allows(self, format: Format) -> Bool { format != :geojson or @units != :meters }

test "a map has the same rose with its streets cut, broken, backward, reordered and repeated" (
  routes: Routes,
  site: Site,
  format: Format,
) {
  whole = pasted(routes.map(drawn), site, :rows)
  streets = routes.sorted_by(route => route.rank).flat_map(redrawn)
  pieces = pasted(streets, site, if site.allows(format) { format } else { :rows })
  expect whole.size == routes.sum(route => route.legs.size) and pieces.size == 2 * whole.size
  expect tally_of(pieces) == tally_of(whole)
  rose = rose_of(counted_once(whole), 3)
  expect rose_of(counted_once(pieces), 3) == rose
  repeating =
    pasted(streets + [drawn(routes[0])], site, if site.allows(format) { format } else { :rows })
  expect rose_of(counted_once(repeating), 3) == rose
}

// A map's middle latitude sets its scale, and mustn't move toward the streets with the most
// corners.
test "cutting a street at one end of a long map doesn't move the others" {
  (site, format) = (each(Site.all), each(Format.all))
  if not site.allows(format) { return }
  far: List<Corners> = [
    [(0, -4_000_000), (30_000, -3_960_000)],
    [(0, -4_000_000), (40_000, -4_030_000)],
  ]
  near: List<Corners> = [[(0, 0), (300_000, 400_000)]]
  whole = pasted(near + far, site, format)
  pieces = pasted(far + [List.filled_by(101, i => (3000 * i, 4000 * i)).reversed()], site, format)
  expect pieces.size == 102 and pieces[..2] == whole[1..]
  expect rose_of(pieces, 3) == rose_of(whole, 3)
}
