// Turns pasted coordinates into a town, and a town back into coordinates.
//
// Points reach the map by whole-number sums and products alone. So points that were pasted in a
// straight line stay in one, and a street has the same rose however many pieces it came in.
import ../rules/almanac { Latitude }
import ../rules/segment { Coordinate, Point, Segment, micrometers_per_meter }
import ../rules/streets { segments_of }
import ./district { Districts, Refusal, with_district }
import ./geojson { is_geojson, read_geojson }
import ./pasted_text { Pair, Pairs, Unreadable, on_line }
import ./reading { ListedDistrict, Listing, district_keyword, read_plain }
import ./town { Town, max_segments }

pub table Units   | label: Str {
  meters          | "Meters east, north"
  longitude_first | "Longitude, latitude"
  latitude_first  | "Latitude, longitude"
}

// Degrees are read to seven places, as OpenStreetMap keeps them, and one such tick of latitude is
// about 11 mm.
const ticks_per_degree = 10_000_000
const micrometers_per_tick = 11_120

// A point in whole units, which may be too far out for the map until it's been moved.
data Spot { x: Int, y: Int }

// A download's first two lines end and begin with these.
const units_note = ", in meters east and north"
const latitude_note = "# Latitude "

// GeoJSON is always in longitude and latitude, and a download in meters.
pub fn has_own_units(text: Str) -> Bool { is_geojson(text) or is_download(text) }

fn is_download(text: Str) -> Bool { text.trim().cut('\n').0.trim().ends_with(units_note) }

fn noted_latitude(download: Str) -> Latitude? {
  line = (try download.trim().cut('\n').1).cut('\n').0
  Latitude.of(try (try line.trim().strip_prefix(latitude_note)).to_int())
}

// `units` is for text that has none of its own.
pub fn read_town(name: Str, text: Str, units: Units) -> Town {
  if is_geojson(text) {
    return town_on_globe(name, Listing { streets: read_geojson(text), districts: [] })
  }

  listing = read_plain(text)
  if is_download(text) {
    town = town_on_plane(name, listing)
    return Town { ..town, latitude: noted_latitude(text) else town.latitude }
  }

  match units {
    :meters => town_on_plane(name, listing)
    :longitude_first => town_on_globe(name, listing)
    :latitude_first => town_on_globe(name, all_swapped(listing))
  }
}

fn all_swapped(listing: Listing) -> Listing {
  Listing {
    streets: listing.streets.map(street => street.map(swapped)),
    districts: listing.districts.map(entry => {
      ListedDistrict { ..entry, corners: entry.corners.map(swapped) }
    }),
  }
}

fn swapped(pair: Pair) -> Pair { Pair { first: pair.second, second: pair.first } }

// Coordinates that are far from their origin, as a national grid's are, are moved back to it.
fn town_on_plane(name: Str, listing: Listing) -> Town {
  spots = listing.streets.map(street => street.map(pair => in_meters(pair) else fail too_wide()))
  is_near = spots.all(street => street.all(spot => to_point(spot) is not none))
  origin = if is_near { Spot { x: 0, y: 0 } } else { middle_of(spots) }
  segments = join(spots, spot => spot.seen_from(origin))
  districts = districts_of(listing.districts, pair => (try in_meters(pair)).seen_from(origin))
  Town { name, segments, is_handmade: false, districts }
}

// A town is small enough to be treated as flat, once its longitudes are shrunk to suit its
// latitude. That goes by the streets alone, so that no district can turn them.
fn town_on_globe(name: Str, listing: Listing) -> Town {
  spots = unwrapped(listing.streets.map(street => street.map(pair => {
    in_degrees(pair) else fail Unreadable {
      message: "Longitudes go up to 180°, and latitudes up to 90°. Are these in other units?",
    }
  })))

  middle = middle_of(spots)
  latitude = F64(middle.y) / F64(ticks_per_degree)

  // A multiple of 8 leaves lattice points inside every segment, where it can be cut later.
  east_scale = 8
    * (F64(micrometers_per_tick / 8) * latitude.to_radians().cos()).round()
      .to_int_clamped(1, micrometers_per_tick)
  segments = join(spots, spot => flattened(spot.seen_from(middle), east_scale))
  districts = districts_of(listing.districts, pair => {
    flattened(the_short_way((try in_degrees(pair)).seen_from(middle)), east_scale)
  })

  Town {
    name,
    segments,
    latitude: latitude.round().to_int_clamped(-90, 90),
    is_handmade: false,
    districts,
  }
}

fn flattened(ticks: Spot, east_scale: Int) -> Spot {
  Spot { x: ticks.x * east_scale, y: ticks.y * micrometers_per_tick }
}

// A district's corner may be across the 180th meridian from the streets, or across Greenwich's.
fn the_short_way(ticks: Spot) -> Spot {
  half_turn = 180 * ticks_per_degree
  Spot { ..ticks, x: (ticks.x + half_turn).floor_mod(2 * half_turn) - half_turn }
}

// A town that straddles the 180th meridian has its longitudes carried on past it.
fn unwrapped(take streets: List<List<Spot>>) -> List<List<Spot>> {
  full_turn = 360 * ticks_per_degree
  if not streets.any(street => street.any(spot => spot.x > full_turn / 4)) { return streets }
  streets.map(street => street.map(spot => Spot { ..spot, x: spot.x.floor_mod(full_turn) }))
}

fn Spot.seen_from(self, origin: Spot) -> Spot { Spot { x: @x - origin.x, y: @y - origin.y } }

fn in_meters(pair: Pair) -> Spot? { to_spot(pair, micrometers_per_meter, 1e8, 1e8) }
fn in_degrees(pair: Pair) -> Spot? { to_spot(pair, ticks_per_degree, 180.0, 90.0) }

fn to_spot(pair: Pair, per_unit: Int, x_limit: F64, y_limit: F64) -> Spot? {
  if pair.first.abs() > x_limit or pair.second.abs() > y_limit { return none }
  Spot {
    x: try (pair.first * F64(per_unit)).round().to_int(),
    y: try (pair.second * F64(per_unit)).round().to_int(),
  }
}

fn to_point(spot: Spot) -> Point? {
  Point { x: try Coordinate.of(spot.x), y: try Coordinate.of(spot.y) }
}

fn middle_of(streets: [List<Spot>]) -> Spot {
  Spot {
    x: midrange(streets.flat_map(street => street.map(spot => spot.x))),
    y: midrange(streets.flat_map(street => street.map(spot => spot.y))),
  }
}

fn midrange(numbers: [Int]) -> Int { ((numbers.min() else 0) + (numbers.max() else 0)) / 2 }

fn join(streets: [List<Spot>], place: fn(Spot) -> Spot) -> List<Segment> {
  segments = segments_of(
    streets.map(street => street.map(spot => to_point(place(spot)) else fail too_wide()))
  )
  if segments.is_empty() { fail Unreadable { message: "There are no streets in that." } }
  if segments.size > max_segments {
    fail Unreadable {
      message: "That has {segments.size.with_commas()} segments, and a map can hold {max_segments.with_commas()}.",
    }
  }

  segments
}

fn districts_of(listed: [ListedDistrict], place: fn(Pair) -> Spot?) -> Districts {
  var districts: Districts = []
  for entry in listed {
    var corners = entry.corners.filter_map(pair => to_point(try place(pair)))
    if corners.size < entry.corners.size {
      fail on_line(entry.line_number, Refusal.off_the_map.reason)
    }

    if corners.first() == corners.last() { _ = corners.pop() }
    districts = with_district(districts, entry.name, corners) catch refusal {
      fail on_line(entry.line_number, refusal.reason)
    }
  }

  districts
}

fn too_wide() -> Unreadable {
  Unreadable { message: "A map can be at most 200 km across." }
}

// One segment or district to a line, in meters, with nothing rounded away.
pub fn write_town(town: Town) -> Text {
  name_on_one_line = town.name.words().list().join(" ")
  var text = "# {name_on_one_line}{units_note}\n{latitude_note}{town.latitude}\n"
  for segment in town.segments {
    text.add("{point_text(segment.from)} {point_text(segment.to)}\n")
  }

  for district in town.districts {
    corners = district.outline.map(point_text).join(" ")
    text.add("{district_keyword} {district.name}: {corners}\n")
  }

  text
}

fn point_text(point: Point) -> Text {
  [point.x, point.y].map(n => (F64(n) / F64(micrometers_per_meter)).without_exponent()).join(",")
}
