import ../rules/almanac
import ../rules/rose { rose_of }
import ../rules/samples { street }
import ../rules/segment { nanometers_per_meter }

fn segments_in(text: Str, units: Units = :meters) -> List<Segment> {
  read_town("Test", text, units).segments
}

fn problem_with(text: Str, units: Units = :meters) -> Text {
  _ = segments_in(text, units: units) catch e { return e.message }
  "none"
}

test "a street can be written in several ways" {
  text = each(
    "0,0 30,40 30,-5",
    "# A comment\r\n 0 0; 30 40; 30 40; 3e1 -5.0 \r\n",
    "LINESTRING (0 0, 30 40, 30 -5)",
    "0,0\n30\t40\n30,-5",
  )
  expect segments_in(text) == [street(0, 0, 30, 40), street(30, 40, 30, -5)]
}

test "its punctuation may show its points in any of these ways, or not at all" {
  text = each(
    "0, 0 100, 0 100, 100",
    "0 0 100 0 100 100",
    "0,0,100,0,100,100",
    "0,0; 100,0; 100,100",
    "(0, 0), (100, 0), (100, 100)",
    "((0, 0), (100, 0), (100, 100))",
    "LINESTRING (0 0, 100 0, 100 100);",
  )
  expect segments_in(text) == [street(0, 0, 100, 0), street(100, 0, 100, 100)]
}

test "separate streets aren't joined" {
  expect segments_in("0,0\n1,0\n\n5,5\n5,6\n7,7 8,8")
    == [street(0, 0, 1, 0), street(5, 5, 5, 6), street(7, 7, 8, 8)]
}

test "heights aren't taken for coordinates" {
  text = each("0,0,5 100,0,5", "LINESTRING (0 0 12, 0 100 12, 100 100 13, 100 0 14)")
  expect problem_with(text) == "Line 1: give each point two numbers, and each street its own line."
}

test "two streets on one line aren't joined" {
  text = each("LINESTRING (0 0, 0 100) LINESTRING (50 0, 50 100)", "0,0 0,100; 50,0 50,100")
  expect problem_with(text) == "Line 1: give each point two numbers, and each street its own line."
}

test "a spreadsheet's other columns aren't taken for points" {
  line =
    each("17\tLINESTRING (0 0, 100 0, 100 100)\t50", "LINESTRING (0 0, 100 0, 100 100)\t200\t2")

  expect problem_with("0,0 100,0\n{line}")
    == "Line 2: there's a number outside the LINESTRING's brackets. Other columns have to be removed."
}

test "a LINESTRING ends at its bracket, however it's wrapped" {
  expect segments_in("LINESTRING (0 0,\n0 100)\nLINESTRING (50 0,\n50 100)")
    == [street(0, 0, 0, 100), street(50, 0, 50, 100)]
  expect segments_in("LINESTRING (0 0, 0 100,\n50 100, 50 200)").size == 3
  expect problem_with("\nLINESTRING (0 0, 0 100" + each("", "\nLINESTRING (50 0, 50 100)"))
    == "Line 2: this LINESTRING has no closing bracket."
}

test "a carriage return ends a line" {
  expect segments_in("0,0 0,100\r50,0 50,100\r") == [street(0, 0, 0, 100), street(50, 0, 50, 100)]
}

test "a mistake is named, with its line" {
  expect problem_with("0,0 1,1\n\n0,0 ten,1") == "Line 3: “ten” isn't a number."
  expect problem_with("0,0 1") == "Line 1: the last point is missing its second number."
  expect problem_with("0,0 1,1\n4,4") == "Line 2: a street needs at least two points."
  expect problem_with("5,5 5,5") == "There are no streets in that."
  expect problem_with("0,0 200001,0") == "A map can be at most 200 km across."
  expect problem_with("0,0 1e300,0") == "A map can be at most 200 km across."
  expect problem_with("0,0 10,95", units: :longitude_first).starts_with("Longitudes go up to 180°")
  expect problem_with(`{"type": "LineString"`).starts_with("That GeoJSON can't be read")
}

test "a map holds 20,000 segments and no more" {
  expect segments_in("0,0 1,1\n".repeat(20_000)).size == 20_000
  expect problem_with("0,0 1,1\n".repeat(20_001))
    == "That has 20,001 segments, and a map can hold 20,000."
}

test "coordinates far from their origin are moved to it" {
  expect segments_in("500000,4500000 500060,4500080") == [street(-30, -40, 30, 40)]
}

test "degrees of longitude are shorter away from the equator" {
  town = read_town("Oslo", "59.995,10 60.005,10.02", :latitude_first)
  expect town.latitude == 60
  expect (town.segments[0].bearing() - 4500).abs() <= 5
  expect (town.segments[0].length() / nanometers_per_meter - 1572).abs() <= 2
}

test "a street can cross the 180th meridian" {
  [segment] = segments_in("179.999,0 -179.999,0", units: :longitude_first) else panic("one street")
  expect segment.length() / nanometers_per_meter == 222
}

test "GeoJSON gives its lines, and nothing else" {
  text = `
    {"type": "FeatureCollection", "features": [
    {"type": "Feature", "geometry": {"type": "LineString", "coordinates": [[0, 0, 12], [0, 0.001, 9]]}},
    {"type": "Feature", "geometry": null},
    {"type": "Feature", "geometry": {"type": "Point", "coordinates": [50, 50]}},
    {"type": "Feature", "geometry": {"type": "GeometryCollection", "geometries": [
      {"type": "MultiLineString", "coordinates": [[[0, 0], [0.001, 0]], [[0, 0], [0.001, 0.001]]]}
    ]}}
    ]}
    `
  expect segments_in(text).map(segment => segment.bearing()) == [0, 9000, 4500]
}

test "a street pasted backward and in pieces has the same rose" (
  x: i8,
  y: i8,
  cut: u8,
  units: Units,
) {
  if (x, y) == (0, 0) { return }
  points = [0, Int(cut) + 1, 257].map(steps => {
    "{(-73.98 + F64(steps * x) * 1e-6).to_fixed(6)},{(40.75 + F64(steps * y) * 1e-6).to_fixed(6)}"
  })

  whole = segments_in("{points[0]} {points[2]}", units: units)
  pieces = segments_in(points.reversed().join(" "), units: units)
  expect pieces.size == 2 and rose_of(pieces, 3) == rose_of(whole, 3)
}

test "a town that's written out reads back the same, whichever units are chosen" (
  name: Text,
  first: Segment,
  rest: List<Segment>,
  latitude: almanac.Latitude,
  units: Units,
) {
  town = Town { name, segments: [first][..] + rest, latitude, is_handmade: false }
  expect read_town(name, write_town(town), units) == town
}

test "a download that gives no latitude is still in meters" {
  town = read_town("Old", "# Old, in meters east and north\r\n0,0 30,40\r\n", :longitude_first)
  expect town
    == Town { name: "Old", segments: [street(0, 0, 30, 40)], latitude: 41, is_handmade: false }
}

// A town is named after its file.
test "a name with line breaks adds no street to a download" {
  town = Town { name: each("a\n1,1 9,9\n#", "a\r1,1 9,9\r#"), segments: [street(0, 0, 4, 5)] }
  expect segments_in(write_town(town)) == town.segments
}

test "no text makes the reader panic" (text: Text, units: Units) {
  _ = problem_with(text, units: units)
}
