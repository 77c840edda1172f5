// Districts in pasted text, and in a download.
import ../rules/samples { corners, street }
import ./coordinates { Units, read_town, write_town }
import ./pasted_text { Unreadable }
import ./town { Town }

const triangle = "0,0 100,0 0,100"

fn districts_in(lines: Str) -> Districts {
  read_town("Test", "0,0 100,0\n{lines}", :meters).districts
}

fn problem_with(lines: Str) -> Text {
  _ = districts_in(lines) catch e { return e.message }
  "none"
}

fn parabola(count: Size) -> Text { List.filled_by(count, i => "{i},{i * i}").join(" ") }

test "a line gives a district, and may repeat its first corner" {
  expect districts_in("District  Old Town : {triangle}" + each("", " 0,0"))
    == [District { name: "Old Town", outline: corners([(0, 0), (100, 0), (0, 100)]) }]
  expect districts_in("District A: {parabola(50)} 0,0")[0].outline.size == 50
}

test "a bad district refuses the text, and the message names its line" {
  for (line, reason) in [
    ("District A: 0,0 100,100 100,0 0,100", "an outline can't cross or touch itself."),
    ("District A: 0,0 100,0", "an outline needs at least 3 corners."),
    ("District A: 0,0 100,0 0,0", "an outline needs at least 3 corners."),
    ("District A:", "an outline needs at least 3 corners."),
    ("District A: 0,0 50,0 100,0", "an outline can't cross or touch itself."),
    ("District : 0,0 100,0 0,100", "a name has 1 to 30 characters."),
    ("District A 0,0 100,0 0,100", "a district's name needs a colon after it."),
    ("District A: 0,0 100,0 0", "the last point is missing its second number."),
    ("District A: 0,0 9,0 0,100001", "every corner has to be on the map, which is 200 km across."),
    ("District A: 0,0 9,0 0,1e300", "every corner has to be on the map, which is 200 km across."),
  ] {
    expect problem_with(line) == "Line 2: {reason}"
  }

  expect problem_with("\r\n# Many\rDistrict A: {parabola(51)}")
    == "Line 4: an outline can have at most 50 corners."
  expect problem_with("District A: {triangle}\nDistrict A : 0,0 5,0 0,5")
    == "Line 3: another district has that name."
}

test "a town holds 12 districts and no more" {
  lines = List.filled_by(13, i => "District {i}: {triangle}")
  expect districts_in(lines[..12].join("\n")).size == 12
  expect problem_with(lines.join("\n")) == "Line 14: a town can hold at most 12 districts."
}

test "a name's length is in characters, and not bytes" {
  expect problem_with("District {"é".repeat(30)}: {triangle}") == "none"
  expect problem_with("District {"e".repeat(31)}: {triangle}")
    == "Line 2: a name has 1 to 30 characters."
}

test "text still needs a street, and GeoJSON gives no districts" {
  expect read_town("Test", "District A: {triangle}", :meters) fails Unreadable {
    message: "There are no streets in that.",
  }

  geojson = `
    {"type": "GeometryCollection", "geometries": [
      {"type": "LineString", "coordinates": [[0, 0], [0, 0.001]]},
      {"type": "Polygon", "coordinates": [[[0, 0], [0.001, 0], [0, 0.001], [0, 0]]]}
    ]}
    `
  expect read_town("Test", geojson, :meters).districts.is_empty()
}

test "a district's line changes no street, wherever it's put" {
  lines = ["10,60", "10.01,60.01", "10.01,60", "", "LINESTRING (10 60,", "10.02 60)"]
  (at, units) = (each(0..=lines.size), each(Units.all))
  text =
    (lines[..at] + ["District LINESTRING: 9.9,59.99 10.1,59.99 10,60.6"] + lines[at..]).join("\n")
  town = read_town("Test", text, units)
  expect town.districts.size == 1
  expect Town { ..town, districts: [] } == read_town("Test", lines.join("\n"), units)
}

test "a district is laid on the map just where streets with its corners are" {
  for (units, ends, third) in [
    (Units.meters, "500000,4500000 500060,4500080", "500000,4500900"),
    (Units.longitude_first, "10,60 10.01,60.01", "10,60.5"),
    (Units.latitude_first, "60,10 60.01,10.01", "60.5,10"),
    (Units.longitude_first, "179.99,5 -179.99,5", "180,5.1"),
    (Units.longitude_first, "-179.99,5 -179.98,5", "179.99,5.1"),
    (Units.longitude_first, "179.98,5 179.99,5", "-179.99,5.1"),
    (Units.longitude_first, "0.01,51 0.02,51", "-0.01,51.1"),
  ] {
    town = read_town("Test", "{ends}\nDistrict A: {ends} {third}", units)
    expect town.districts[0].outline[..2] == [town.segments[0].from, town.segments[0].to]
  }
}

fn expect_to_read_back(name: Str, shape: List<Point>) {
  first = districts_in("District Z: {triangle}")
  districts = with_district(first, name, shape) catch _ { return }
  town = Town { name: "Test", segments: [street(0, 0, 3, 4)], is_handmade: false, districts }
  expect read_town("Test", write_town(town), :latitude_first) == town
}

test "any district reads back from a download" (name: Text, a: Point, b: Point, c: Point) {
  expect_to_read_back(name, [a, b, c])
}

test "so does a name that looks like something else" {
  for name in ["St. Mary's: #2", "# 1", "District 1", "LINESTRING (", "1,1 2,2", "a:", "a\tb  c"] {
    expect districts_in("District {name}: {triangle}")[0].name == name
    expect_to_read_back(name, corners([(0, 0), (100, 0), (0, 100)]))
  }
}
