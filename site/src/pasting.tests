import test_tabs { open_tab }
import ./helpers/screen { summary, text_of, town_name }
import ./helpers/steps { download, open_with }

with test_tabs

test "pasted streets become the map, and can be downloaded" {
  tab = open_with("0,0 30,40 30,140.5")
  expect summary(tab) == "Pasted map · 2 segments · 151 m of road"
  tab.click("Download coordinates")
  [file] = tab.downloads() else panic("one download")
  expect file.name == "Pasted map.txt"
  expect file.text()
    == "# Pasted map, in meters east and north\n# Latitude 41\n0,0 30,40\n30,40 30,140.5\n"
}

test "a mistake is explained, and the draft outlasts closing the dialog" {
  tab = open_tab("/")
  before = summary(tab)
  tab.click("Paste coordinates")
  expect tab.is_disabled("Show this map")
  tab.type("Coordinates", "0,0 5,5\n1,1 2,x")
  expect text_of(tab, "#preview") == "Line 2: “x” isn't a number."
  expect tab.is_disabled("Show this map")
  tab.press("escape")
  expect summary(tab) == before
  tab.click("Paste coordinates")
  expect tab.value("Coordinates") == "0,0 5,5\n1,1 2,x"
}

test "a line with heights or several streets is refused, and the open town is unchanged" {
  tab = open_with("0,0 300,0")
  tab.click("Paste coordinates")
  for line in [
    "0, 0, 5 100, 0, 5 100, 100, 5 0, 100, 5",
    "0,0 100,0,5 100,100,5",
    "((0, 0), (100, 0)), ((0, 50), (100, 50))",
    "LINESTRING (0 0, 100 0 5, 100 100 5)",
  ] {
    for (text, number) in [(line, 1), ("0,0 100,0\nDistrict Mill: {line}", 2)] {
      tab.type("Coordinates", text)
      expect text_of(tab, "#preview")
        == "Line {number}: give each point two numbers, and each street its own line."
      expect tab.is_disabled("Show this map")
    }
  }

  expect summary(tab) == "Pasted map · 1 segment · 300 m of road"
}

test "degrees that are taken for meters are noticed" {
  tab = open_tab("/")
  tab.click("Paste coordinates")
  tab.type("Coordinates", "10,60 10.02,60")
  expect text_of(tab, "#preview")
    == "Found 1 segment, with 0.02 m of road. That's tiny. Are these degrees?"
  tab.type("Units", "Longitude, latitude")
  expect text_of(tab, "#preview") == "Found 1 segment, with 1.1 km of road."
}

test "they're noticed in a file too" {
  tab = open_tab("/")
  tab.add_file("Oslo.wkt", "text/plain", "LINESTRING (10 60, 10.02 60)".bytes)
  tab.click("Paste coordinates")
  is_mistaken = each(true, false)
  if not is_mistaken { tab.type("Units", "Longitude, latitude") }
  tab.drop_files("Coordinates", ["Oslo.wkt"])
  expect summary(tab).starts_with("Oslo")
  expect tab.screen().contains("That's tiny. Are these degrees?") == is_mistaken
}

test "the example can be read" {
  tab = open_tab("/")
  tab.click("Paste coordinates")
  tab.click("Try an example")
  expect text_of(tab, "#preview") == "Found 15 segments, with 3.2 km of road."
}

test "a file is opened under its own name, unless it can't be read" {
  tab = open_tab("/")
  tab.add_file("notes.txt", "text/plain", "Buy milk".bytes)
  tab.add_file(
    "Quito.geojson",
    "application/json",
    `{"type":"LineString","coordinates":[[0,0],[0,0.001]]}`.bytes,
  )
  tab.click("Paste coordinates")
  tab.drop_files("Coordinates", ["notes.txt"])
  expect text_of(tab, "#preview") == "Line 1: “Buy” isn't a number."
  tab.drop_files("Coordinates", ["Quito.geojson"])
  expect summary(tab) == "Quito · 1 segment · 111 m of road"
  expect not tab.is_visible("Show this map")
}

test "a town that was pasted in degrees comes back from its download, at its own latitude" {
  tab = open_tab("/")
  tab.click("Paste coordinates")
  tab.type("Coordinates", "10,60 10.002,60.001 10.004,60")
  tab.type("Units", "Longitude, latitude")
  tab.click("Show this map")
  tab.add_file("Oslo.txt", "text/plain", download(tab).bytes)
  tab.click("New town")

  tab.click("Paste coordinates")
  tab.drop_files("Coordinates", ["Oslo.txt"])
  expect (summary(tab), tab.value("Latitude")) == ("Oslo · 2 segments · 314 m of road", "60")
}

test "of several files that are dropped, only the first is opened" {
  tab = open_tab("/")
  tab.add_file("First.txt", "text/plain", "0,0 100,0".bytes)
  tab.add_file("Second.txt", "text/plain", "0,0 300,0".bytes)
  tab.click("Paste coordinates")
  tab.drop_files("Coordinates", ["First.txt", "Second.txt"])
  expect summary(tab) == "First · 1 segment · 100 m of road"
}

test "an empty file is refused, and the town stays open" {
  tab = open_tab("/")
  tab.add_file("Empty.txt", "text/plain", "".bytes)
  tab.click("Paste coordinates")
  tab.drop_files("Coordinates", ["Empty.txt"])
  expect (text_of(tab, "#preview"), town_name(tab)) == ("That file is empty.", "Quillwick")
}

test "lines under a download are in meters, and a comment above it loses its latitude" {
  oslo = "# Oslo, in meters east and north\n# Latitude 60\n0,0 300,0"
  tab = open_tab("/")
  for (units, text, figures, latitude) in [
    ("Longitude, latitude", "{oslo}\n10,60 10,61", "2 segments · 301 m", "60"),
    ("Meters east, north", "# Mine\n{oslo}", "1 segment · 300 m", "41"),
  ] {
    tab.click("Paste coordinates")
    tab.type("Coordinates", "")
    tab.type("Units", units)
    tab.paste("Coordinates", text)
    tab.click("Show this map")
    expect (summary(tab), tab.value("Latitude")) == ("Pasted map · {figures} of road", latitude)
  }
}

test "mixed marks refuse a line, but numbers that no mark sets apart are taken in pairs" {
  tab = open_tab("/")
  tab.click("Paste coordinates")
  for (text, preview) in [
    ("0,0 100,0; 100,100", "Line 1: give each point two numbers, and each street its own line."),
    ("17,0 0,100 0,50", "Found 2 segments, with 151 m of road."),
    ("0,0,5,1\n100,0,5,2", "Found 2 segments, with 100 m of road."),
  ] {
    tab.type("Coordinates", text)
    expect text_of(tab, "#preview") == preview
  }
}
