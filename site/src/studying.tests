// The list of districts, and what the page says of the row that's studied.
import test_tabs { css, open_tab }
import ./helpers/canvas { on_mill, stage_layout }
import ./helpers/maps { blocks, mill, nested }
import ./helpers/saves { saved_text }
import ./helpers/screen { legend, rows, studied, summary, text_of }
import ./helpers/steps { open_with, paste, study }

with test_tabs

test "a town with no districts has no list" {
  tab = open_with("0,0 300,0")
  expect tab.count(css(".districts, #studying")) == 0
}

test "each row has its own road, legend and sunlight, which the tricks don't change" {
  tab = open_with(mill)
  expect (studied(tab), text_of(tab, "#studying")) == ("Whole town", "Studying the whole town")
  expect rows(tab) == [
    "Whole town: 500 m · 100% · 2 segments",
    "Mill: 200 m · 40% · 2 segments",
    "The rest: 300 m · 60% · 2 segments",
  ]

  tab.type("Sun", "90")
  for (name, lit) in [("Whole town", "300 m"), ("The rest", "200 m"), ("Mill", "100 m")] {
    study(tab, name)
    expect text_of(tab, "#lit") == "It shines along {lit} of road."
    expect summary(tab) == "Pasted map · 2 segments · 500 m of road"
  }

  expect text_of(tab, "#studying") == "Studying “Mill”"
  expect legend(tab)
    == "100% | 0° and 90° | 200 m · 2 segments | 0% | In no grid | 0 m · 0 segments"
  tab.click("Cut all in two")
  expect text_of(tab, "#verdict") == "2 segments became 4. The rose is exactly the same."
  tab.click("Reverse all")
  expect studied(tab) == "Mill"
  expect rows(tab) == [
    "Whole town: 500 m · 100% · 4 segments",
    "Mill: 200 m · 40% · 3 segments",
    "The rest: 300 m · 60% · 4 segments",
  ]
}

test "a row with no road says so, and has nothing to fly" {
  tab = open_with(nested)
  expect rows(tab)[1..] == [
    "Big: 200 m · 50% · 1 segment",
    "Small: 100 m · 25% · 1 segment",
    "Tip: 0 m · 0% · 0 segments",
    "The rest: 100 m · 25% · 1 segment",
  ]

  tab.type("Flight", "300")
  study(tab, "Tip")
  expect text_of(tab, "#studying") == "Studying “Tip”, which has no road"
  expect tab.is_disabled("Replay") and tab.is_disabled("Next grid") and legend(tab) == ""
}

test "a district may be named The rest" {
  tab = open_with("0,0 300,0\nDistrict The rest: 50,-50 150,-50 150,50 50,50")
  expect rows(tab)[1..]
    == ["The rest: 100 m · 33% · 1 segment", "The rest: 200 m · 67% · 1 segment"]
}

test "ties, bays and slanting sides are shared out by the rules" {
  east = "District East: 0,0 100,0 100,100 0,100"
  west = "District West: 0,0 -100,0 -100,100 0,100 0,0"
  bay = "District Bay: 0,0 300,0 300,100 200,100 200,20 100,20 100,100 0,100"
  (all, nothing) = ("100 m · 100% · 1 segment", "0 m · 0% · 0 segments")
  wedge = "Wedge: 240 m · 48% · 1 segment, The rest: 260 m · 52% · 1 segment"
  tab = open_with(mill)
  tab.set_frame_rate(1)
  for (text, expected) in [
    ("0,0 0,100\n{east}\n{west}", "East: {all}, West: {nothing}, The rest: {nothing}"),
    ("0,0 0,100\n{west}\n{east}", "West: {all}, East: {nothing}, The rest: {nothing}"),
    ("0,50 300,50\n{bay}", "Bay: 200 m · 67% · 1 segment, The rest: 100 m · 33% · 1 segment"),
    ("0,0 300,400\nDistrict Wedge: 0,0 400,0 0,300", wedge),
    ("0,0 300,400\nDistrict Wedge: 0,300 400,0 0,0", wedge),
  ] {
    paste(tab, text)
    expect rows(tab)[1..].join(", ") == expected
  }
}

test "a downtown that's all leftovers in the whole town has a grid of its own" {
  set_time_limit(2m)
  city = blocks(60, (i, j) => "{100 * i},{100 * j}")
  downtown = blocks(10, (i, j) => "{7000 + 60 * i + 80 * j},{3000 + 80 * i - 60 * j}")
  tab = open_with("{city}{downtown}District Downtown: 6500,2000 9000,2000 9000,4000 6500,4000")
  no_leftovers = "0% | In no grid | 0 m · 0 segments"
  expect legend(tab)
    == "97% | 0° and 90° | 732 km · 7,320 segments | 3% | In no grid | 22 km · 220 segments"
  study(tab, "The rest")
  expect legend(tab) == "100% | 0° and 90° | 732 km · 7,320 segments | {no_leftovers}"
  study(tab, "Downtown")
  expect legend(tab) == "100% | 36.9° and 126.9° | 22 km · 220 segments | {no_leftovers}"
  tab.click("Next grid")
  expect text_of(tab, "#azimuth, #lit") == "307° | It shines along 11 km of road."
}

test "a district in degrees doesn't turn the street, or move its latitude" {
  tab = open_tab("/")
  tab.click("Paste coordinates")
  tab.type("Units", "longitude_first")
  tab.type("Coordinates", "10,60 10.01,60.01\nDistrict Shire: 9.9,59.99 10.1,59.99 10,60.6")
  expect text_of(tab, "#preview") == "Found 1 segment, with 1.2 km of road, and 1 district."
  tab.click("Show this map")
  tab.type("Flight", "1000")
  middle = stage_layout(tab).frame().center()
  tab.point_at(css(".surface"), middle.x, middle.y)
  expect (text_of(tab, ".readout b"), tab.value("Latitude")) == ("26.57° · 1.2 km", "60")
  expect rows(tab)[1..] == ["Shire: 1.2 km · 100% · 1 segment", "The rest: 0 m · 0% · 0 segments"]
}

test "pointing measures the studied road, and no other" {
  tab = open_with(mill)
  for (name, east, expected) in [
    ("Mill", 130.0, "90° · 100 m"),
    ("Mill", 200.0, ""),
    ("The rest", 130.0, ""),
    ("The rest", 200.0, "90° · 200 m"),
  ] {
    study(tab, name)
    pixel = on_mill(tab, east, 0.0)
    tab.point_at(css(".surface"), pixel.x, pixel.y)
    expect text_of(tab, ".readout b") == expected
  }

  box = stage_layout(tab).rose
  tab.point_at(css(".horizon"), box.width / 2.0 - 60.0, box.height / 2.0)
  expect text_of(tab, ".readout span") == "200 m, 67% of the road"
}

test "a small rose has its own row's petals" {
  tab = open_with(mill)
  east = "M0 0L13.9 -1.7 20 0 13.9 1.7Z"
  for (row, north) in [(1, "0 -13.3 "), (2, "0 -20 "), (3, "0 -10 ")] {
    path = tab.attribute(css(".districts li:nth-child({row}) .study path"), "d") else ""
    expect path.replace("-0 ", "0 ").contains(east)
      and path.contains(north)
      and path.split('M').list().size == 5
  }
}

type Upset = reload | same_paste | other_paste | undone_paste | other_tab

test "the page goes back to Whole town on a reload, and however the town is replaced" {
  set_time_limit(2m)
  other = "5,5 9,9\n{mill}"
  tab = open_with(other)
  tab.set_frame_rate(1)
  paste(tab, mill)
  study(tab, each("Mill", "The rest"))
  match each(Upset.all) {
    :reload => tab.reload()
    :same_paste => paste(tab, mill)
    :other_paste => paste(tab, other)
    :undone_paste => tab.click("Undo")
    :other_tab => paste(open_tab("/"), other)
  }

  expect studied(tab) == "Whole town" and rows(tab).size == 3
}

test "studying isn't an edit, and outlasts another tab's" {
  tab = open_with(mill)
  tab.reload()
  saved = saved_text(tab)
  study(tab, "Mill")
  expect tab.is_disabled("Undo") and saved_text(tab) == saved
  second = open_tab("/")
  second.click("Cut all in two")
  expect (studied(tab), studied(second)) == ("Mill", "Whole town")
  expect rows(tab)[1] == "Mill: 200 m · 40% · 3 segments" and rows(second) == rows(tab)
}

test "the list fits a phone, even with the longest name" {
  tab = open_with("{mill}\nDistrict {"W".repeat(30)}: 0,0 9,0 0,9")
  tab.resize(320, 640)
  study(tab, "W".repeat(30))
  for part in ["html", ".districts", "#studying"] {
    expect not tab.overflows_horizontally(css(part))
  }
}
