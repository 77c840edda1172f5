import test_tabs { css, open_blank_tab, open_tab }
import ./helpers/screen { rows, summary, text_of }
import ./helpers/steps { open_with, study }

with test_tabs

test "the page opens on a town, and can generate another" {
  tab = open_tab("/")
  first = summary(tab)
  tab.click("New town")
  expect summary(tab) != first
}

test "README.md's first map has the figures that it gives" {
  tab = open_with("""
    # Two streets at right angles, and a stretch of the first again
    0,0 0,200 300,200
    0,100 0,0
    # Two more on a slant, and a stray lane
    400,0 560,120
    400,0 340,80
    100,0 150,120
    District Mill: 320,-20 580,-20 580,140 320,140
    """)
  expect summary(tab) == "Pasted map · 6 segments · 930 m of road · 100 m repeated"
  expect text_of(tab, ".name") == "Blue grid | Violet grid | Leftovers"
  expect text_of(tab, ".share") == "54% | 32% | 14%"
  expect text_of(tab, ".directions") == "0° and 90° | 53.1° and 143.1° | In no grid"
  expect text_of(tab, ".amount") == "500 m · 3 segments | 300 m · 2 segments | 130 m · 1 segment"
  tab.type("Sun", "90")
  expect text_of(tab, "#lit") == "It shines along 300 m of road."
  expect rows(tab)[1..] == ["Mill: 300 m · 32% · 2 segments", "The rest: 630 m · 68% · 4 segments"]
  study(tab, "Mill")
  expect text_of(tab, ".name, .share") == "Violet grid | 100% | Leftovers | 0%"
}

test "the page fits a phone, with the rose below the map" {
  tab = open_tab("/")
  tab.resize(360, 740)
  expect not tab.overflows_horizontally(css("html"))
  (map, rose) = (tab.bounding_box(css(".map")), tab.bounding_box(css(".horizon")))
  expect rose.y >= map.y + map.height - 1.0 and rose.width == 360.0
}

test "no series of clicks makes the page panic" {
  set_time_limit(3m)
  tab = open_blank_tab()
  tab.set_frame_rate(2)
  tab.visit("/")
  tab.run_random_steps(60)
}
