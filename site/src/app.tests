import test_tabs { css, open_blank_tab, open_tab }

with test_tabs

test "the page opens on a town, and can generate another" {
  tab = open_tab("/")
  first = tab.texts(css("#summary"))
  tab.click("New town")
  expect tab.texts(css("#summary")) != first
}

test "the page fits a phone, with the rose below the map" {
  tab = open_tab("/")
  tab.resize(360, 740)
  expect not tab.overflows_horizontally(css("html"))
  (map, rose) = (tab.bounding_box(css(".map")), tab.bounding_box(css(".horizon")))
  expect rose.y >= map.y + map.height - 1.0 and rose.width == 360.0
}

test "no series of clicks makes the page panic" {
  set_time_limit(3m)
  tab = open_blank_tab()
  tab.set_frame_rate(2)
  tab.visit("/")
  tab.run_random_steps(60)
}
