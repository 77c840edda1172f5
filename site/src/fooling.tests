import test_tabs { BrowserTab, wait }
import ./helpers/canvas { petal_color, street_color }
import ./helpers/maps { two_grids }
import ./helpers/screen { summary, text_of }
import ./helpers/steps { download, open_with }
import ./picture/inks { Ink }

with test_tabs

fn petal_samples(tab: BrowserTab) -> List<Text> {
  [0.0, 35.0, 90.0, 305.0].flat_map(
    degrees => [0.2, 0.36, 0.74, 0.9].map(share => petal_color(tab, degrees, share))
  )
}

test "reversing and cutting change the map, and leave the rose and the grids alone" {
  tab = open_with(two_grids)
  (petals, directions) = (petal_samples(tab), text_of(tab, ".directions"))
  tab.click("Reverse all")
  expect text_of(tab, "#verdict")
    == "Every street now runs the other way. The rose is exactly the same."
  tab.click("Cut all in two")
  expect text_of(tab, "#verdict") == "7 segments became 14. The rose is exactly the same."
  expect text_of(tab, ".amount") == "1.4 km · 6 segments | 500 m · 4 segments | 531 m · 4 segments"
  expect petal_samples(tab) == petals and text_of(tab, ".directions") == directions
  expect download(tab).contains("\n0,600 0,300\n0,300 0,0\n")

  tab.click("Undo")
  expect text_of(tab, "#verdict").starts_with("Drawing a street backward")
}

test "the streets spin as they're reversed, and settle where they were" {
  tab = open_with(two_grids)
  tab.click("Reverse all")
  wait(400ms)
  expect street_color(tab, 0.0, 500.0) != Ink.sky.color
  wait(700ms)
  expect street_color(tab, 0.0, 500.0) == Ink.sky.color
}

test "a cut can fill the map, but one that would overfill it is refused" {
  set_time_limit(120s)
  tab = open_with(List.filled_by(10_001, i => "{i},{i % 2}").join(" "))
  tab.click("Cut all in two")
  expect summary(tab).contains("· 20,000 segments ·")
  tab.click("Cut all in two")
  expect tab.is_visible("A map can hold at most 20,000 segments.")
  expect summary(tab).contains("· 20,000 segments ·")
}

test "a street that can't be cut exactly is left whole" {
  tab = open_with("0,0 1,0.999999")
  tab.click("Cut all in two")
  expect text_of(tab, "#verdict") == "These have no exact point left to cut at."
}
