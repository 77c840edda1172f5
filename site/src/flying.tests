import test_tabs { open_blank_tab, wait }
import ./helpers/canvas { color_at, on_two_grids, petal_color, street_color }
import ./helpers/maps { two_grids }
import ./helpers/screen { text_of }
import ./helpers/steps { open_with, paste }
import ./picture/inks { Ink, chalk }
import ./vector { Vector }

with test_tabs

test "the streets leave the map white, build the rose, and come home colored" {
  tab = open_with(two_grids)
  tab.type("Flight", "0")
  expect street_color(tab, 0.0, 300.0) == chalk and petal_color(tab, 90.0, 0.8) != chalk
  tab.type("Flight", "550")
  expect street_color(tab, 0.0, 300.0) != chalk and petal_color(tab, 90.0, 0.8) == chalk
  tab.type("Flight", "995")
  expect street_color(tab, 0.0, 300.0) == Ink.sky.color
  expect petal_color(tab, 90.0, 0.8) == Ink.sky.color
}

test "the flight can be paused, finished and played again" {
  tab = open_with(two_grids)
  tab.set_frame_rate(10)
  tab.click("Replay")
  wait(2s)
  tab.click("Pause")
  paused_at = tab.value("Flight")
  expect text_of(tab, "#caption") == "Each stick slides to the petal that points its way."
  wait(2s)
  expect tab.value("Flight") == paused_at
  tab.click("Play")
  wait(7s)
  expect tab.value("Flight") == "1000" and tab.is_visible("Replay")
}

test "a new town starts its flight over, even in the middle of another's" {
  tab = open_with(two_grids)
  tab.type("Flight", "700")
  tab.click("New town")
  expect text_of(tab, "#caption") == "A town is a heap of straight sticks."
  expect tab.is_visible("Pause")
}

test "nothing flies unasked for someone who wants less motion" {
  tab = open_blank_tab()
  tab.set_reduced_motion(true)
  tab.visit("/")
  expect tab.is_visible("Replay")
  paste(tab, two_grids)
  expect street_color(tab, 0.0, 300.0) == Ink.sky.color
}

test "a stick lands along its own direction in the rose" {
  tab = open_with("0,0 0,100")
  tab.type("Flight", "215")
  for share in [0.2, 0.9] { expect petal_color(tab, 0.0, share) == chalk }

  // Its petal has a twin, which only appears once it has landed.
  expect petal_color(tab, 180.0, 0.5) != chalk
  tab.type("Flight", "225")
  expect petal_color(tab, 180.0, 0.5) == chalk
}

test "a stick has its grid's color on the way home" {
  // The western street sets off first, and is now a few pixels short of its place.
  tab = open_with("0,0 0,600 680,600")
  tab.type("Flight", "755")
  stick = on_two_grids(tab, 0.0, 300.0)
  colors = List.filled_by(8, x => color_at(tab, stick + Vector { x: F64(x) }))
  expect colors.has(Ink.sky.color)
}
