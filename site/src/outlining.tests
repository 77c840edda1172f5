// Drawing districts with the District tool.
import test_tabs { BrowserTab, css, open_tab }
import ./helpers/canvas { color_at, from_middle, on_mill }
import ./helpers/maps { mill }
import ./helpers/saves { saved_text }
import ./helpers/screen { rows, studied, text_of }
import ./helpers/steps { click_at, download, drag, open_with, press_on_map, stroke, tap_at }
import ./picture/inks { outline_color }
import ./vector { Vector }

with test_tabs

const avenue = "0,0 1000,0"

// There's nothing to undo at first.
fn open_to_outline(coordinates: Str) -> BrowserTab {
  tab = open_with(coordinates)
  tab.reload()
  tab.set_frame_rate(4)
  tab.click("District")
  tab
}

fn square(tab: BrowserTab) -> List<Vector> {
  from_middle(tab, [(0, 40), (80, 40), (80, -40), (0, -40), (0, 40)])
}

fn is_untouched(tab: BrowserTab) -> Bool { rows(tab).is_empty() and tab.is_disabled("Undo") }

type Means = mouse | touch | keys

test "an outline is closed at its first corner, by mouse, touch or keys, and is studied at once" {
  tab = open_to_outline(avenue)
  match each(Means.all) {
    :mouse => click_at(tab, square(tab))
    :touch => tap_at(tab, square(tab)[..4] + from_middle(tab, [(-9, 50)]))
    :keys =>
      press_on_map(tab, "down enter right right enter up up enter left left enter down down enter")
  }

  // The map is 669 pixels wide for 1,120 m.
  expect rows(tab)[1..]
    == ["District 1: 134 m · 13% · 1 segment", "The rest: 866 m · 87% · 1 segment"]
  expect studied(tab) == "District 1"
  tab.click("New town")
  tab.click("Keep it")
  tab.click("Undo")
  expect is_untouched(tab)
  tab.click("Redo")
  expect studied(tab) == "Whole town" and rows(tab).size == 3
}

test "corners snap to street ends and to other districts' corners" {
  tab = open_to_outline(mill)
  click_at(
    tab,
    [(302.0, 1.0), (101.0, 98.0), (52.0, 51.0), (149.0, -52.0), (302.0, 1.0)].map(
      ((east, north)) => on_mill(tab, east, north)
    ),
  )
  expect download(tab).ends_with("\nDistrict District 1: 300,0 100,100 50,50 150,-50\n")
}

test "an outline that's a bow tie, a line or too short is refused, and leaves nothing to undo" {
  tab = open_to_outline(avenue)
  saved = saved_text(tab)
  shapes: List<(List<(Int, Int)>, Text)> = [
    ([(0, 40), (80, -40), (80, 40), (0, -40), (0, 40)], "can't cross or touch itself."),
    ([(0, 40), (40, 40), (80, 40), (0, 40)], "can't cross or touch itself."),
    ([(0, 40), (80, 40), (0, 40)], "needs at least 3 corners."),
  ]
  (offsets, reason) = each(shapes)
  click_at(tab, from_middle(tab, offsets))
  expect tab.is_visible("That's refused: an outline {reason}")
  expect is_untouched(tab) and saved_text(tab) == saved
  click_at(tab, square(tab))
  expect studied(tab) == "District 1"
}

test "a 51st corner is refused, and the 50 can still be closed" {
  set_time_limit(2m)
  tab = open_to_outline(avenue)
  zigzag = from_middle(tab, List.filled_by(49, i => (10 * i - 240, -30 - 20 * (i % 2))))
  click_at(tab, zigzag + from_middle(tab, [(0, 60), (-100, 60)]))
  expect tab.is_visible("That's refused: an outline can have at most 50 corners.")
  click_at(tab, zigzag[..1])
  expect download(tab).cut_last(':').1?.words().list().size == 50
}

test "a corner that's off the map is refused, and so is a thirteenth district" {
  tab = open_to_outline("-100000,0 100000,0")
  click_at(tab, from_middle(tab, [(330, 60)]))
  expect text_of(tab, ".toast").contains("every corner has to be on the map")

  full = open_to_outline(avenue + List.filled_by(12, i => "\nDistrict {i}: 0,0 9,0 0,9").join(""))
  click_at(full, square(full))
  expect text_of(full, ".toast").contains("a town can hold at most 12 districts.")
  expect rows(full).size == 14 and full.is_disabled("Undo")
}

type WayOut = escape | other_tool | other_tab

test "Escape, picking a tool, or another tab's change abandons an outline" {
  tab = open_to_outline(avenue)
  corners = square(tab)
  click_at(tab, corners[..4])
  expect color_at(tab, corners[1]) == outline_color
  match each(WayOut.all) {
    :escape => tab.press("escape")
    :other_tool => for tool in ["Move", "District"] { tab.click(tool) }
    :other_tab => open_tab("/").click("Reverse all")
  }

  expect color_at(tab, corners[1]) != outline_color
  click_at(tab, corners[4..])
  expect is_untouched(tab)
}

test "an outline outlasts a double click, a drag, the keys and the zoom buttons" {
  tab = open_to_outline(avenue)
  corners = square(tab)
  click_at(tab, [corners[0], corners[1], corners[1]])
  drag(tab, corners[2], corners[2] + Vector { x: 40.0 })
  tab.press("right")
  for button in ["Zoom in", "Zoom out"] { tab.click(button) }
  click_at(tab, corners[2..])
  expect rows(tab)[1] == "District 1: 134 m · 13% · 1 segment"
}

test "the other tools act on the whole town, and change no outline" {
  tab = open_with("0,0 0,600\nDistrict North: -99,300 99,300 0,500")
  tab.click(css(".study strong", text: "North"))
  stroke(tab, "Erase", down: 100.0)
  expect rows(tab).all(row => row.ends_with("0 m · 0% · 0 segments")) and studied(tab) == "North"
  stroke(tab, "Blocks")
  expect download(tab).ends_with("\nDistrict North: -99,300 99,300 0,500\n")
  expect not rows(tab)[1].contains(" 0 m")
}

test "a map of districts alone is in view after a reload, and is offered back" {
  tab = open_with("50000,0 50100,0\nDistrict Far: 50000,0 50100,0 50050,20")
  stroke(tab, "Erase")
  tab.reload()
  stroke(tab, "Street")
  expect rows(tab)[2] == "The rest: 0 m · 0% · 0 segments" and not rows(tab)[1].contains(" 0 m")
  tab.click("Undo")
  open_tab("/").click("Blank map")
  expect rows(tab).is_empty()
  tab.click("Bring it back")
  expect rows(tab).size == 3
}

test "every tool fits on a narrow phone" {
  tab = open_tab("/")
  tab.resize(320, 640)
  (first, last) = (tab.bounding_box("Move"), tab.bounding_box("Redo"))
  expect first.x >= 0.0 and last.x + last.width <= 320.0
}
