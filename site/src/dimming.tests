// What the map shows of districts, going by its pixels.
import test_tabs { BrowserTab, css }
import ./helpers/canvas { color_at, on_mill, petal_color }
import ./helpers/maps { mill }
import ./helpers/steps { drag, open_with, study }
import ./picture/inks { Ink, chalk, dimmed }
import ./picture/sunshine { sunlit_color }
import ./vector { Vector }

with test_tabs

// The street that runs east, just outside and inside each of Mill's sides.
fn avenue(tab: BrowserTab) -> List<Text> {
  [46.0, 55.0, 145.0, 154.0].map(east => color_at(tab, on_mill(tab, east, 0.0)))
}

fn colors(outside: Str, inside: Str) -> List<Text> { [outside, inside, inside, outside] }

test "only the studied road is colored and lit, and the rest is dimmed" {
  tab = open_with(mill)
  for (sun, color) in [("45", Ink.sky.color[..]), ("90", sunlit_color)] {
    tab.type("Sun", sun)
    study(tab, "Whole town")
    expect avenue(tab) == colors(color, color)
    study(tab, "Mill")
    expect avenue(tab) == colors(dimmed, color)
    study(tab, "The rest")
    expect avenue(tab) == colors(color, dimmed)
  }
}

test "only the studied road flies, and builds its own rose" {
  tab = open_with(mill)
  study(tab, "Mill")
  tab.type("Flight", "0")
  expect avenue(tab) == colors(dimmed, chalk)
  tab.type("Flight", "550")
  away = avenue(tab)
  expect (away[0], away[3]) == (dimmed, dimmed)

  // A street that's away leaves a trace, which is darker still.
  expect away[1..3].all(color => color < dimmed)

  // In the whole town, the northern petal is only two thirds as long as the eastern.
  expect petal_color(tab, 0.0, 0.85) == chalk
  study(tab, "Whole town")
  expect petal_color(tab, 0.0, 0.85) != chalk and avenue(tab)[0] != dimmed
}

test "an outline is dashed, and is wider when its district is studied" {
  tab = open_with(mill)
  for (name, least_rows, most_rows) in [("Whole town", 1, 2), ("Mill", 3, 4)] {
    study(tab, name)
    start = on_mill(tab, 110.0, -50.0)
    bright = List.filled_by(
      10,
      x => List
        .filled_by(7, y => { color_at(tab, start + Vector { x: F64(x), y: F64(y - 3) }) })
        .count(color => color > "#40"),
    )

    expect bright.has(0) and least_rows <= (bright.max() else 0) <= most_rows
  }
}

test "a grid that's singled out doesn't stay so in another row" {
  tab = open_with(mill)
  tab.click(css(".family .name", text: "Leftovers"))
  expect avenue(tab)[1] != Ink.sky.color
  study(tab, "Mill")
  expect avenue(tab)[1] == Ink.sky.color
}

test "a new street darts to the rose only if it's being studied" {
  tab = open_with(mill)
  study(tab, "Mill")
  tab.click("Street")
  drag(tab, on_mill(tab, 200.0, 80.0), on_mill(tab, 280.0, 80.0))
  expect color_at(tab, on_mill(tab, 100.0, -20.0)) == Ink.sky.color
  expect color_at(tab, on_mill(tab, 240.0, 80.0)) == dimmed
  drag(tab, on_mill(tab, 120.0, -30.0), on_mill(tab, 280.0, -30.0))
  expect color_at(tab, on_mill(tab, 135.0, -30.0)) == chalk
  expect color_at(tab, on_mill(tab, 100.0, -20.0)) == Ink.sky.color
}
