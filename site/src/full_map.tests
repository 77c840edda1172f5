// The largest town that the limits allow.
import math { tau }
import test_tabs { css }
import ./helpers/screen { rows, studied, summary }
import ./helpers/steps { open_with, study }
import ./rules/repeats { parts_of }
import ./rules/rose { petal_count, petal_roads, rose_of }
import ./rules/sharing { Owner, owned_by, shared_out }
import ./towns/coordinates { read_town }

// A grid of 100 by 100 blocks, under twelve overlapping stars of 50 corners.
fn full_map() -> Text {
  var text = ""
  for i in 0..100 {
    text.add(List.filled_by(101, j => "{100 * i},{100 * j}").join(" ") + "\n")
    text.add(List.filled_by(101, j => "{100 * j},{100 * i}").join(" ") + "\n")
  }

  for star in 0..12 {
    (east, north) = (F64(1500 + 2300 * (star % 4)), F64(2000 + 3000 * (star / 4)))
    corners = List.filled_by(50, i => {
      (angle, radius) = (tau * F64(i) / 50.0, F64(1100 + 400 * (i % 2) + 20 * star))
      "{(east + radius * angle.cos()).to_fixed(3)},{(north + radius * angle.sin()).to_fixed(3)}"
    })

    text.add("District Star {star}: {corners.join(" ")}\n")
  }

  text
}

test "the rows' petals add up exactly to those of a full map" {
  set_time_limit(2m)
  town = read_town("Full", full_map(), :meters)
  shares = shared_out(parts_of(town.segments), town.districts.map(district => district.outline))
  var sums = List.filled(petal_count, 0)
  for owner in List.filled_by(12, at => Owner.district(at)) + [Owner.rest] {
    for i, road in petal_roads(owned_by(shares, owner)) { sums[i] += road }
  }

  expect sums == rose_of(town.segments, 3).petals.map(petal => petal.road)
}

test "a full map's rows add up, and outlast the tricks and a reload" with test_tabs {
  set_time_limit(3m)
  tab = open_with(full_map())
  tab.set_frame_rate(1)
  listed = rows(tab)
  expect listed.size == 14 and listed[0] == "Whole town: 2000 km · 100% · 20,000 segments"
  kilometers = tab.texts(css(".study small"))[1..].sum(figures => {
    figures.cut_text(" km").0.to_float() else panic("kilometers")
  })

  // Each of the 13 is rounded to a tenth.
  expect (kilometers - 2000.0).abs() <= 13.0 * 0.05
  study(tab, "Star 5")
  tab.click("Reverse all")
  expect rows(tab) == listed and studied(tab) == "Star 5"
  tab.reload()
  expect rows(tab) == listed
}

test "a full map can be half repeats, or all one street" with test_tabs {
  set_time_limit(3m)
  avenues = List.filled_by(100, i => List.filled_by(101, j => "{100 * i},{100 * j}").join(" "))
  (text, figures) = each(
    ("{avenues.join("\n")}\n".repeat(2), "1000 km of road · 1000 km repeated"),
    ("0,0 300,400\n".repeat(20_000), "500 m of road · 9999.5 km repeated"),
  )

  tab = open_with(text)
  expect summary(tab) == "Pasted map · 20,000 segments · {figures}"

  // Repeats take room like any other segment.
  tab.click("Cut all in two")
  expect tab.is_visible("A map can hold at most 20,000 segments.")
}
