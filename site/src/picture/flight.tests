import ../rules/repeats { parts_of }
import ../rules/rose { rose_of }
import ../rules/sharing { length_of, shared_out }
import ../rules/survey { sticks_of }
import ../rules/tricks { all_halved }
import ../towns/patchwork

test "every stick leaves, builds its petal before the colors come, and gets home" {
  segments = patchwork.generate(1).segments[..each(0, 1, 2, 1000)]
  rose = rose_of(segments, 3)
  flyers = plan_flight(sticks_of(shared_out(parts_of(segments), []), rose.axes, 3))
  expect flyers.size == segments.size
  expect flyers.all(flyer => flyer.leg(0.0) == :waiting and flyer.leg(1.0) == :home)
  expect flyers.all(flyer => flyer.leg(coloring_start) == :landed)
  expect landed_road(flyers, 0.0).sum() == 0
  expect landed_road(flyers, coloring_start) == rose.petals.map(petal => petal.road)
}

test "sticks land end to end, and reach just to their petal's tip, even if some are repeats" {
  segments = patchwork.generate(1).segments
  repeats = all_halved(segments[..each(0, 500)])
  flyers = plan_flight(sticks_of(shared_out(parts_of(repeats + segments), []), [], 3))
  petals = rose_of(segments, 3).petals
  for petal in 0..petal_count {
    var top = 0
    for flyer in flyers
        .filter(f => petal_of(f.stick.share.bearing) == petal)
        .sorted_by(f => f.departs) {
      expect flyer.below == top
      top += length_of(flyer.stick.share.pieces)
    }

    expect top == petals[petal].road
  }
}
