import ./samples { street }
import ./segment { nanometers_per_meter }

test "road along one bearing adds up, whichever way it's drawn" {
  tally = tally_of([street(0, 0, 30, 0), street(90, 5, 20, 5), street(0, 0, 0, 7)])
  expect tally[9000] == 100 * nanometers_per_meter
  expect tally[0] == 7 * nanometers_per_meter
  expect tally.sum() == 107 * nanometers_per_meter
}
