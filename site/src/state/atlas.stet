// The town that's open, and what has been found in it.
import storage
import ../picture/inks { Ink, inks_for }
import ../rules/family { Family, Tolerance }
import ../rules/rose { rose_of }
import ../rules/sharing { shared_out }
import ../rules/survey { sticks_of, total_of, totals_of }
import ../towns/patchwork
import ../towns/town { Town }
import ./commands

const first_seed = 7

live saved =
  storage.slot("town", patchwork.generate(first_seed), on.outside_change: adopt_saved_town())

// This is a copy of what's saved, so that the page goes on working if a save fails.
pub var town = @saved.value
pub var tolerance: Tolerance = 3

// A grid is remembered by its color, since its place in the list changes with the map.
type Choice = everything | grid(Ink) | leftovers
var choice = Choice.everything

live shares = Frozen.of(shared_out(@town.segments, []))

pub live rose = rose_of(@shares, @tolerance)
pub live inks = inks_for(@rose.axes)
pub live sticks = Frozen.of(sticks_of(@shares, @rose.axes, @tolerance))
pub live total = total_of(@sticks)
pub live totals = totals_of(@sticks, @rose.axes.size)

pub live singled_out: Family? = match @choice {
  :everything => none
  :grid(ink) => @inks.find(ink).map(grid => Family.grid(grid))
  :leftovers => :leftover
}

pub fn set_town(town: Town) {
  @town = town
  @saved.set(town)
}

// A tab that was frozen may not have heard what another tab has saved.
pub fn catch_up() { @saved.read_again() }

fn adopt_saved_town() {
  replaced = copy @town
  @town = @saved.value
  commands.start_afresh(replaced)
}

pub fn set_tolerance(tolerance: Tolerance) { @tolerance = tolerance }

pub fn show_all_families() { @choice = :everything }

// Singles a family out, or shows them all again if it's singled out already.
pub fn toggle(family: Family) {
  @choice = match family {
    _ if @singled_out == family => :everything
    :grid(grid) => :grid(@inks[grid])
    :leftover => :leftovers
  }
}
