// The town that's open, and what has been found in it.
import ../picture/inks { inks_for }
import ../rules/family { Tolerance }
import ../rules/rose { rose_of }
import ../rules/survey { sticks_of, total_of }
import ../towns/patchwork
import ../towns/town { Town }

pub var town = patchwork.generate(7)
pub var tolerance: Tolerance = 4

pub live rose = rose_of(@town.segments, @tolerance)
pub live inks = inks_for(@rose.axes)
pub live sticks = Frozen.of(sticks_of(@town.segments, @rose.axes, @tolerance))
pub live total = total_of(@sticks)

pub fn open(town: Town) { @town = town }
