// The question that's asked before a handmade town is thrown away.
import ./atlas

pub type Answer = keep | replace

pub var is_open = false
var given: Answer? = none

// Returns none if the question is withdrawn. An answer is only good for the town that was named, so
// that happens when the town changes first, as another tab can make it.
pub fn ask() -> Answer? {
  // A file that was slow to read doesn't get to share another question's answer.
  if @is_open { return none }
  named = copy atlas.town
  (@is_open, @given) = (true, none)
  on_exit(() => { @is_open = false })
  await until @given is not none or atlas.town != named
  atlas.catch_up()
  if atlas.town == named { @given } else { none }
}

pub fn answer(answer: Answer) { @given = answer }

// Ends the question if it's open, and keeps the town.
pub fn withdraw() {
  answer(:keep)
  await until not @is_open
}
