// The question that's asked before a handmade town is thrown away.
import ../towns/town { Town }
import ./atlas

pub type Answer = keep | replace

pub var is_open = false
var given: Answer? = none

// `named` is the open town. Returns none if that changes before there's an answer.
pub fn ask_about(named: Town) -> Answer? {
  // A file that was slow to read doesn't get to share another question's answer.
  if @is_open { return none }
  (@is_open, @given) = (true, none)
  on_exit(() => { @is_open = false })
  await until @given is not none or atlas.town != named
  @given
}

pub fn answer(answer: Answer) { @given = answer }

// Ends the question if it's open, and keeps the town.
pub fn withdraw() {
  answer(:keep)
  await until not @is_open
}
