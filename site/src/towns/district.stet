// A town's districts, and the rules for adding to them.
import json { Json }
import unicode
import ../rules/outline { Outline, flaw_in }
import ../rules/segment { Point, Segment }
import ../rules/streets { segments_of }

pub const max_districts = 12
const longest_name = 30

// A download gives a name on one line, and the spaces round it aren't read back.
type Name = Text
  where 1 <= it.char_count() <= longest_name
    and not (it.has('\n') or it.has('\r'))
    and unicode.trim(it) == it

pub data District is Json { name: Name, outline: Outline }

// Every corner is an end of one of these.
pub fn District.sides(self) -> List<Segment> { segments_of([@outline + [@outline[0]]]) }

pub type Districts = List<District> where it.size <= max_districts and have_own_names(it)

fn have_own_names(districts: [District]) -> Bool {
  districts.all(one => districts.count(other => other.name == one.name) == 1)
}

// A reason goes after a colon.
pub table Refusal  | reason: Str {
  no_room          | "a town can hold at most 12 districts."
  too_few_corners  | "an outline needs at least 3 corners."
  too_many_corners | "an outline can have at most 50 corners."
  off_the_map      | "every corner has to be on the map, which is 200 km across."
  meets_itself     | "an outline can't cross or touch itself."
  bad_name         | "a name has 1 to 30 characters."
  name_is_taken    | "another district has that name."
}

pub fn Refusal.sentence(self) -> Text { "That's refused: {@reason}" }

fn name_beside(others: [District], typed: Str) -> Name {
  name = Name.of(unicode.trim(typed)) else fail Refusal.bad_name
  if others.any(other => other.name == name) { fail Refusal.name_is_taken }
  name
}

pub fn with_district(take districts: Districts, name: Str, corners: List<Point>) -> Districts {
  if districts.size == max_districts { fail Refusal.no_room }
  match flaw_in(corners) {
    some(:too_few_corners) => fail Refusal.too_few_corners
    some(:too_many_corners) => fail Refusal.too_many_corners
    some(:meets_itself) => fail Refusal.meets_itself
    none => districts + [District { name: name_beside(districts, name), outline: corners }]
  }
}

pub fn with_name(districts: Districts, at: Size, name: Str) -> Districts {
  renamed = District { ..districts[at], name: name_beside(without(districts, at), name) }
  districts[..at] + [renamed] + districts[at + 1..]
}

pub fn without(districts: Districts, at: Size) -> Districts {
  districts[..at] + districts[at + 1..]
}

pub fn next_name(districts: [District]) -> Text {
  var number = 1
  while districts.any(district => district.name == "District {number}") { number += 1 }

  "District {number}"
}
