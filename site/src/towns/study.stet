// The rows of the list of districts, one of which is being studied.
import ../rules/sharing { Owner }
import ./town { Town }

pub type Row = whole_town | owner(Owner)

pub fn rows_for(district_count: Size) -> List<Row> {
  districts = List.filled_by(district_count, at => Row.owner(:district(at)))
  [Row.whole_town][..] + districts + [Row.owner(:rest)]
}

// The row to study once a town has changed. A district is followed as it's renamed, and as others
// come and go.
pub fn row_after(row: Row, before: Town, after: Town) -> Row {
  // The page never studies a row that isn't listed, or a district with another outline.
  claim result == :whole_town or (after.edition == before.edition and after.districts.size > 0)
  claim if result is :owner(:district(now)) {
    row is :owner(:district(was))
      and now < after.districts.size
      and after.districts[now].outline == before.districts[was].outline
  }

  if after.edition != before.edition or after.districts.is_empty() { return :whole_town }
  :owner(:district(at)) = row else return row
  if after.districts.find(before.districts[at]) is some(now) { return :owner(:district(now)) }
  is_renamed = after.districts.size == before.districts.size
    and after.districts[at].outline == before.districts[at].outline
  if is_renamed { row } else { :whole_town }
}
