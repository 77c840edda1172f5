import json { Json }
import ../rules/almanac { Latitude }
import ../rules/segment { Segment, length_limit }
import ./district { Districts }

pub const max_segments = 20_000

pub data Town is Json {
  name: Text,
  segments: List<Segment> = [],
  latitude: Latitude = 41,
  // Whether a stroke has changed it, or a district has been drawn, renamed or removed. An older
  // save doesn't say, so it counts as handmade.
  is_handmade: Bool = true,
  districts: Districts = [],
  // This goes up when a town is replaced, so that Undo and other tabs can tell that from an edit.
  edition: Int = 0,
} where segments.size <= max_segments

// Whether to ask before this town is replaced.
pub fn Town.has_handiwork(self) -> Bool { @is_handmade and not @segments.is_empty() }

pub fn Town.with_segments(self, take segments: List<Segment>, is_by_hand: Bool) -> Town {
  require segments.size <= max_segments
  claim result == Town { ..self, segments, is_handmade: result.is_handmade }
  claim if is_by_hand and segments != @segments {
    result.is_handmade
  } else {
    result.is_handmade == @is_handmade
  }

  // A stray click leaves no step to undo, and no edit makes handiwork free to throw away.
  claim if segments == @segments { result == self }
  claim if @has_handiwork() and not segments.is_empty() { result.has_handiwork() }

  is_handmade = @is_handmade or (is_by_hand and segments != @segments)
  Town { ..self, segments, is_handmade }
}

pub fn Town.with_districts(self, take districts: Districts) -> Town {
  claim result == Town { ..self, districts, is_handmade: result.is_handmade }
  claim if districts == @districts { result == self } else { result.is_handmade }

  Town { ..self, districts, is_handmade: @is_handmade or districts != @districts }
}

pub fn Town.district_sides(self) -> List<Segment> {
  @districts.flat_map(district => district.sides())
}

// Towns that have no streets are the same whether or not a hand emptied them.
pub fn Town.is_same_as(self, other: Town) -> Bool {
  self == Town { ..other, is_handmade: @is_handmade, edition: @edition }
    and @has_handiwork() == other.has_handiwork()
}

// Even a full map of the longest streets can't overflow a total of its road.
pub proof fn road_can_be_added_up(town: Town) {
  claim town.segments.sum(segment => segment.length()) <= Int.max_value()

  sum_bounds(town.segments, segment => segment.length(), 0, length_limit)
}
