import json { Json }
import ../rules/almanac { Latitude }
import ../rules/segment { Segment, length_limit }

pub const max_segments = 20_000

pub data Town is Json { name: Text, segments: List<Segment> = [], latitude: Latitude = 41 }
  where segments.size <= max_segments

// Even a full map of the longest streets can't overflow a total of its road.
pub proof fn road_can_be_added_up(town: Town) {
  claim town.segments.sum(segment => segment.length()) <= Int.max_value()

  sum_bounds(town.segments, segment => segment.length(), 0, length_limit)
}
