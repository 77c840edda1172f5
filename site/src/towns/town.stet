import json { Json }
import ../rules/almanac { Latitude }
import ../rules/segment { Segment }

pub const max_segments = 20_000

pub data Town is Json { name: Text, segments: List<Segment> = [], latitude: Latitude = 41 }
  where segments.size <= max_segments
