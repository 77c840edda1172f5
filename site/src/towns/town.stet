import ../rules/segment { Segment }

pub const max_segments = 20_000

// Whole degrees north of the equator.
pub type Latitude = Int where -90 <= it <= 90

pub data Town { name: Text, segments: List<Segment> = [], latitude: Latitude = 41 }
  where segments.size <= max_segments
