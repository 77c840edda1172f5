// Finds the road that's on a map more than once.
//
// Reversing or splitting one copy of a street mustn't change the rose, so it won't do to look for
// equal segments. Any stretch that two segments share along one line is a repeat.
import ./segment { Point, Segment, Track }

// A segment's road, going northward: first what's counted with another segment, and then its own.
pub data Parts { repeated: Segment?, counted: Segment? }

// Each track is walked northward, and a segment counts from where those before it left off.
pub fn parts_of(segments: [Segment]) -> List<Parts> {
  streets = segments.map(segment => segment.northward())
  tracks = streets.map(street => street.track())
  starts = List.filled_by(streets.size, at => tracks[at].place_of(streets[at].from))
  var parts = streets.map(street => Parts { repeated: street, counted: none })
  var reached = Map<Track, Point>()
  for at in List.filled_by(streets.size, at => at).sorted_by(at => starts[at]) {
    (street, track) = (streets[at], tracks[at])
    edit end = reached.get_or_insert(track, street.from)
    if track.place_of(end) >= track.place_of(street.to) { continue }
    cut = if track.place_of(end) > starts[at] { copy end } else { street.from }
    parts[at] = Parts {
      repeated: Segment.between(street.from, cut),
      counted: Segment.between(cut, street.to),
    }

    end = street.to
  }

  parts
}

// All of a map's road, with none of it twice.
pub fn counted_once(segments: [Segment]) -> List<Segment> {
  parts_of(segments).filter_map(parts => parts.counted)
}
