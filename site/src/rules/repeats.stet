// Finds the road that's on a map more than once.
//
// Reversing or splitting one copy of a street mustn't change the rose, so it won't do to look for
// equal segments. Any stretch that two segments share along one line is a repeat.
import ./segment { Point, Segment, Track }

// A segment's road, going northward: first what's counted with another segment, and then its own.
pub data Parts { segment: Segment, repeated: Segment?, counted: Segment? }

// Each track is walked northward, and a segment counts from where those before it left off.
pub fn parts_of(segments: [Segment]) -> List<Parts> {
  var parts = segments.map(segment => Parts.cut_at(segment, segment.northward().to))
  var reached = Map<Track, Point>()
  starts = segments.map(segment => segment.start())
  for at in List.filled_by(segments.size, at => at).sorted_by(at => starts[at]) {
    street = segments[at].northward()
    edit front = reached.get_or_insert(street.track(), street.from)
    if street.place_of(front) >= street.end() { continue }
    cut = if street.place_of(front) > street.start() { copy front } else { street.from }
    parts[at] = Parts.cut_at(segments[at], cut)
    front = street.to
  }

  parts
}

fn Parts.cut_at(segment: Segment, cut: Point) -> Parts {
  street = segment.northward()
  Parts {
    segment,
    repeated: Segment.between(street.from, cut),
    counted: Segment.between(cut, street.to),
  }
}

// All of a map's road, with none of it twice.
pub fn counted_once(segments: [Segment]) -> List<Segment> {
  parts_of(segments).filter_map(parts => parts.counted)
}
