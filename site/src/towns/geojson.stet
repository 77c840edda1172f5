// Reads the streets of a map from GeoJSON.
import json
import ./pasted_text { Pair, Pairs, Unreadable }

pub fn is_geojson(text: Str) -> Bool { text.trim().starts_with("\{") }

// Points and polygons aren't streets, so they're passed over.
pub fn read_geojson(text: Str) -> List<Pairs> {
  var streets = List<Pairs>()
  {
    collect_streets(json.parse(text).root(), edit streets)
  } catch e {
    fail Unreadable { message: "That GeoJSON can't be read: {e}" }
  }

  streets
}

fn collect_streets(node: json.Node, edit streets: List<Pairs>) fails json.Error {
  match node.at("type").opt_text() else "" {
    "FeatureCollection" => for feature in node.at("features").items() {
      collect_streets(feature, edit streets)
    }
    "GeometryCollection" => for part in node.at("geometries").items() {
      collect_streets(part, edit streets)
    }
    "Feature" => if node.at("geometry").has_value() {
      collect_streets(node.at("geometry"), edit streets)
    }
    "LineString" => streets.push(read_positions(node.at("coordinates")))
    "MultiLineString" => for part in node.at("coordinates").items() {
      streets.push(read_positions(part))
    }
    else => {}
  }
}

fn read_positions(node: json.Node) -> Pairs {
  node.list(position => Pair { first: position.item(0).float(), second: position.item(1).float() })
}
