// The smallest brush, for the scripts in test/ and the tests in tests/.
import mountains/brushes { Ball, Coordinate, point }

// Just the one cell.
pub fn speck(x: Coordinate, y: Coordinate, z: Coordinate) -> Ball {
  Ball { center: point(x, y, z), radius: 0 }
}
