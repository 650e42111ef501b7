// Helpers for the tests in this folder: the hill that many of them start from, and a short way to
// write a span.
import mountains { Material, Span, Terrain }
import mountains/brushes { Block, point }

pub const cave = Block { low: point(2, 2, 20), high: point(5, 4, 25) }

pub fn span(bottom: Int, top: Int, material: Material) -> Span { Span { bottom, top, material } }

// Two layers, with a cave in the upper one.
pub fn hill(height: Int = 100) -> Terrain {
  var terrain = Terrain(8, 6, height)
  terrain.fill(Block { low: point(0, 0, 0), high: point(8, 6, 10) }, 1)
  terrain.fill(Block { low: point(0, 0, 10), high: point(8, 6, 40) }, 2)
  terrain.cut(cave)
  terrain
}
