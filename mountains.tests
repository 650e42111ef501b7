type Small = Int where 0 <= it <= 6

test "compacting and a refused drop leave a small terrain as it was" (
  centers: [Small; 4],
  radius: Small,
) {
  var terrain = Terrain(2, 1, 8), other = Terrain(2, 1, 4)
  balls = centers.map(z => Ball { center: point(0, 0, z), radius: radius / 2 })
  other.fill(balls[0], 3)
  terrain.fill(balls[1], 1)
  terrain.paint(balls[2], 2)
  terrain.union(other, point(0, 0, centers[3]))
  terrain.cut(balls[3], protected: [2])
  terrain.paint_from(other, protected: [1])
  terrain.subtract(other, point(1, 0, 1), protected: [3])
  terrain.settle(terrain.bounds(), loose: [1, 3])
  before = terrain.spans(0, 0)
  terrain.compact()
  expect terrain.drop_layers(terrain.bounds(), [Layer { material: 1, thickness: 9 }]) fails NoRoom {
    ..,
  }

  expect terrain.spans(0, 0) == before
}
