// An edit as data, for the tests that make the same one to two terrains and compare them. Each
// draws edits of the sizes that suit its own terrains.
import mountains { Layer, Material, NoRoom, Terrain, Volumes }
import mountains/brushes { Ball, Block, Point, Tunnel }

pub table Kind | needs_stamp: Bool {
  fill_block   | false
  fill_ball    | false
  cut_ball     | false
  cut_tunnel   | false
  paint_tunnel | false
  settle_ball  | false
  settle_block | false
  drop_layers  | false
  renumber     | false
  reload       | false
  compact      | false
  union        | true
  subtract     | true
  paint_from   | true
  drop_terrain | true
  put          | true
}

// Its kind says which of the other fields are used. `chosen` are protected, or else loose.
pub data Change {
  kind: Kind,
  block: Block,
  ball: Ball,
  tunnel: Tunnel,
  stamp: Terrain,
  at: Point,
  material: Material,
  chosen: List<Material>,
  layers: List<Layer>,
  pairs: List<(Material, Material)> = [],
}

// Makes the edit, and returns what it reported. The terrain has to have room for the layers.
pub fn Change.make(self, edit terrain: Terrain) -> List<Int> {
  match @kind {
    :fill_block => [terrain.fill(@block, @material)]
    :fill_ball => [terrain.fill(@ball, @material)]
    :cut_ball => counts(terrain.cut(@ball, @chosen))
    :cut_tunnel => counts(terrain.cut(@tunnel, @chosen))
    :paint_tunnel => counts(terrain.paint(@tunnel, @material, @chosen))
    :settle_ball => [terrain.settle(@ball, @chosen)]
    :settle_block => [terrain.settle(@block, @chosen)]
    :drop_layers => [terrain.drop_layers(@block, @layers)]
    :renumber => counts(terrain.renumber(@pairs))
    :reload => {
      terrain = Terrain.load(terrain.save())
      []
    }
    :compact => {
      terrain.compact()
      []
    }
    :union => [terrain.union(@stamp, @at)]
    :subtract => counts(terrain.subtract(@stamp, @at, @chosen))
    :paint_from => counts(terrain.paint_from(@stamp, @at, @chosen))
    :drop_terrain => [terrain.drop_terrain(@stamp, @at) catch NoRoom(e) { return [e.x, e.y] }]
    :put => [terrain.put(@stamp, @at.x, @at.y)]
  }
}

// The count of each material, and then the total.
pub fn counts(volumes: Volumes) -> List<Int> {
  List.filled_by(255, i => volumes.of(Material(u8(i + 1)))) + [volumes.total]
}
