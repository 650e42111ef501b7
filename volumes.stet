// Counts cells by material.
import ./runs { Material, air }

// How many cells there are in all, and of each material.
pub type Volumes { cells: [Int; 256] = [0; 256], pub readonly total: Int = 0 }
  claim @total == @cells.sum() and every count in @cells { count >= 0 }

pub fn Volumes.of(self, material: Material) -> Int {
  claim result == @counted(u8(material))

  @cells[material]
}

internal fn Volumes.new() -> Volumes {
  claim every only: u8? { result.counted(only) == 0 }

  Volumes {}
}

internal fn Volumes.add(edit self, material: u8, count: Int) {
  proved require count >= 0
  claim every only: u8? {
    @counted(only) == (old self).counted(only) + if includes(only, material) { count } else { 0 }
  }

  @cells[material] += count
  @total += count
}

// Does what four calls of `add` would, but only writes the total once.
internal inline fn Volumes.add_four(edit self, materials: [u8; 4], counts: [Int; 4]) {
  proved require every count in counts { count >= 0 }
  claim every only: u8? {
    @counted(only)
      == (old self).counted(only)
        + (if includes(only, materials[0]) { counts[0] } else { 0 })
        + (if includes(only, materials[1]) { counts[1] } else { 0 })
        + (if includes(only, materials[2]) { counts[2] } else { 0 })
        + (if includes(only, materials[3]) { counts[3] } else { 0 })
  }

  @cells[materials[0]] += counts[0]
  @cells[materials[1]] += counts[1]
  @cells[materials[2]] += counts[2]
  @cells[materials[3]] += counts[3]
  @total += counts[0] + counts[1] + counts[2] + counts[3]
}

// Edits count the cells that they fill or move as air, which is what those were.
internal fn Volumes.of_air(self) -> Int {
  claim result == @counted(air)

  @cells[air]
}

// A cut counts the air that it passes through, which is quicker than telling it apart.
internal fn Volumes.forget_air(edit self) {
  claim every only: u8? {
    @counted(only) == if only == air { 0 } else { (old self).tally(only) }
  }

  @total -= @cells[air]
  @cells[air] = 0
}

internal fn Volumes.add_all(edit self, other: Volumes) {
  claim every only: u8? {
    @counted(only) == (old self).counted(only) + other.counted(only)
  }

  // Most edits only meet a few materials, with low numbers.
  goal = @total + other.total
  for material, count in other.cells {
    invariant every m in 0..256 {
      @cells[m] == (old @cells)[m] + if m < material { other.cells[m] } else { 0 }
    }

    if @total == goal {
      prove every m in material..256 { other.cells[material..][m - material] == 0 }
      break
    }

    @add(u8(material), count)
  }
}

// This lets one claim cover both the count of `only` one material, and with none, the total.
internal spec fn Volumes.counted(self, only: u8?) -> Int {
  if only is some(material) { @cells[material] } else { @total }
}

// The same, except that the total leaves out air.
internal spec fn Volumes.tally(self, only: u8?) -> Int {
  @counted(only) - if only is none { @counted(air) } else { 0 }
}

// The total is that of materials 1 to 255, with no air.
internal spec fn Volumes.adds_up(self) -> Bool { @total == @cells[1..].sum() }

internal spec fn includes(only: u8?, material: u8) -> Bool { (only else material) == material }
