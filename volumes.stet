// Counts cells by material.
import ./runs { Material, air }

// How many cells there are in all, and of each material.
pub type Volumes { cells: [Int; 256] = [0; 256], pub readonly total: Int = 0 }

pub fn Volumes.of(self, material: Material) -> Int {
  claim result == @counted(u8(material))

  @cells[material]
}

internal fn Volumes.new() -> Volumes {
  claim every only: u8? { result.counted(only) == 0 }

  Volumes {}
}

internal fn Volumes.add(edit self, material: u8, count: Int) {
  claim every only: u8? {
    @counted(only) == (old self).counted(only) + if includes(only, material) { count } else { 0 }
  }

  @cells[material] += count
  @total += count
}

// These are the two halves of `add`, for a caller that knows the sum of several counts.
internal inline fn Volumes.add_part(edit self, material: u8, count: Int) {
  @cells[material] += count
}

internal inline fn Volumes.add_to_total(edit self, count: Int) { @total += count }

// A cut counts the air that it passes through, which is quicker than telling it apart.
internal fn Volumes.forget_air(edit self) {
  @total -= @cells[air]
  @cells[air] = 0
}

internal fn Volumes.add_all(edit self, other: Volumes) {
  // Most edits only meet a few materials, with low numbers.
  goal = @total + other.total
  for material, count in other.cells {
    if @total == goal { break }
    @add(u8(material), count)
  }
}

// This lets one claim cover both the count of `only` one material, and with none, the total.
internal spec fn Volumes.counted(self, only: u8?) -> Int {
  if only is some(material) { @cells[material] } else { @total }
}

internal spec fn includes(only: u8?, material: u8) -> Bool { (only else material) == material }
