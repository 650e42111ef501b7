// Counts cells by material.
import ./runs { Material }

// How many cells there are in all, and of each material.
pub type Volumes { cells: [Int; 256] = [0; 256], pub readonly total: Int = 0 }

pub fn Volumes.of(self, material: Material) -> Int { @cells[material] }

internal fn Volumes.new() -> Volumes { Volumes {} }

internal fn Volumes.add(edit self, material: u8, count: Int) {
  @cells[material] += count
  @total += count
}
