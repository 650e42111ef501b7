// The lemmas for mountains.stet.
part of mountains

proof fn brushed<B: Brush, P: Pen>(before: Terrain, after: Terrain, job: Brushing<B, P>) {
  require after.has_size_of(before) and job.height == after.height
  require after.grid.has_followed(before.grid, job)
  claim every x in 0..after.width, y in 0..after.length, z in 0..after.height {
    after.cell_at(x, y, z)
      == job.pen.rule().apply(before.cell_at(x, y, z), ink_of(job.brush, job.material, x, y, z))
  } by {
    unfold grid.plan_at(job, x, y).is_done(before.column(x, y), after.column(x, y))
  }
}

proof fn stamped<P: Pen>(before: Terrain, after: Terrain, job: Stamping<P>) {
  spec (other, at) = (job.stamp.grid, job.stamp.at)

  require after.has_size_of(before) and job.height == after.height
  require after.grid.has_followed(before.grid, job)

  claim every x in 0..after.width, y in 0..after.length, z in 0..after.height {
    after.cell_at(x, y, z) == job.pen.rule()
      .apply(before.cell_at(x, y, z), cell(other.runs(x - at.x, y - at.y), z - at.z))
  } by {
    unfold grid.plan_at(job, x, y).is_done(before.column(x, y), after.column(x, y))
  }
}

proof fn fits_if_it_can_land(terrain: Terrain, job: Landing) {
  spec (other, at) = (job.load.grid, job.load.at)

  require job.height == terrain.height

  claim every x in 0..terrain.width, y in 0..terrain.length {
    grid.plan_at(job, x, y).fits(terrain.column(x, y), terrain.height)
      == can_land(terrain.column(x, y), other.runs(x - at.x, y - at.y), at.z, terrain.height)
  }
}

proof fn landed(before: Terrain, after: Terrain, job: Landing) {
  spec (other, at) = (job.load.grid, job.load.at)

  require after.has_size_of(before) and after.grid.has_followed(before.grid, job)

  claim every x in 0..after.width, y in 0..after.length {
    has_landed(after.column(x, y), before.column(x, y), other.runs(x - at.x, y - at.y), at.z)
  } by {
    unfold grid.plan_at(job, x, y).is_done(before.column(x, y), after.column(x, y))
    gravity.filled_with_landing(before.column(x, y), before.column(x, y), [], [], at.z)
  }
}

proof fn part_is_copy(piece: Terrain, whole: Terrain, left: Int, near: Int) {
  spec cutout = whole.cutout(left, near, piece.width, piece.length)

  require piece.is_part_of(whole, left, near)

  claim piece.grid.whole().code() == cutout.code()

  prove every x in 0..piece.width, y in 0..piece.length {
    piece.column(x, y) == whole.column(left + x, near + y)
  } by {
    runs.ends_with_solid(piece.column(x, y))
    runs.ends_with_solid(whole.column(left + x, near + y))
    runs.same_cells(piece.column(x, y), whole.column(left + x, near + y))
  }

  grid.copy_has_same_code(piece.grid, cutout)
}
