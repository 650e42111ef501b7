// Claims that no edit panics, unless a pool is full or a count passes what an Int can hold.
//
// These can't be on the public calls. A claim can't allow for a panic inside a parallel loop, and
// it would be false for a program whose own brush may panic. So this makes each kind of edit by the
// functions that those calls use, for any brush that doesn't panic.
part of grid

pub fn draws_safely(
  grid: Grid,
  brush: any Brush,
  stamp: Placed,
  material: Material,
  protected: [Material],
) {
  claim never panics except [pool.is_full, Volumes.add, Volumes.add_four]

  draw(grid, brush, stamp, material, Filler())
  draw(grid, brush, stamp, material, Cutter(protected))
  draw(grid, brush, stamp, material, Painter(protected))
}

pub fn settles_safely(grid: Grid, over: any Brush, loose: [Material]) {
  claim never panics except [pool.is_full, Volumes.add]

  grid.sweep_both_ways(Settling(over, loose, grid.height))
}

pub fn drops_safely<B: Brush>(grid: Grid, layers: Piling<B>, load: Placed) {
  claim never panics except [pool.is_full, Volumes.add]

  if layers.height == grid.height { drop(grid, layers) }
  drop(grid, Landing { load, pen: Filler(), height: grid.height })
}

fn draw(grid: Grid, brush: any Brush, stamp: Placed, material: Material, pen: any Pen) {
  grid.sweep_both_ways(Brushing { brush, pen, material, height: grid.height })
  grid.sweep_both_ways(Stamping { stamp, pen, height: grid.height })
}

fn drop(grid: Grid, job: any Drop) {
  proved require job.height() == grid.height

  if grid.first_misfit(job) is none { grid.sweep_both_ways(job) }
}

// Makes an edit to a copy of the grid as one core would, and to a copy of each band as a core of
// its own would.
fn Grid.sweep_both_ways(self, job: any Edit) {
  proved require @has_room_for(job)

  prove every number, band in @bands { is_swept(band, band, job, @share(number), 0, []) } by {
    starts_unswept(self, job, number)
  }

  var alone = copy self, changed = Volumes()
  ys = clipped(job.y_range(), @length)
  size = column_count(ys, @width, most_to_count, y => job.x_range(y))
  alone.sweep_alone(job, ys, edit changed)
  for number in 0..@bands.size {
    var band = copy @bands[number]
    sweep_band(edit band, job, @share(number), size, edit changed)
  }
}
