import random

fn is_in(range: Range, n: Int) -> Bool { range.from <= n < range.to }

fn covers(brush: any Brush, x: Int, y: Int, z: Int) -> Bool {
  is_in(brush.y_range(), y) and is_in(brush.x_range(y), x) and is_in(brush.z_range(x, y), z)
}

// The plain version finds the nearest point of the line, with every length multiplied by `scale`
// to keep it whole.
fn is_near_line(a: Point, b: Point, radius: Int, cell: [Int; 3]) -> Bool {
  (start, end) = ([Int(a.x), a.y, a.z], [Int(b.x), b.y, b.z])
  axes = [0, 1, 2]
  scale = max(axes.sum(i => (end[i] - start[i]).pow(2)), 1)
  along = axes.sum(i => (cell[i] - start[i]) * (end[i] - start[i])).clamp(0, scale)
  distance = axes.sum(i => ((cell[i] - start[i]) * scale - (end[i] - start[i]) * along).pow(2))
  distance <= (radius * scale).pow(2)
}

type Near = Int where -4 <= it <= 4
type Small = Int where 0 <= it <= 3

test "a ball has just the cells within its radius" {
  ball = Ball { center: point(1, -2, 3), radius: each(0..6) }
  for x in -9..=9 {
    for y in -9..=9 {
      for z in -9..=9 {
        distance = (x - 1).pow(2) + (y + 2).pow(2) + (z - 3).pow(2)
        expect covers(ball, x, y, z) == (distance <= ball.radius * ball.radius)
      }
    }
  }
}

test "a tunnel has just the cells near its line" (a: [Near; 3], b: [Near; 3], radius: Small) {
  tunnel = Tunnel { start: point(a[0], a[1], a[2]), end: point(b[0], b[1], b[2]), radius }
  for x in -8..=8 {
    for y in -8..=8 {
      for z in -8..=8 {
        expect covers(tunnel, x, y, z) == is_near_line(tunnel.start, tunnel.end, radius, [x, y, z])
      }
    }
  }
}

test "a long diagonal tunnel only visits the columns near it" {
  tunnel = Tunnel { start: point(0, 0, 0), end: point(100_000, 100_000, 5000), radius: 3 }
  expect tunnel.x_range(500) == Range { from: 494, to: 507 }
}

test "the largest tunnels and balls don't overflow" {
  far = 1 << 28
  radius = each(0, far)
  start = point(-far, each(-far, far), -far)
  end = point(each(-far, far), each(-far, 1 - far, far), each(-far, far))
  (x, y) = (each(-far, 0, far), each(-far, 0, far))
  tunnel = Tunnel { start, end, radius }
  expect covers(tunnel, end.x, end.y, end.z)

  // A tunnel has all of the ball at its end.
  (ball, whole) = (Ball { center: end, radius }.z_range(x, y), tunnel.z_range(x, y))
  expect ball.is_empty() or (whole.from <= ball.from and ball.to <= whole.to)
}

test "a chord is exact on both sides of the table of roots" {
  for limit in 0..2000 { expect chord(0, limit).to == limit.isqrt() + 1 }
}

test "solving for a tunnel's cells gives what a search does" (seed: u64) {
  var rng = random.new(seed)
  for _ in 0..50 {
    // Each axis has its own scale, which makes steep, level and upright tunnels of every size.
    step = [0, 1, 2].map(_ => (rng.below(1 << 17) - (1 << 16)) / (1 << rng.below(18)))
    start = point(rng.below(99), -rng.below(99), rng.below(99))
    end = point(start.x + step[0], start.y + step[1], start.z + step[2])
    tunnel = Tunnel { start, end, radius: rng.below(1 << rng.below(18)) }
    for _ in 0..40 {
      eighths = rng.below(9)
      spread = if rng.below(20) == 0 { 1 << 27 } else { tunnel.radius + 1 }
      x = start.x + step[0] * eighths / 8 + rng.below(2 * spread + 1) - spread
      y = start.y + step[1] * eighths / 8 + rng.below(2 * spread + 1) - spread
      expect tunnel.z_range(x, y) == tunnel.search_column(x, y)
    }
  }
}
