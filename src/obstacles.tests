import random

const field = Square { center: vec2(500.0, 500.0), half: 500.0 }

fn anywhere(edit rng: random.Rng) -> Vector { vec2(rng.float(), rng.float()) * 1000.0 }

test "the tree finds what a plain search does" (seed: u32, count: u8) {
  var rng = random.new(seed), tree = Obstacles.new(field), items = List<Obstacle>()
  for i in 0..Int(count) {
    from = anywhere(edit rng)
    item = if i % 2 == 0 {
      disc(from, rng.float() * 80.0)
    } else {
      Obstacle { from, to: from.mix(anywhere(edit rng), 0.2) }
    }

    items.push(item)
    tree.add(item)
  }

  for _ in 0..10 {
    point = anywhere(edit rng)
    distances = items.map(item => item.seen_from(point).distance)
    expect tree.nearest(point)?.distance == distances.min_by(distance => distance)
    expect tree.all_within(point, 100.0).size == distances.count(distance => distance < 100.0)
  }
}

test "many obstacles can share one place" {
  var tree = Obstacles.new(field)
  for _ in 0..100 { tree.add(disc(vec2(10.0, 10.0), 2.0)) }
  expect tree.distance(vec2(13.0, 14.0)) == 3.0
  expect tree.distance(vec2(13.0, 14.0), limit: 1.0) == 1.0
}

test "a ring of edges surrounds only the points inside it" {
  var tree = Obstacles.new(field)
  corners = List.filled_by(63, i => field.center + curves.direction(F64(i) / 10.0) * 400.0)
  for i, from in corners { tree.add(Obstacle { from, to: corners[(i + 1) % 63] }) }
  expect [50.0, 150.0, 500.0, 850.0, 950.0].map(x => tree.surround(vec2(x, 500.0)))
    == [false, true, true, true, false]
}
