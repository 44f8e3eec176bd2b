import big { Integer }

fn product(a: Int, b: Int, c: Int) -> Integer { Integer.from_int(a).mul_int(b).mul_int(c) }

fn plain_side(a: Point, b: Point, c: Point) -> Int {
  forward = product(a.x, b.y, c.z).add(product(a.y, b.z, c.x)).add(product(a.z, b.x, c.y))
  backward = product(a.z, b.y, c.x).add(product(a.y, b.x, c.z)).add(product(a.x, b.z, c.y))
  forward.sub(backward).sign()
}

test "a side is what big integers give, even a step from the line" (a: Point, b: Point, c: Point) {
  between = Point { x: (a.x + b.x) / 2, y: (a.y + b.y) / 2, z: (a.z + b.z) / 2 }
  for other in [c, between, a] { expect side(a, b, other) == plain_side(a, b, other) }
}

test "the North Pole is to the left of someone going east" {
  (a, b) = (Point.toward(vec3(1.0, 0.0, 0.0)), Point.toward(vec3(3.0, 3.0, 0.0)))
  expect b == Point { x: reach, y: reach, z: 0 }
  expect side(a, b, Point { x: 0, y: 0, z: reach }) == 1 and normal(a, b) == vec3(0.0, 0.0, 1.0)
}
