const ball = Disc { center: Point { x: 100, y: 50 }, radius: 10 }

test "a shadow runs away from the sun, as wide as its disc and without end" {
  expect is_shaded(Point { x: each(100, 111, 1_000_000), y: each(40, 50, 60) }, [ball])
  expect not is_shaded(Point { x: 200, y: each(39, 61) }, [ball])
}

test "the sunny side of a disc is no shelter" {
  expect not is_shaded(Point { x: 89, y: 50 }, [ball])
  expect not is_shaded(Point { x: 92, y: 58 }, [ball])
  expect is_shaded(Point { x: 90, y: 50 }, [ball])
}

test "there's no shade without water" { expect not is_shaded(Point { x: 0, y: 0 }, []) }

expect Point.of(Vector(1.2344, -0.0016)) == Point { x: 1234, y: -2 }
