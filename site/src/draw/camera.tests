test "in a wide window the ducks cross upward, and in a tall one to the right" {
  (near, far) = (Point { y: 0.0 }, Point { y: 7.2 })
  wide = Camera(1280.0, 720.0, 7.2, 0.0)
  expect wide.to_screen(far).y < wide.to_screen(near).y
  tall = Camera(390.0, 800.0, 7.2, 0.0)
  expect tall.to_screen(far).x > tall.to_screen(near).x
}

test "a pixel maps to the place that's drawn there" (x: i8, y: i8) {
  camera = Camera(each(1280.0, 390.0), 800.0, 25.2, 9.0)
  place = Point { x: F64(x), y: F64(y) }
  expect (camera.to_map(camera.to_screen(place)) - place).length() < 0.001
}

test "both banks of the widest road are in the window" {
  (width, height) = each((1280.0, 720.0), (390.0, 800.0), (844.0, 390.0), (2560.0, 1080.0))
  camera = Camera(width, height, 25.2, 0.0)
  for y in [-3.0, 28.0] {
    pixel = camera.to_screen(Point { y })
    expect 0.0 < pixel.x < width and 0.0 < pixel.y < height
  }
}
