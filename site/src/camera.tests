test "zooming keeps the place under the pointer where it is" {
  var camera = Camera(Town(1))
  (pointer, far_scale) = (vec2(300, 200), camera.meters_per_pixel())
  place = camera.place_under(pointer)
  camera.move(Vec2.zero(), 4, pointer)
  expect (camera.pixel_over(place) - pointer).length() < 0.01
  expect camera.meters_per_pixel() == far_scale / 4
}

test "the town can't be dragged out of sight" {
  var camera = Camera(Town(1))
  camera.move(vec2(1e6, 1e6), 1, Vec2.zero())
  expect camera.center == camera.extent.top_left
}
