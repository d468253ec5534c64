test "zooming keeps the same place under the pointer" {
  var viewport = Viewport()
  viewport.resize(960, 600)
  viewport.follow(Motion { x: 300.0, y: 200.0, scale: 2.0 })
  expect viewport.point_under(300.0, 200.0) == vec2(60.0, 40.0)
  expect viewport.size() == vec2(96.0, 60.0)
}

test "the window never shows past the map's edge" (window: (u16, u16), drag: (i16, i16), zoom: u8) {
  var viewport = Viewport()
  viewport.resize(window.0, window.1)
  viewport.follow(Motion {
    x: 0.0,
    y: 0.0,
    dx: F64(drag.0),
    dy: F64(drag.1),
    scale: F64(zoom) / 10.0,
  })

  (near, far) = (viewport.top_left(), viewport.top_left() + viewport.size())
  expect near.x >= 0.0 and near.y >= 0.0 and far.x < 192.001 and far.y < 120.001
}
