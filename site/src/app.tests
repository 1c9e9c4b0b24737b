import test_tabs { css, open_tab }

test "the lake is blue, the vale is green and the hills are brown" with test_tabs {
  tab = open_tab("/")
  pixels_a_km = tab.bounding_box(css("#ground")).width / 90.0
  [lake, vale, hill] = [(83.0, 36.0), (33.0, 28.0), (62.0, 20.0)].map(((east, south)) => {
    tab.color_at(css("#ground"), east * pixels_a_km, south * pixels_a_km)
  }) else panic("there are three places")

  expect lake.b > lake.g and vale.g > vale.r and hill.r > hill.g
}
