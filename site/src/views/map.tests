import test_tabs { TestColor, css, wait }
import ../playing { color_at, house_thermal, open_game }
import ../rules/space { km }

with test_tabs

test "the lake is blue, the vale is green and the hills are brown" {
  tab = open_game()
  lake = color_at(tab, km(83.0, 36.0), canvas: css("#ground"))
  vale = color_at(tab, km(33.0, 28.0), canvas: css("#ground"))
  hill = color_at(tab, km(62.0, 20.0), canvas: css("#ground"))
  expect lake.b > lake.g and vale.g > vale.r and hill.r > hill.g
}

test "a cloud is white over its thermal, and gray once that has died" {
  tab = open_game()
  thermal = house_thermal()
  expect color_at(tab, thermal.place(0)) == TestColor { r: 255, g: 255, b: 255, a: 255 }
  tab.click("Fast")
  wait(1s * (thermal.ends / 24 + 3))
  gray = color_at(tab, thermal.place(thermal.ends + 40))
  expect 120 < gray.r < 190 and gray.a > 60
}
