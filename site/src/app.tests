import test_tabs { css, open_tab }

test "the planet has an iron core" with test_tabs {
  tab = open_tab("/")
  box = tab.bounding_box(css(".stage"))
  color = tab.color_at(css("canvas:first-child"), box.width / 2.0, box.height / 2.0)
  expect color.a == 255 and 60 < color.r < 170
}
