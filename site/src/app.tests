import test_tabs { css, open_tab }

test "the plate is drawn" with test_tabs {
  tab = open_tab("/")
  expect tab.color_at(css("canvas"), 2.0, 2.0).a == 0
  box = tab.bounding_box(css("canvas"))
  expect tab.color_at(css("canvas"), box.width / 2.0, box.height / 2.0).a == 255
}
