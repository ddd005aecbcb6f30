import test_tabs { css, open_tab }

test "the six rooms are drawn, tidy and disturbed" with test_tabs {
  expect open_tab("/").count(css("svg")) == 12
}
