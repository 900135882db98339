import test_tabs { css, open_tab }

with test_tabs

test "a first visit shows the example" {
  tab = open_tab("/")
  expect tab.texts(css(".published h1")) == ["Street repair requests"]
}
