import test_tabs { css, open_tab }

with test_tabs

test "the map names the neighborhoods that the first call leaves exposed" {
  tab = open_tab("/")
  expect tab.texts(css(".name.exposed")) == ["Old Town", "Ropewalk"]
}
