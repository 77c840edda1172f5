import test_tabs { css, open_tab }

with test_tabs

test "the page opens on a town, and can generate another" {
  tab = open_tab("/")
  first = tab.texts(css("#summary"))
  tab.click("New town")
  expect tab.texts(css("#summary")) != first
}
