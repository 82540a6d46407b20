import test_tabs { css, open_tab }

with test_tabs

test "the page opens on the sample, with its figures" {
  tab = open_tab("/")
  expect tab.texts(css(".figures dd")) == ["37", "23", "14 of 22"]
}

test "the guide opens and closes" {
  tab = open_tab("/")
  tab.click("How it works")
  expect tab.is_visible("Gaps and ties")
  tab.press("escape")
  expect not tab.is_visible("Gaps and ties")
}
