import test_tabs { open_tab }

test "the page asks for a click until it may make sound" with test_tabs {
  tab = open_tab("/")
  expect tab.is_visible("Click or tap anywhere for sound")
  tab.click("Play")
  expect not tab.is_visible("Click or tap anywhere for sound")
}
