import test_tabs { open_tab, wait }

with test_tabs

test "a name that's typed but not entered is on the printed sheet, and survives a reload" {
  tab = open_tab("/")
  tab.click("Settings sheet")
  tab.type("Service name", "mail")
  expect tab.is_visible("Settings sheet for mail")
  wait(400ms)
  tab.reload()
  expect tab.address().contains("name=mail&")
}
