import test_tabs { css, open_tab }
import ../controls { go_to, submit_pupil }

with test_tabs

test "a first visit leads to adding pupils, and then to their slips" {
  tab = open_tab("/")
  tab.click("Add my pupils")
  expect tab.is_visible("No pupils yet")
  submit_pupil(tab, "Ana", "8")
  tab.click("Go to their slips")
  expect tab.texts(css(".slip strong")) == ["Ana"]
}

test "the example class can be tried, and is cleared only after a yes" {
  tab = open_tab("/")
  tab.click("Try an example class")
  expect tab.count(css("tbody tr")) == 12
  go_to(tab, "Class")
  tab.click("Start my own class")
  tab.click("Cancel")
  expect tab.is_visible("12 pupils")
  tab.click("Start my own class")
  tab.click("Clear it")
  expect tab.is_visible("No pupils yet") and not tab.is_visible("Start my own class")
}
