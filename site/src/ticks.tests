// Who's ticked on the Print screen, while the class changes.
import test_tabs { BrowserTab, css, open_tab, role }
import ./steps { add_pupil, choose_day, go_to, run_day }

with test_tabs

fn rename(tab: BrowserTab, name: Str, new_name: Str) {
  go_to(tab, "Class")
  tab.click(name)
  tab.click("Change or move")
  tab.type(role(:field, "Name"), new_name)
  tab.click("Save")
}

test "a pupil stays unticked through a change of name, and a new one with her old name is ticked" {
  set_time_limit(120s)
  tab = open_tab("/#class")
  add_pupil(tab, "Rosa", "11", "Carrying")
  add_pupil(tab, "Beto", "8", "Carrying")
  go_to(tab, "Print")
  for day in [1, 2] { run_day(tab, day, [("Rosa", "0")]) }

  choose_day(tab, 3)
  expect tab.is_visible("Stuck? Ask Rosa.")
  tab.click("Print a slip for Rosa")
  rename(tab, "Rosa", "Rosa Quispe")
  go_to(tab, "Print")
  expect not tab.is_checked("Print a slip for Rosa Quispe")
  expect tab.texts(css(".slip strong")) == ["Beto"] and tab.count(css(".note")) == 0

  go_to(tab, "Class")
  add_pupil(tab, "Rosa", "6", "Counting to 10")
  go_to(tab, "Print")
  expect tab.is_checked("Print a slip for Rosa")
  expect not tab.is_checked("Print a slip for Rosa Quispe")
}
