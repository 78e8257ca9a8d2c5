import test_tabs { BrowserTab, css, open_tab }
import ../controls { go_to, submit_pupil }
import ../steps { choose_day, open_class, run_day }

with test_tabs

fn choose_file(tab: BrowserTab, contents: [u8]) {
  tab.add_file("backup.json", "application/json", contents)
  tab.type(css("input[type=file]"), "backup.json")
}

test "a backup moves the class to another laptop, which then prints the same slips" {
  set_time_limit(120s)
  tab = open_class()
  run_day(tab, 2, [("Ana", "1-4"), ("Inti", "0")])
  go_to(tab, "Class")
  tab.click("Download a backup")
  backup = tab.downloads()[0]
  expect backup.name == "paper-drills-2027-03-01.json"

  other = open_tab("/#class", browser: "other laptop")
  submit_pupil(other, "Beto", "9")
  choose_file(other, backup.body)
  expect other.is_visible("Restore this class of 3 pupils?")
  other.click("Cancel")
  expect other.is_visible("1 pupil")

  choose_file(other, backup.body)
  other.click("Restore")
  expect other.texts(css("tbody tr")) == tab.texts(css("tbody tr"))
  for each_tab in [tab, other] { choose_day(each_tab, 3) }

  expect other.count(css(".slip")) == 4 and other.texts(css(".sheet")) == tab.texts(css(".sheet"))
}

test "a file that isn't a backup changes nothing" {
  tab = open_tab("/#class")
  submit_pupil(tab, "Beto", "9")
  choose_file(tab, each("Dear teacher", `{"name": "x"}`, `{"pupils": [{"id": 1}]}`).bytes)
  expect tab.is_visible("That file isn't a backup of a class, so nothing has changed.")
  expect tab.is_visible("1 pupil")
}
