import test_tabs { css, open_tab }
import ../controls { choose_backup, go_to, submit_pupil }
import ../steps { choose_day, download_backup, open_class, run_day }

with test_tabs

test "a backup moves the class to another laptop, which then prints the same slips" {
  set_time_limit(120s)
  tab = open_class()
  run_day(tab, 2, [("Ana", "1-4"), ("Inti", "0")])
  backup = download_backup(tab)
  expect tab.downloads()[0].name == "paper-drills-2027-03-01.json"

  other = open_tab("/#class", browser: "other laptop")
  submit_pupil(other, "Beto", "9")
  choose_backup(other, backup)
  expect other.is_visible("Restore this class of 3 pupils?")
  other.click("Cancel")
  expect other.is_visible("1 pupil")

  choose_backup(other, backup)
  other.click("Restore")
  go_to(tab, "Class")
  expect other.texts(css("tbody tr")) == tab.texts(css("tbody tr"))
  for each_tab in [tab, other] { choose_day(each_tab, 3) }

  expect other.count(css(".slip")) == 4 and other.texts(css(".sheet")) == tab.texts(css(".sheet"))
}

test "a file that isn't a backup changes nothing" {
  tab = open_tab("/#class")
  submit_pupil(tab, "Beto", "9")
  choose_backup(tab, each("Dear teacher", `{"name": "x"}`, `{"pupils": [{"id": 1}]}`).bytes)
  expect tab.is_visible("That file isn't a backup of a class, so nothing has changed.")
  expect tab.is_visible("1 pupil")
}
