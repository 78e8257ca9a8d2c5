import test_tabs { BrowserTab, css, in_row, open_tab, role }
import ../controls { change_pupil, go_to, go_to_pupil, remove_this_pupil, submit_pupil }
import ../rules/school { School }
import ../steps { open_class, open_school, rename_pupil, run_day }

with test_tabs

fn slips(tab: BrowserTab) -> List<Text> { tab.texts(css("tbody td:not(:has(.code))")) }

test "a pupil's page has their slips, and colors the map by what they've shown" {
  set_time_limit(120s)
  tab = open_class()
  for (day, missed) in [(2, "3"), (3, "a"), (4, "0")] { run_day(tab, day, [("Ana", missed)]) }

  go_to_pupil(tab, "Ana")
  expect tab.texts(css("hgroup p")) == ["Age 8. Next slip: Borrowing. New skill"]
  expect tab.texts(css("tbody .result")) == ["8 of 8 right Mastered", "Absent", "7 of 8 right"]
  expect slips(tab)[8..11] == ["Mar 2, 2027", "Carrying", "3"]
  expect tab.texts(css(".stop[data-level=mastered]")) == ["10 Carrying"]
  expect tab.count(css(".stop[data-level=assumed]")) == 9
  expect tab.texts(css(".is-occupied")) == ["11 Borrowing Ana"]

  tab.click("Mar 3, 2027")
  expect tab.texts(in_row("Ana", css(".result"))) == ["Absent"]
}

test "renaming a pupil keeps their progress, and moving one changes their next slip" {
  tab = open_class()
  run_day(tab, 2, [("Ana", "0")])
  go_to_pupil(tab, "Ana")
  change_pupil(tab, "Name", "Rosa")
  expect tab.has_text(role(:alert), "already a pupil called Rosa")
  tab.type(role(:field, "Name"), "Ana Q.")
  tab.type("Age this year", "9")
  tab.click("Save")
  expect tab.texts(css("hgroup > *"))
    == ["Ana Q.", "Age 9. Next slip: Carrying. One good slip to go"]

  tab.click("Change or move")
  tab.type("Working on", "Long division")
  tab.click("Cancel")
  tab.click("Change or move")
  expect tab.value("Working on") == "carrying"
  tab.type("Working on", "Borrowing")
  tab.click("Save")
  expect tab.texts(css("hgroup p")) == ["Age 9. Next slip: Borrowing. New skill"]
}

test "a pupil is removed only after a yes, and another tab that shows them says so" {
  tab = open_class()
  go_to_pupil(tab, "Ana")
  other = open_tab(tab.address())
  tab.click("Remove")
  tab.click("Cancel")
  expect tab.is_visible("No slips have been printed for this pupil yet.")
  remove_this_pupil(tab)
  expect tab.texts(css("tbody a")) == ["Inti", "Rosa"]
  expect other.is_visible("This pupil isn't in the class.")
}

test "a yes to removing a made-up pupil doesn't remove a real one from another tab" {
  set_time_limit(120s)
  tab = open_tab("/")
  tab.click("Try an example class")
  go_to_pupil(tab, "Inti")
  tab.click("Remove")

  other = open_tab("/#class")
  other.click("Start my own class")
  other.click("Clear it")
  submit_pupil(other, "Beto", "8")
  tab.click(css("dialog button", text: "Remove"))
  expect other.texts(css("tbody a")) == ["Beto"]
}

test "no dialog that was opened on one pupil changes another who has since been given their id" {
  set_time_limit(120s)
  (open, accept) = each(("Remove", "Remove"), ("Change or move", "Save"))
  tab = open_class()
  go_to_pupil(tab, each("Rosa", "Inti"))
  tab.click(open)

  var school = School()
  for name in ["Beto", "Cusi", "Rosa"] { school.enroll(name, 2018, :borrowing) }

  other = open_school(school, at: "/#class")
  rows = other.texts(css("tbody tr"))
  tab.click(css("dialog button", text: accept))
  expect rows.size == 3 and other.texts(css("tbody tr")) == rows
}

test "a yes to removing a pupil doesn't remove her once another tab has given her a new name" {
  set_time_limit(120s)
  tab = open_class()
  go_to_pupil(tab, "Ana")
  tab.click("Remove")
  rename_pupil(open_tab("/"), "Ana", "Luz")
  tab.click(css("dialog button", text: "Remove"))
  expect tab.texts(css("tbody a")) == ["Inti", "Luz", "Rosa"]
}

test "the dialog that changes a pupil starts over when another tab changes her name or her age" {
  set_time_limit(120s)
  (field, value) = each(("Name", "Luz"), ("Age this year", "9"))
  tab = open_class()
  go_to_pupil(tab, "Ana")
  tab.click("Change or move")
  change_pupil(open_tab(tab.address()), field, value)
  expect tab.value(role(:field, field)) == value
}

test "a class that's entered after the last made-up pupil is removed isn't called an example" {
  var school = School()
  school.enroll("Inti", 2021, :counting)
  school.is_example = true
  tab = open_school(school, at: "/#pupil/1")
  expect tab.count(css(".example-notice")) == 1
  remove_this_pupil(tab)
  go_to(tab, "Print")
  tab.click("Add my pupils")
  submit_pupil(tab, "Beto", "8")
  expect tab.count(css(".example-notice")) == 0
}
