import test_tabs { css, open_tab, role }
import ../controls { submit_pupil }
import ../rules/skills { Skill }
import ../steps { download_backup, open_saved }

with test_tabs

test "pupils are listed youngest first, at the skill for their age or the one that was chosen" {
  tab = open_tab("/#class")
  submit_pupil(tab, "Rosa", "11")
  submit_pupil(tab, " Ana ", "8", "Borrowing")
  submit_pupil(tab, "Inti", "6")
  expect tab.value(role(:field, "Name")) == "" and tab.is_focused(role(:field, "Name"))

  tab.reload()
  expect tab.is_visible("3 pupils")
  expect tab.texts(css("tbody tr")) == [
    "Inti 6 Counting to 10 New skill 0",
    "Ana 8 Borrowing New skill 0",
    "Rosa 11 Fractions of amounts New skill 0",
  ]
}

test "a pupil needs a name of their own and a likely age" {
  tab = open_tab("/#class")
  submit_pupil(tab, "Ana", "8")
  bad_age = "The age has to be a whole number from 4 to 99."
  for (name, age, problem) in [
    ("  ", "8", "Type the pupil's name."),
    ("ANA", "8", "There's already a pupil called ANA. Add an initial to tell their slips apart."),
    (
      "Maria de los Angeles Quispe Mamani",
      "8",
      "A name has to fit on a slip, so keep it to 30 letters.",
    ),
    ("Beto", "", bad_age),
    ("Beto", "3", bad_age),
    ("Beto", "2019", bad_age),
  ] {
    submit_pupil(tab, name, age)
    expect tab.texts(role(:alert)) == [problem]
  }

  expect tab.is_visible("1 pupil")
}

test "two tabs add to the same class" {
  (first, second) = (open_tab("/#class"), open_tab("/#class"))
  submit_pupil(first, "Ana", "8")
  submit_pupil(second, "Beto", "9")
  expect first.is_visible("2 pupils") and second.is_visible("2 pupils")
}

test "the page says so when it can't save, or can't read what was saved" {
  tab = open_saved(`{"pupils": 7}`, at: "/#class")
  expect tab.has_text(role(:alert), "can't be read")
  tab.set_storage_full(true)
  submit_pupil(tab, "Ana", "8")
  expect tab.has_text(role(:alert), "couldn't save")

  // The warning says to download a backup, so that has to have the change in it.
  expect download_backup(tab).contains("Ana")
}

test "a name can't pass for a new one by a space too many, or by a letter that isn't printed" {
  tab = open_tab("/#class")
  submit_pupil(tab, "Ana Quispe", "8")
  submit_pupil(tab, each("Ana  Quispe", "Ana\u{a0}Quispe", "Ana Quispe\u{200b}", "\u{200b}"), "11")
  expect tab.texts(css("hgroup p")) == ["1 pupil"] and tab.count(role(:alert)) == 1
}

test "the skill follows the age that's typed, until one is chosen" {
  tab = open_tab("/#class")
  skill = role(:field, "Working on")
  for (age, usual) in [
    (4, Skill.counting),
    (7, :add_to_20),
    (6, :counting),
    (8, :carrying),
    (9, :hard_tables),
    (11, :fractions_of),
    (10, :short_multiplying),
    (99, :fractions_of),
  ] {
    tab.type("Age this year", "{age}")
    expect tab.value(skill) == usual.name
  }

  tab.type(skill, "Borrowing")
  tab.type("Age this year", "7")
  expect tab.value(skill) == "borrowing"
}
