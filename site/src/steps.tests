// The teacher's jobs, for the page tests. Each begins on any screen, and ends on the Print screen.
// A test's clock starts on Monday, 1 March 2027, and a `day` is one of that month.
import json
import test_tabs { BrowserTab, open_tab }
import ./controls {
  change_pupil, choose_backup, enter, go_to, go_to_pupil, plan_rows, print, remove_this_pupil,
  submit_pupil,
}
import ./rules/school { School }

// A name, an age and the title of a starting skill.
type NewPupil = (Str, Int, Str)

pub fn open_with(pupils: [NewPupil]) -> BrowserTab {
  tab = open_tab("/#class")
  add_pupils(tab, pupils)
  tab
}

pub fn open_class() -> BrowserTab {
  open_with([("Rosa", 11, "Remainders"), ("Ana", 8, "Carrying"), ("Inti", 6, "Counting to 10")])
}

// Opens the page with this text saved as its class. Only `at` makes it end on another screen.
pub fn open_saved(saved: [u8], at: Str = "/") -> BrowserTab {
  tab = open_tab(at)
  tab.store(:unsent, "school", saved.utf8_lossy())
  tab.reload()
  tab
}

pub fn open_school(school: School, at: Str = "/") -> BrowserTab {
  open_saved(json.encode(school), at: at)
}

pub fn download_backup(tab: BrowserTab) -> List<u8> {
  go_to(tab, "Class")
  tab.click("Download a backup")
  go_to(tab, "Print")
  (tab.downloads().last() else panic("nothing was downloaded")).body
}

pub fn restore(tab: BrowserTab, backup: [u8]) {
  go_to(tab, "Class")
  choose_backup(tab, backup)
  tab.click("Restore")
  go_to(tab, "Print")
}

// Returns a tab on another laptop, which has this one's class from a backup.
pub fn copy_to_another_laptop(tab: BrowserTab) -> BrowserTab {
  other = open_tab("/", browser: "other laptop")
  restore(other, download_backup(tab))
  other
}

pub fn add_pupils(tab: BrowserTab, pupils: [NewPupil]) {
  go_to(tab, "Class")
  for (name, age, skill) in pupils { submit_pupil(tab, name, "{age}", skill) }

  go_to(tab, "Print")
}

pub fn move_pupil(tab: BrowserTab, name: Str, skill: Str) {
  go_to_pupil(tab, name)
  change_pupil(tab, "Working on", skill)
  go_to(tab, "Print")
}

pub fn rename_pupil(tab: BrowserTab, name: Str, new_name: Str) {
  go_to_pupil(tab, name)
  change_pupil(tab, "Name", new_name)
  go_to(tab, "Print")
}

pub fn remove_pupil(tab: BrowserTab, name: Str) {
  go_to_pupil(tab, name)
  remove_this_pupil(tab)
  go_to(tab, "Print")
}

pub fn choose_day(tab: BrowserTab, day: Int) {
  go_to(tab, "Print")
  tab.type("Day", "2027-03-{day.zero_pad(2)}")
  tab.press("tab")
}

pub fn plan_for(tab: BrowserTab, day: Int) -> List<Text> {
  choose_day(tab, day)
  plan_rows(tab)
}

pub fn print_day(tab: BrowserTab, day: Int) {
  choose_day(tab, day)
  print(tab)
}

// `marks` has each pupil's name, with what's typed for them.
pub fn mark_day(tab: BrowserTab, day: Int, marks: [(Str, Str)]) {
  go_to(tab, "Mark")
  tab.type("Day", "2027-03-{day.zero_pad(2)}")
  for (name, missed) in marks { enter(tab, name, missed) }

  go_to(tab, "Print")
}

pub fn mark_days(tab: BrowserTab, days: [Int], marks: [(Str, Str)]) {
  for day in days { mark_day(tab, day, marks) }
}

// Prints a day, marks it, and chooses the next.
pub fn run_day(tab: BrowserTab, day: Int, marks: [(Str, Str)]) {
  print_day(tab, day)
  mark_day(tab, day, marks)
  choose_day(tab, day + 1)
}
