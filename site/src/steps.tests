// Steps that the page tests share. A test's clock starts on Monday, 1 March 2027.
import json
import test_tabs { BoundingBox, BrowserTab, css, in_row, open_tab, role }
import ./rules/school { School }

pub fn add_pupil(tab: BrowserTab, name: Str, age: Str, skill: Str? = none) {
  tab.type(role(:field, "Name"), name)
  tab.type("Age this year", age)
  if skill is some(title) { tab.type(role(:field, "Working on"), title) }
  tab.click("Add pupil")
}

// Opens a class of three: Inti, 6, at counting; Ana, 8, at carrying; and Rosa, 11, at remainders.
pub fn open_class() -> BrowserTab {
  tab = open_tab("/#class")
  add_pupil(tab, "Rosa", "11", "Remainders")
  add_pupil(tab, "Ana", "8", "Carrying")
  add_pupil(tab, "Inti", "6")
  go_to(tab, "Print")
  tab
}

pub fn go_to(tab: BrowserTab, screen: Str) { tab.click(css("nav a", text: screen)) }

pub fn print(tab: BrowserTab) { tab.click(css("main > header button")) }

pub fn load(tab: BrowserTab, school: School) {
  tab.store(:unsent, "school", json.encode(school))
  tab.reload()
}

// This ends on the Print screen.
pub fn restore(tab: BrowserTab, backup: [u8]) {
  go_to(tab, "Class")
  tab.add_file("backup.json", "application/json", backup)
  tab.type(css("input[type=file]"), "backup.json")
  tab.click("Restore")
  go_to(tab, "Print")
}

pub fn enter(tab: BrowserTab, name: Str, missed: Str) {
  tab.type(in_row(name, "Missed"), missed)
  tab.press("enter")
}

// Prints a day of March, enters what each of these pupils missed, and returns to the Print screen.
pub fn run_day(tab: BrowserTab, day: Int, marks: [(Str, Str)]) {
  print_day(tab, day)
  mark_day(tab, day, marks)
  choose_day(tab, day + 1)
}

pub fn print_day(tab: BrowserTab, day: Int) {
  choose_day(tab, day)
  print(tab)
}

// This ends on the Print screen.
pub fn mark_day(tab: BrowserTab, day: Int, marks: [(Str, Str)]) {
  go_to(tab, "Mark")
  tab.type("Day", "2027-03-{day.zero_pad(2)}")
  for (name, missed) in marks { enter(tab, name, missed) }

  go_to(tab, "Print")
}

pub fn plan_again(tab: BrowserTab) {
  tab.click("Plan this day again")
  tab.click("Forget them")
}

pub fn choose_day(tab: BrowserTab, day: Int) {
  tab.type("Day", "2027-03-{day.zero_pad(2)}")
  tab.press("tab")
}

pub fn move_pupil(tab: BrowserTab, name: Str, skill: Str) {
  go_to(tab, "Class")
  tab.click(name)
  tab.click("Change or move")
  tab.type("Working on", skill)
  tab.click("Save")
}

pub fn holds(outer: BoundingBox, inner: BoundingBox) -> Bool {
  inner.x >= outer.x - 0.5
    and inner.x + inner.width <= outer.x + outer.width + 0.5
    and inner.y >= outer.y - 0.5
    and inner.y + inner.height <= outer.y + outer.height + 0.5
}

pub fn overlap(a: BoundingBox, b: BoundingBox) -> Bool {
  min(a.x + a.width, b.x + b.width) - max(a.x, b.x) > 0.5
    and min(a.y + a.height, b.y + b.height) - max(a.y, b.y) > 0.5
}
