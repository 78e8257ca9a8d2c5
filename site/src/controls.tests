// Works and reads the screen that's showing, for a test that's about that screen. For a whole job,
// see steps.tests.
import test_tabs { BoundingBox, BrowserTab, css, in_row, role }

pub fn go_to(tab: BrowserTab, screen: Str) { tab.click(css("nav a", text: screen)) }

pub fn go_to_pupil(tab: BrowserTab, name: Str) {
  go_to(tab, "Class")
  tab.click(name)
}

// Fills in the Class screen's form, which may refuse the pupil.
pub fn submit_pupil(tab: BrowserTab, name: Str, age: Str, skill: Str? = none) {
  tab.type(role(:field, "Name"), name)
  tab.type("Age this year", age)
  if skill is some(title) { tab.type(role(:field, "Working on"), title) }
  tab.click("Add pupil")
}

// Picks a file to restore on the Class screen, which then asks or refuses.
pub fn choose_backup(tab: BrowserTab, contents: [u8]) {
  tab.add_file("backup.json", "application/json", contents)
  tab.click("Restore a backup")
  tab.type(css("input[type=file]"), "backup.json")
}

// Changes one field of the pupil whose page this is.
pub fn change_pupil(tab: BrowserTab, field: Str, value: Str) {
  tab.click("Change or move")
  tab.type(role(:field, field), value)
  tab.click("Save")
}

// Removes the pupil whose page this is, which leads to the Class screen.
pub fn remove_this_pupil(tab: BrowserTab) {
  tab.click("Remove")
  tab.click(css("dialog button", text: "Remove"))
}

pub fn print(tab: BrowserTab) { tab.click(css("main > header button")) }

pub fn plan_again(tab: BrowserTab) {
  tab.click("Plan this day again")
  tab.click("Forget them")
}

// The Print screen's list of who gets which slip.
pub fn plan_rows(tab: BrowserTab) -> List<Text> { tab.texts(css("tbody tr")) }

// Each skill under "Lessons to give", followed by its pupils.
pub fn lessons_to_give(tab: BrowserTab) -> List<Text> { tab.texts(css(".lessons :is(h3, .name)")) }

pub fn enter(tab: BrowserTab, name: Str, missed: Str) {
  tab.type(in_row(name, "Missed"), missed)
  tab.press("enter")
}

// How each slip went, on the Mark screen or a pupil's page.
pub fn results(tab: BrowserTab) -> List<Text> { tab.texts(css(".result")) }

pub fn holds(outer: BoundingBox, inner: BoundingBox) -> Bool {
  inner.x >= outer.x - 0.5
    and inner.x + inner.width <= outer.x + outer.width + 0.5
    and inner.y >= outer.y - 0.5
    and inner.y + inner.height <= outer.y + outer.height + 0.5
}

pub fn overlap(a: BoundingBox, b: BoundingBox) -> Bool {
  min(a.x + a.width, b.x + b.width) - max(a.x, b.x) > 0.5
    and min(a.y + a.height, b.y + b.height) - max(a.y, b.y) > 0.5
}
