// Steps that the page tests share. A test's clock starts on Monday, 1 March 2027.
import test_tabs { BrowserTab, role }

pub fn add_pupil(tab: BrowserTab, name: Str, age: Str, skill: Str? = none) {
  tab.type(role(:field, "Name"), name)
  tab.type("Age this year", age)
  if skill is some(title) { tab.type(role(:field, "Working on"), title) }
  tab.click("Add pupil")
}
