// These measure the sheets in a real browser, at their printed size.
import test_tabs { BoundingBox, BrowserTab, css, open_tab }
import ../rules/school { School }
import ../rules/skills { Skill }
import ../steps { load }

with test_tabs

const pixels_per_mm = 96.0 / 25.4

// Each skill has a pupil with the longest name that's allowed.
fn open_every_skill() -> BrowserTab {
  var school = School()
  for skill in Skill.all { school.enroll("{"M".repeat(28)}{Int(skill)}", 2019, skill) }

  tab = open_tab("/")
  load(tab, school)
  tab
}

fn holds(outer: BoundingBox, inner: BoundingBox) -> Bool {
  inner.x >= outer.x - 0.5
    and inner.x + inner.width <= outer.x + outer.width + 0.5
    and inner.y >= outer.y - 0.5
    and inner.y + inner.height <= outer.y + outer.height + 0.5
}

// Every element that matches `inner` has to lie within one that matches `outer`.
fn expect_inside(tab: BrowserTab, inner: Str, outer: Str) {
  frames = tab.bounding_boxes(css(outer))
  for box in tab.bounding_boxes(css(inner)) { expect frames.any(frame => holds(frame, box)) }
}

fn expect_nothing_spills(tab: BrowserTab) {
  expect_inside(tab, ".slip li *:not(.sr-only)", ".slip li")
  expect not tab.overflows_horizontally(css(".slip li, .key li, .slip header, .key header"))
  for kind in [".slip", ".key"] {
    frames = tab.bounding_boxes(css(kind))
    for i, last in tab.bounding_boxes(css("{kind} > :last-child")) {
      expect last.y + last.height <= frames[i].y + frames[i].height + 0.5
    }
  }
}

test "every skill's questions and answers fit the room that was packed for them" {
  set_time_limit(120s)
  tab = open_every_skill()
  tab.set_printing(true)
  expect tab.count(css(".slip")) == 24
  expect_nothing_spills(tab)
}

test "so do the notes about helpers" {
  set_time_limit(120s)
  tab = open_tab("/")
  tab.click("Try an example class")
  tab.set_printing(true)
  expect tab.count(css(".note")) > 0
  expect_nothing_spills(tab)
}

test "a printed sheet leaves a margin of 10 mm on either paper" {
  set_time_limit(120s)
  (paper, height) = each(("A4", 297.0), ("Letter", 279.0))
  tab = open_every_skill()
  tab.type("Paper", paper)
  tab.set_printing(true)
  for sheet in tab.bounding_boxes(css(".printed-area")) {
    expect sheet.height <= (height - 10.0) * pixels_per_mm + 1.0
    expect (sheet.width - 190.0 * pixels_per_mm).abs() < 1.0
  }
}
