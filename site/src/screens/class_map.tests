import test_tabs { css, open_tab }
import ../controls { holds, overlap }
import ../rules/fixtures { good, hard }
import ../rules/names { Name }
import ../rules/school { School }
import ../rules/skills { Skill }
import ../steps { open_school }

with test_tabs

test "each pupil stands on their next skill, and a skill lists only those who have shown it" {
  var school = School()
  ana = school.enroll("Ana", 2019, :carrying)
  beto = school.enroll("Beto", 2018, :carrying)
  school.enroll("Rosa", 2016, :remainders)
  school.change(ana, pupil => pupil.history.push(hard(:carrying)))
  school.change(beto, pupil => pupil.history += [good(:carrying), good(:carrying)])
  tab = open_school(school, at: "/#map")
  expect tab.texts(css(".is-occupied"))
    == ["10 Carrying Ana", "11 Borrowing Beto", "18 Remainders Rosa"]
  expect tab.texts(css(".in-difficulty")) == ["Ana"]

  tab.click("Carrying")
  expect tab.texts(css("dialog dd")) == ["Adding to 100", "Ana", "Beto"]
  tab.click("Close")
  expect tab.count(css("dialog dd")) == 0
}

test "a crowded skill counts the names that don't fit, and its dialog has them all" {
  var school = School()
  for name in ["A", "B", "C", "D", "E", "F"] { school.enroll(name, 2021, :counting) }

  tab = open_school(school, at: "/#map")
  expect tab.texts(css(".climber")) == ["A", "B", "C", "+3"]
  tab.click("Counting to 10")
  expect tab.texts(css("dialog dd")) == ["A, B, C, D, E, and F", "Nobody"]
}

const crowds: List<List<Name>> = [
  ["Juan Carlos", "Juan Manuel", "Ana"],
  ["Juan Carlos Huamán Condori", "Juan Carlos Huamán Quispe", "Margarita", "Margarito"],
  ["{"M".repeat(29)}A", "{"M".repeat(29)}B", "{"M".repeat(29)}C", "{"M".repeat(29)}D"],
]

test "names that begin alike are shown whole, clear of each other and of the skills" {
  set_time_limit(120s)
  var school = School()
  skills = each(
    [Skill.subtract_to_100, :carrying, :easy_tables],
    [:borrowing, :add_fractions, :long_division],
  )
  for i, crowd in crowds {
    for name in crowd { school.enroll(name, 2019, skills[i]) }
  }

  tab = open_school(school, at: "/#map")
  for width in [1280, 390] {
    tab.resize(width, 800)
    expect tab.texts(css(".climber")).sorted() == crowds.flat_map(it => it).sorted()
    expect not tab.overflows_horizontally(css(".climber"))
    map = tab.bounding_box(css(".map"))
    boxes = tab.bounding_boxes(css(".climber, .stop button"))
    for i, box in boxes {
      expect holds(map, box) and boxes[..i].first_where(other => overlap(box, other)) == none
    }
  }
}

test "a trail runs to each skill from each of its prerequisites" {
  tab = open_tab("/#map")
  expect tab.count(css(".trail")) == 28

  // Borrowing is centered at 674, 530, with Subtracting to 100 to its left and Carrying above it.
  expect tab.count(css(`.trail[d="M587 530L613 530"], .trail[d="M674 447V507"]`)) == 2
}
