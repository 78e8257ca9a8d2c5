// Clicks that are made with a real mouse, just as leaving a field changes what the Mark screen
// shows.
import test_tabs { BrowserTab, css, in_row, role, wait }
import ../controls { go_to, results }
import ../steps { open_with, plan_for, print_day, run_day }

with test_tabs

// Beto has one good slip, and the 2nd is there to mark.
fn open_the_2nd(width: Int, is_spanish: Bool) -> BrowserTab {
  tab = open_with([("Ana", 8, "Carrying"), ("Beto", 8, "Carrying")])
  tab.resize(width, 900)
  run_day(tab, 1, [("Beto", "0")])
  print_day(tab, 2)
  tab.visit("/#mark/2027-03-02")
  if is_spanish { tab.click("Español") }
  tab
}

// The mouse stays where it was pressed, whatever moves under it.
fn press_and_release(tab: BrowserTab, target: Str) {
  box = tab.bounding_box(target)
  tab.point_at(target, box.width / 2.0, box.height / 2.0)
  tab.pointer_down()
  wait(150ms)
  tab.pointer_up()
  wait(150ms)
}

fn field(name: Str) -> Text { in_row(name, css("input")) }
fn tile(name: Str, number: Int) -> Text { in_row(name, css(".tile:nth-child({number})")) }
fn none_missed(name: Str) -> Text { in_row(name, css("input + button")) }

test "a click counts though it takes away the refusal above it" {
  set_time_limit(240s)
  is_spanish = each(false, true)
  tab = open_the_2nd(each(1366, 1024), is_spanish)
  tab.type(field("Ana"), "3 9")
  tab.press("enter")
  expect tab.count(role(:alert)) == 1
  tab.press("backspace")
  tab.press("8")
  box = tab.bounding_box(tile("Beto", 6))
  for number in [4, 6] { press_and_release(tab, tile("Beto", number)) }

  expect tab.bounding_box(tile("Beto", 6)) == box
  six = if is_spanish { "6 de 8 bien" } else { "6 of 8 right" }
  expect results(tab) == [six, six] and tab.value(field("Beto")) == "4 6"
  if is_spanish { tab.click("English") }
  expect plan_for(tab, 3)[1] == "Beto Carrying Finding it hard"
}

test "a click counts though it brings up a refusal above it" {
  set_time_limit(240s)
  is_spanish = each(false, true)
  tab = open_the_2nd(each(1366, 1024), is_spanish)
  tab.type(field("Ana"), "3 9")
  press_and_release(tab, none_missed("Beto"))
  expect results(tab).join(", ")
    == if is_spanish {
      "Sin corregir, 8 de 8 bien Domina"
    } else {
      "Not marked, 8 of 8 right Mastered"
    }

  expect tab.count(in_row("Ana", role(:alert))) == 1
}

test "a click on a slip's own Absent replaces its typing, with no refusal and no warning" {
  set_time_limit(120s)
  tab = open_with([("Ana", 8, "Carrying")])
  print_day(tab, 1)
  go_to(tab, "Mark")
  tab.type(field("Ana"), "3 9")
  press_and_release(tab, role(:button, "Absent"))
  expect results(tab) == ["Absent"] and tab.value(field("Ana")) == "a"
  expect tab.count(role(:alert)) == 0
  go_to(tab, "Print")
  expect tab.count(role(:alert)) == 0
}

type Leaving = short_refusal | long_refusal | end_of_refusal | mastery | full_storage

test "no control moves while the mouse is down, whatever leaving a field brings about" {
  set_time_limit(240s)
  tab = open_the_2nd(each(1366, 390), is_spanish: true)
  tab.type("Día", "2027-03-01")
  tab.click(none_missed("Ana"))
  tab.type("Día", "2027-03-02")
  leaving = Leaving.all[each(0..Leaving.all.size)]
  if leaving == :full_storage { tab.set_storage_full(true) }
  if leaving == :end_of_refusal {
    tab.type(field("Ana"), "three")
    tab.press("enter")
  }

  tab.type(field("Ana"), match leaving {
    :short_refusal => "9"
    :long_refusal => "tres".repeat(12)
    :end_of_refusal | :mastery | :full_storage => "0"
  })

  controls = css("a, button, input, select")
  tab.hover(tile("Beto", 4))
  before = tab.bounding_boxes(controls)
  tab.pointer_down()
  wait(150ms)
  expect tab.bounding_boxes(controls) == before
  tab.pointer_up()
  wait(150ms)
  expect tab.value(field("Beto")) == "4"
  if leaving is :short_refusal | :long_refusal {
    expect tab.count(in_row("Ana", role(:alert))) == 1 and results(tab)[0] == "Sin corregir"
  } else {
    expect tab.count(in_row("Ana", role(:alert))) == 0 and results(tab)[0] == "8 de 8 bien Domina"
  }
}
