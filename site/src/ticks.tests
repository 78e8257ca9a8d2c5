// Who's ticked on the Print screen, while the class changes.
import test_tabs { BrowserTab, css, open_tab, role }
import ./controls { go_to }
import ./steps { add_pupils, choose_day, open_with, restore, run_day }

with test_tabs

fn rename(tab: BrowserTab, name: Str, new_name: Str) {
  go_to(tab, "Class")
  tab.click(name)
  tab.click("Change or move")
  tab.type(role(:field, "Name"), new_name)
  tab.click("Save")
}

test "a pupil stays unticked through a change of name, and a new one with her old name is ticked" {
  set_time_limit(120s)
  tab = open_with([("Rosa", 11, "Carrying"), ("Beto", 8, "Carrying")])
  for day in [1, 2] { run_day(tab, day, [("Rosa", "0")]) }

  choose_day(tab, 3)
  expect tab.is_visible("Stuck? Ask Rosa.")
  tab.click("Print a slip for Rosa")
  rename(tab, "Rosa", "Rosa Quispe")
  go_to(tab, "Print")
  expect not tab.is_checked("Print a slip for Rosa Quispe")
  expect tab.texts(css(".slip strong")) == ["Beto"] and tab.count(css(".note")) == 0

  add_pupils(tab, [("Rosa", 6, "Counting to 10")])
  expect tab.is_checked("Print a slip for Rosa")
  expect not tab.is_checked("Print a slip for Rosa Quispe")
}

fn back_up(tab: BrowserTab) -> List<u8> {
  go_to(tab, "Class")
  tab.click("Download a backup")
  (tab.downloads().last() else panic("nothing was downloaded")).body
}

type Change =
  | swap_names
  | restore_own_class
  | restore_her_old_name
  | add_a_namesake
  | give_away_her_id
  | restore_a_like_class

test "a tick stays with its own pupil, however the class is changed and in whichever tab" {
  set_time_limit(240s)
  beto = ("Beto", 8, "Carrying")
  rosa = ("Rosa", 8, "Carrying")
  tab = open_with([beto])
  without_rosa = back_up(tab)
  add_pupils(tab, [rosa])
  tab.click("Print a slip for Rosa")

  other = if each(false, true) { open_tab("/") } else { tab }
  change = Change.all[each(0..Change.all.size)]
  match change {
    :swap_names => {
      rename(other, "Rosa", "Luz")
      rename(other, "Beto", "Rosa")
      rename(other, "Luz", "Beto")
    }
    :restore_own_class => restore(other, back_up(other))
    :restore_her_old_name => {
      backup = back_up(other)
      rename(other, "Rosa", "Luz")
      restore(other, backup)
    }
    :add_a_namesake => {
      go_to(other, "Class")
      other.click("Rosa")
      other.click("Remove")
      other.click(css("dialog button", text: "Remove"))
      add_pupils(other, [rosa])
    }
    :give_away_her_id => {
      restore(other, without_rosa)
      add_pupils(other, [rosa])
    }
    :restore_a_like_class => {
      laptop = open_tab("/", browser: "other laptop")
      add_pupils(laptop, [beto, rosa])
      restore(other, back_up(laptop))
    }
  }

  go_to(tab, "Print")
  expect tab.texts(css(".slip strong")).join(" ") == match change {
    :swap_names => "Rosa"
    :restore_own_class | :restore_her_old_name => "Beto"
    :add_a_namesake | :give_away_her_id | :restore_a_like_class => "Beto Rosa"
  }
}

const old_class: [u8] = embed "samples/before_late_moves.json"

test "in a class from an earlier version, a tick outlasts a new name but not another class" {
  set_time_limit(120s)
  tab = open_tab("/")
  tab.store(:unsent, "school", old_class.utf8_lossy())
  tab.reload()
  choose_day(tab, 4)
  tab.click("Print a slip for Rosa")
  rename(tab, "Rosa", "Luz")
  add_pupils(tab, [("Inti", 8, "Carrying")])
  expect not tab.is_checked("Print a slip for Luz")

  for name in ["Sisa", "Yana"] {
    restore(tab, old_class.utf8_lossy().replace("Rosa", name).bytes)
    expect tab.is_checked("Print a slip for {name}")
    tab.click("Print a slip for {name}")
  }
}
