// Who's ticked on the Print screen, while the class changes.
import test_tabs { css, open_tab }
import ./steps {
  add_pupils, choose_day, download_backup, open_saved, open_with, remove_pupil, rename_pupil,
  restore, run_day,
}

with test_tabs

test "a pupil stays unticked through a change of name, and a new one with her old name is ticked" {
  set_time_limit(120s)
  tab = open_with([("Rosa", 11, "Carrying"), ("Beto", 8, "Carrying")])
  for day in [1, 2] { run_day(tab, day, [("Rosa", "0")]) }

  choose_day(tab, 3)
  expect tab.is_visible("Stuck? Ask Rosa.")
  tab.click("Print a slip for Rosa")
  rename_pupil(tab, "Rosa", "Rosa Quispe")
  expect not tab.is_checked("Print a slip for Rosa Quispe")
  expect tab.texts(css(".slip strong")) == ["Beto"] and tab.count(css(".note")) == 0

  add_pupils(tab, [("Rosa", 6, "Counting to 10")])
  expect tab.is_checked("Print a slip for Rosa")
  expect not tab.is_checked("Print a slip for Rosa Quispe")
}

type Change =
  | swap_names
  | restore_own_class
  | restore_her_old_name
  | add_a_namesake
  | give_away_her_id
  | restore_a_like_class

test "a tick stays with its own pupil, however the class is changed and in whichever tab" {
  set_time_limit(240s)
  beto = ("Beto", 8, "Carrying")
  rosa = ("Rosa", 8, "Carrying")
  tab = open_with([beto])
  without_rosa = download_backup(tab)
  add_pupils(tab, [rosa])
  tab.click("Print a slip for Rosa")

  other = if each(false, true) { open_tab("/") } else { tab }
  change = Change.all[each(0..Change.all.size)]
  match change {
    :swap_names => {
      rename_pupil(other, "Rosa", "Luz")
      rename_pupil(other, "Beto", "Rosa")
      rename_pupil(other, "Luz", "Beto")
    }
    :restore_own_class => restore(other, download_backup(other))
    :restore_her_old_name => {
      backup = download_backup(other)
      rename_pupil(other, "Rosa", "Luz")
      restore(other, backup)
    }
    :add_a_namesake => {
      remove_pupil(other, "Rosa")
      add_pupils(other, [rosa])
    }
    :give_away_her_id => {
      restore(other, without_rosa)
      add_pupils(other, [rosa])
    }
    :restore_a_like_class => {
      laptop = open_tab("/", browser: "other laptop")
      add_pupils(laptop, [beto, rosa])
      restore(other, download_backup(laptop))
    }
  }

  expect tab.texts(css(".slip strong")).join(" ") == match change {
    :swap_names => "Rosa"
    :restore_own_class | :restore_her_old_name => "Beto"
    :add_a_namesake | :give_away_her_id | :restore_a_like_class => "Beto Rosa"
  }
}

const old_class: [u8] = embed "samples/before_late_moves.json"

test "in a class from an earlier version, a tick outlasts a new name but not another class" {
  set_time_limit(120s)
  tab = open_saved(old_class)
  choose_day(tab, 4)
  tab.click("Print a slip for Rosa")
  rename_pupil(tab, "Rosa", "Luz")
  add_pupils(tab, [("Inti", 8, "Carrying")])
  expect not tab.is_checked("Print a slip for Luz")

  for name in ["Sisa", "Yana"] {
    restore(tab, old_class.utf8_lossy().replace("Rosa", name).bytes)
    expect tab.is_checked("Print a slip for {name}")
    tab.click("Print a slip for {name}")
  }
}
