import test_tabs { css, open_tab, role }
import ../rules/codes { seed_count }
import ../rules/drills { questions_for }
import ../rules/skills { Skill }

with test_tabs

test "a code brings back its questions and key, with no class at all" {
  tab = open_tab("/#code")
  tab.type("Code", "m66 gg3")
  expect tab.texts(css(".slip code")) == ["M66-GG3"] and tab.has_text(css(".slip"), "Borrowing")
  expect tab.texts(css(".slip .stacked"))
    == ["96 − 27", "45 − 26", "42 − 17", "53 − 18", "88 − 29", "55 − 19", "43 − 16", "51 − 14"]
  expect tab.texts(css(".key li"))
    == ["1 69", "2 19", "3 25", "4 35", "5 59", "6 36", "7 27", "8 37"]
  expect tab.is_visible("This slip isn't in this class's records.")
}

// The fingerprints in test/every_code.stet are worked out by native code, and the page is
// JavaScript.
test "the browser gives each skill's first and last codes the same key as native code does" {
  set_time_limit(120s)
  tab = open_tab("/#code")
  for skill in Skill.all {
    ends =
      [0, seed_count - 1].flat_map(seed => [Code { skill, seed }, Code.for_new_slip(skill, seed)])
    for code in Set.of(ends) {
      tab.type("Code", code.printed())
      expect tab.texts(css(".key b")) == questions_for(code).map(it => it.answer().written())
    }
  }
}

test "a counting slip draws as many dots as its key says" {
  tab = open_tab("/#code/A66-GGE")
  expect tab.texts(css(".key b")) == ["10", "2", "7", "5", "9", "8"]
  expect List.filled_by(6, i => tab.count(css(".slip li:nth-child({i + 1}) circle")))
    == [10, 2, 7, 5, 9, 8]
}

test "a mistyped code shows no slip, and half a code isn't yet a mistake" {
  tab = open_tab("/#code")
  tab.type("Code", "M66-G")
  expect tab.count(role(:alert)) == 0
  tab.type("Code", "M66-GG4")
  expect tab.has_text(role(:alert), "That isn't a slip's code.") and tab.count(css(".slip")) == 0
}

// Returns a slip's first question, without its spaces, and the key's answer to it.
fn first_question(code: Str) -> (Text, Text) {
  tab = open_tab("/#code/{code}")
  (tab.texts(css(".slip .in-line"))[0].replace(" ", ""), tab.texts(css(".key b"))[0])
}

test "each kind of question is drawn as its key reads it" {
  expect first_question("B66-GGG") == ("3+7=", "10")
  expect first_question("D66-GGM") == ("4+=5", "1")
  expect first_question("U66-GGH") == ("20÷9=r", "2 r 2")
  expect first_question("V66-GGK") == ("1/3of27=", "9")
  expect first_question("266-GGW") == ("3/8+2/8=", "5/8")
}
