import test_tabs { css, open_tab, role }

with test_tabs

test "a code brings back its questions and key, with no class at all" {
  tab = open_tab("/#code")
  tab.type("Code", "m66 gg3")
  expect tab.texts(css(".slip code")) == ["M66-GG3"] and tab.has_text(css(".slip"), "Borrowing")
  expect tab.texts(css(".slip .stacked"))
    == ["96 − 27", "45 − 26", "42 − 17", "53 − 18", "88 − 29", "55 − 19", "43 − 16", "51 − 14"]
  expect tab.texts(css(".key li"))
    == ["1 69", "2 19", "3 25", "4 35", "5 59", "6 36", "7 27", "8 37"]
  expect tab.is_visible("This slip isn't in this class's records.")
}

test "a counting slip draws as many dots as its key says" {
  tab = open_tab("/#code/A66-GGE")
  expect tab.texts(css(".key b")) == ["10", "2", "7", "5", "9", "8"]
  expect List.filled_by(6, i => tab.count(css(".slip li:nth-child({i + 1}) circle")))
    == [10, 2, 7, 5, 9, 8]
}

test "a mistyped code shows no slip, and half a code isn't yet a mistake" {
  tab = open_tab("/#code")
  tab.type("Code", "M66-G")
  expect tab.count(role(:alert)) == 0
  tab.type("Code", "M66-GG4")
  expect tab.has_text(role(:alert), "That isn't a slip's code.") and tab.count(css(".slip")) == 0
}
