import test_tabs { css, open_tab }

test "each villager has a ring as wide as their reach" with test_tabs {
  tab = open_tab("/")
  expect tab.texts(css(".name")) == ["Fern", "Hazel", "Otis", "Pip", "Sid"]
  expect tab.attribute(css(".ring.of-sloth"), "r") == "36"
}
