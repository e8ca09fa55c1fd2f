import test_tabs { css, open_tab, wait }

with test_tabs

test "a villager's ring is as wide as their reach" {
  tab = open_tab("/")
  expect tab.texts(css(".name")) == ["Sid"]
  expect ["cx", "cy", "r"].map(name => tab.attribute(css(".ring"), name) else "")
    == ["590", "256", "36"]
}

// At notch 5, 5 kg pushed with 40 stops where 291 - 0.425 x + 0.289 x (1 - x / 4000) = 0, which is
// at 1274.5. The cable is 159 + 365 deep there.
test "a pushed basket rolls, and clamps on in its own dip" {
  tab = open_tab("/")
  tab.click("Push")
  wait(500ms)
  expect tab.count(css(".rolling")) == 1
  wait(5s)
  expect tab.count(css(".rolling")) == 0
  expect tab.attribute(css(".rider"), "transform") == "translate(405,229.8)"
  expect (tab.attribute(css("polyline.cable"), "points") else "").contains(" 405,229.8 ")
}
