import test_tabs { css, open_tab }
import ./helpers { news, orders, places, take_turn }
import ./words

with test_tabs

test "a market's address gives a friend the same village" {
  mine = open_tab("/")
  mine.click("Market")
  theirs = open_tab(mine.address(), browser: "friend")
  expect mine.texts(css("h2"))[0].starts_with("Market no. ")
  expect theirs.texts(css("h2")) == mine.texts(css("h2")) and orders(theirs) == orders(mine)
  expect places(theirs, "g:has(> .nameplate)") == places(mine, "g:has(> .nameplate)")
}

test "the last market can be won, takes no puzzle's acorns, and leads round to the first" {
  tab = open_tab("/?market=999")
  made = market.generate(999)
  for move in made.solution {
    name = made.level.contents(move.basket).first().map(words.order_name) else "Sandbag"
    take_turn(tab, name, move.tension, move.push)
  }

  expect news(tab) == "Everybody can reach their shopping!"
  expect tab.count(css("nav .earned")) == 0
  tab.click("Another market")
  expect tab.texts(css("h2")) == ["Market no. 1"]
}
