# Treetop Zip Deliveries

This is a puzzle game in a web page, made of HTML and SVG and written in Stet. A treetop village
gets its groceries by cable. You push baskets along it so that they stop above the right platforms,
and every basket that's left hanging changes the slope for the next. There are fourteen puzzles, and
999 made-up markets that you can share by address.

## Start it, and win a puzzle

Run this in the project's folder:

    stet run --watch

1. Open http://127.0.0.1:8080. That's puzzle 1, where Sid is waiting for apples.
2. Slide "Tighten the line" to notch 16.
3. Slide "Give it a push" to strength 66. The spyglass outlines where the basket will stop.
4. Press Push. The basket stops with its tag in Sid's ring, and the news under the picture says
   "Everybody can reach their shopping!" You've earned two of the puzzle's three acorns.

Each puzzle has a hint and a whole solution, and "How to play" lists the keys.

## What is proved, and what is only tested

The heart of the game is proved. Baskets never pass each other, and each clamps on where it first
stops. A delivery counts just when its basket ends within reach. Packing never loses an item or
overfills a basket, and no acorn is earned without a win. **Below, a rule in bold is proved.** The
others are only tested, unless they say that the game checks them as it runs.

The proofs stop short in three ways:

- They're about the rules, in whole centimeters. That the page passes on what you do, keeps a basket
  rolling, and draws, words and saves the result rightly is only tested.
- Taking back, reopening and starting over build the round anew. Baskets can't overlap then either,
  but it's only tested that each earlier basket is back at its spot, with its load, and that no item
  is lost or basket overfilled on the way.
- They take the formulas for sag, energy and speed, each villager's reach and each good's weight as
  they're written, and those are only tested. They leave out weights so huge that a sum would
  overflow.

Stet's pages are experimental, and this one has only been tried in Chromium. Nothing checks how the
notes sound, that none is played before the first click or key, how an outline's cross looks, that a
drag with another mouse button is ignored, or the words of a hint.

## The rules

### The cable

- A slack line carries a basket further, and **tightening never lowers the cable.** You may work the
  winch either way, but **it's locked while a basket rolls, and once the last has settled.**
- A heavy basket makes a deeper dip, and gets less speed from the same push. **A harder push never
  stops sooner.** You push with the button, or by dragging left on the picture and letting go.
- **Baskets never pass or overlap each other, even while one is rolling.**
- **A basket clamps on at the first centimeter where it has no energy left, or else against the
  basket ahead or the bottom station. It never rolls backward, and never slides once it's clamped.**
- **However long each frame lasts, a trip ends, and ends where the spyglass said it would.**
- **Sending a basket lowers every earlier one, straight down, unless it has no room to leave the
  station. It never lifts one. It deepens the sag everywhere between the stations,** though that may
  be by less than a centimeter.
- **A hanging basket never shortens the next one's run, except by being in its way.** If it leaves
  the next no room at the station, the news says how many baskets to take back.

### Winning

- **A delivery counts just when every basket has been sent, none is rolling, and the order's basket
  is within reach of its platform, on the cable as it hangs with all of them. A miss is named after
  the direction in which it's furthest out. You win when every order is delivered.** So an empty
  basket has to go too, and so does a sandbag, which holds no order.
- Reach is a ring above the deck, and a basket is in it when its tag is. They share their owner's
  color, and neighbors may share a basket. Pip reaches 100 cm, Otis 115, Hazel 130, Fern 150 and
  Sid 180.
- Every puzzle can be won, and keeps its number, its platforms and its baskets. No puzzle or market
  lists the same shopping as two orders, or starts with over 10 kg in a basket.

### Packing

In puzzles 11 to 14 the baskets are numbered and start empty, and every order and sack starts on a
shelf. The other puzzles and the markets come packed.

- **An item can be moved just when the puzzle doesn't come packed, nothing is rolling, it goes
  between the shelf and waiting baskets, and it fits. That item alone moves, and a refusal changes
  nothing.** A refusal costs nothing, and the news says why until you next play.
- **Packing never puts more than 10 kg in a basket. A basket weighs its wicker, its sand and its own
  orders, so it always weighs something.** The wicker is 1 kg, and a sack is 3 kg.
- **Every item is in exactly one place. Packing and pushing never add, lose or readdress one, and no
  basket is on the cable twice.** Where it isn't proved that an item's basket exists, the game
  checks that as the puzzle is made or repacked.
- **Nothing can be pushed while an order is on the shelf,** and the news names what's left to pack.
  Sand may stay behind.
- **A sent basket keeps its contents and its weight, and repacking the others never moves it.**
- You can drag an item, or click or tap it and then its new place, or use Space and the arrow keys.
  Items are listed in one order, wherever in a basket you drop them.
- A dragged item only goes in the basket whose row it's let go on. Off the rows, the shelf takes it
  if that's nearest, but never from the picture. Otherwise it's refused, and the news says where
  items go.

### Taking baskets back

"Take back" returns the last basket that was sent. Each sent basket's row also has a "Bring back"
button, which works while a basket rolls, and after a win or a loss.

- **The game remembers the notch and the strength that each basket on the cable was really sent
  with, and never changes them while it's out.** Its row shows them.
- **Bringing a basket back leaves just those that were sent before it, with none rolling.** The
  button's tooltip says how many later ones come too, and their rows lose their numbers.
- **Either button chooses its basket, and restores the notch and the strength of that push.** It
  restores the whole packing too. "Bring back" also gives the basket's row the keyboard's focus.
- The earlier pushes are played over again, and the game checks that each is still allowed. If one
  weren't, you'd get an error, and no basket would come back.
- "Start over", or `r`, begins a new attempt, which can earn every acorn. Any packing goes back to
  the shelf.

### The spyglass

- It outlines where the next push will end, with a cross in its owner's color in place of each tag.
  It shows nothing while an order is on the shelf.
- With it off, the outline shows the basket that you last took back, as it hung when it stopped,
  however you repack. There's none if that basket was still rolling.
- It's on to begin with, and the view that a puzzle opens with is free. It counts as a look if it's
  on at any time from when you first change the winch, the basket or the strength, move an item or
  push, until the last basket settles.
- Each tab has its own switch. A page that's opened or reloaded starts with the last choice that was
  made in any tab. But a round that can still earn "Judged by eye" reopens with it off, until you
  switch it, and that doesn't count as a choice.

### Acorns

- **No acorn is earned without a win. A win earns the first. It earns the second just if no
  take-back has been counted, and the third just if no look through the spyglass has.** Hints and
  solutions cost nothing.
- **A take-back is counted just when a basket leaves the cable,** so moving an item isn't one.
  **Neither that nor a look is forgotten while you stay in the round.**
- Acorns add up over attempts, and are kept in the browser under their puzzle's or market's number.
  **Adding a win's acorns never removes or swaps any, and adds just those that were earned, under
  one number.** The "Market" link shows a market's while it's open.

### Coming back to a round

- From its first push, or the first item moved, each puzzle's and each market's round is kept in the
  browser, even once it's lost. Winning or starting over drops that one round. A won round is kept
  again if you take a basket back.
- A reload, a link, Back, Forward or a later visit reopens the round as you last changed it, with
  its packing and its pushes, and it plays on to the same acorns. A basket that was rolling goes on
  from where it was, and can only win once it has stopped.
- The game checks a kept round by playing it over again, and opens afresh if it can't be read or
  doesn't lead to just what was kept. So it never reopens already won, and a take-back or a look
  that was kept with it still counts.
- Two tabs on one puzzle play on separately, and the round that you changed last is kept. A basket
  that rolls on, or even wins, isn't a change, so it leaves another tab's later round alone.
- If Back or Forward returns to a page that the browser has kept open, it's as you left it, even if
  nothing could be saved. But it reopens a round that has since been kept, won or started over in
  another page.
- **The game saves nothing but acorns, settings, the last market and rounds,** with a mark for each
  round that has been dropped. **Saving a round never overwrites an acorn.**

### Markets and addresses

- A market's number always gives the same village, since people share them. The game plays a
  market's solution each time that it makes one, and only shows it if that wins. Nothing proves that
  this search ends, but a test makes all 999.
- From a market, "Market" stays there. From a puzzle it leads to the market that was last opened in
  this browser, or else to a random one, and so does "On to the market" after puzzle 14. "Another
  market" leads to the next by number, at any time.
- An address such as `?market=17&puzzle=3` opens its market if that exists, whatever its puzzle is.
  Otherwise it opens its puzzle if that exists, or else puzzle 1, and the news tells you of a wrong
  number until you next play. The spyglass and the hint don't count as playing. A blank number
  counts as none, and isn't remarked on.

### The screen

- Push stays put from the tap until the basket stops, however far you've scrolled. A row is as high
  before its basket goes as after, and the news and the forecast keep their room while it rolls.
- The control with the focus is in sight, and the picture and the news stay in sight with every
  control in the panel, and as you pack.
- On a phone, the trail's links are wide enough to tap, the nameplates are high enough to read, a
  row's numbers and button have room, and a tap on the picture sends nothing.
- While the page is pinched larger, a finger's swipe on the picture moves the view, and never
  chooses, aims or sends. Push, a tap on a waiting basket and a drag with the mouse still work.
- With forced colors, every word in a basket's row has a contrast of at least 4.5 to 1, and the
  chosen row looks different.
- No note starts while the sound is off.

## Known limits

- One tap on "Bring back" can empty the cable, with no warning on a touch screen, and a phone's page
  can move as it does.
- "Start over" doesn't ask, and in one tab it drops the round that another has kept.
- Full storage drops a round without a word: the game plays on, but the round next opens afresh.
- A damaged save loses the puzzles' acorns, and the next win starts afresh.
- A swipe that begins on the winch or on an item works it.
- With the browser's text at 24 pixels, the panel is too wide for a phone.

## The code

    stet prove          # proves the rules in bold
    stet test --scripts # runs the tests, of which those in test/ need Python and Chromium
    stet release        # writes the site to site/dist

site/src/rules/ has the rules, with no vars or views. Read cable, run, level, round and attempt, in
that order. There a move is one push of a basket, while an item is put. site/src/picture/ draws a
round. In site/src/, session.stet holds the open attempt, game.stet has the player's deeds, and
app.stet lays out the page. rounds.stet, progress.stet and settings.stet keep things in the browser,
and most other files are a control each.

Tests are beside what they test, and share their steps in helpers.tests. layout.tests and
steady.tests measure the page in Chromium. The scripts in test/ try the built site with the
back/forward cache, a pinch and forced colors, which a page test can't. The formulas are compared
with figures worked out by hand, and where a basket stops with a model that goes by forces.
Generated games of puzzles 2 and 11 to 14 are compared with plain models, and those of every puzzle
and two markets are reopened. A digest holds all 999 markets as they are, and most of the first ten
hints are tested against their solutions.

The page uses Stet's look, icons, dialog, shortcuts and tooltips, and a board from extra/sortable
for packing. The board can't be told of a refusal, or of a drop that's off its lists. So it shows a
gap in the nearest list, and a screen reader hears that the item was dropped, and then from the news
that it wasn't. These parts were left out:

- extra/undo can't have its steps read out to be saved.
- extra/data_table doesn't fit, since the baskets are buttons to choose from.
- extra/sortable's `dragging` has a finger rest before it moves, where the slingshot has to answer
  at once.
- widgets/toasts isn't needed, since the news has a line of its own that stays.
