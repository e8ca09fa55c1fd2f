# Treetop Zip Deliveries

A puzzle game in a web page. A treetop village gets its groceries by cable. You push baskets along
it so that they stop above the right platforms, and every basket that's left hanging changes the
slope for the next. There are fourteen puzzles, and 999 made-up markets that you can share by
address. In the last four puzzles, you pack the baskets yourself.

It's HTML and SVG, written in Stet. Stet's pages are experimental, and this one has only been tried
in Chromium.

    stet run --watch    # serves it at http://127.0.0.1:8080
    stet prove
    stet test --scripts # the scripts in test/ need Python and Chromium
    stet release        # writes the site to site/dist

## How to play

1. **Tighten the line.** A slack line hangs lower, and carries a basket further.
2. **Choose a basket.** A heavy one makes a deeper dip, and gets less speed from the same push.
3. **Give it a push,** with the button, or by dragging left on the picture and letting go. While
   the page is pinched larger, a finger's swipe on the picture moves the view, and never chooses,
   aims or sends. The button, a tap on a waiting basket and a drag with the mouse still work.

You win if, after the last basket has settled, each basket's tag is in the ring of the same color.
The spyglass outlines where the next push will end, with a cross in its owner's color in place of
each tag. You can take baskets back, and each puzzle has a hint and a solution. "How to play" lists
the keys.

A puzzle or a market has three acorns: for a win, for a win with nothing taken back, and for a win
without the spyglass. They're kept in the browser under its number, and add up over attempts. The
"Market" link shows a market's while it's open.

The spyglass is on to begin with, so the view that a puzzle opens with is free. It costs the third
acorn if it's on at any time from when you first change the winch, the basket or the strength, move
an item or push, until the last basket settles. Switching it off again doesn't undo that, but "Start
over" begins a new attempt, which can earn every acorn. Hints and solutions cost nothing.

Each tab has its own spyglass switch. A page that's opened or reloaded starts with the last choice
that was made in any tab.

From a market, "Market" stays there. From a puzzle it leads to the market that was last opened in
this browser, or else to a random one, and so does "On to the market" after puzzle 14. "Another
market" leads to the next by number, at any time.

An address with a puzzle or a market that doesn't exist opens puzzle 1, and the news says so until
you next play. A blank number counts as none, and isn't remarked on.

### Bringing a basket back

Once a basket has left the station, its row shows the notch and the strength that it was sent with,
and has a "Bring back" button. That works while a basket rolls, and after a win or a loss.

- The basket returns to the station, is chosen and gets the keyboard's focus. The notch, the
  strength and any packing are as they were at its push.
- Baskets can't pass each other, so **any that were sent after it come back too,** and their numbers
  go. The button's tooltip says how many. Those that were sent before it stay where they are.
- It counts as a take-back for the acorns, and the round is kept, even one that had been won.
- With the spyglass off, the outline shows that basket as it hung when it stopped, before any later
  one lowered it. There's none if that basket was itself still rolling.
- A row is as high before its basket goes as after, and the news and the forecast keep their room
  while it rolls. So Push stays put from the tap until the basket stops, however far you've
  scrolled.

### Packing

In puzzles 11 to 14 the baskets are numbered and start empty, and every order and sack starts on a
shelf. The other puzzles and the markets come packed, and can't be repacked.

- You move one item at a time, between the shelf and the waiting baskets, but not while one rolls.
  Drag it, or click or tap it and then its new place, or use Space and the arrow keys. Items are
  listed in one order, wherever in a basket you drop them.
- A dragged item only goes in the basket whose row it's let go on. Anywhere on the picture it stays
  where it was, which costs nothing, and the news says where items go until you next play. So it
  does anywhere else off the rows, unless the shelf is nearest, which then takes it.
- A basket holds at most 10 kg, besides its own 1 kg, and a sack weighs 3 kg. A move that would
  overfill one changes nothing and costs nothing, and the news says why until you next play.
- While an order is on the shelf, nothing can be pushed, the spyglass shows no outline, and the news
  names what's left to pack. Sand may stay behind. Every basket has to be sent, even an empty one.
- "Take back" restores the whole packing as it was at that push, and "Start over" returns everything
  to the shelf. Moving an item is no take-back.
- With the spyglass off, the outline of your last try stays where it ended, however you repack.

### Coming back to a round

From its first push, or the first item moved, each puzzle's and each market's round is kept in the
browser. A reload, a link, Back, Forward or a later visit reopens it as you last changed it, with
its packing, and it plays on to the same acorns.

- A basket that was rolling goes on from where it was, and can only win once it has stopped.
- A round that can still earn "Judged by eye" reopens with that tab's spyglass off. It stays off
  until you switch it, but that isn't a choice for other pages to start with.
- A won round isn't kept, and a lost one is. "Start over" and `r` drop that one round, unasked.
- Two tabs on one puzzle play on separately, and the round that you changed last is kept. A basket
  that rolls on, or even wins, isn't a change, so it leaves another tab's later round alone.
- A kept round that can't be read, or couldn't have been played, opens afresh. If the browser can't
  save a change, the game plays on, and that round next opens afresh.
- Back or Forward may return to a page that the browser has kept open. That page is as you left it,
  even if nothing could be saved. But if its round has since been kept, won or started over in
  another page, it reopens the round.

## The rules

### Proved

Three limits apply to all of these rules.

- They're about the game's rules, in whole centimeters. That the page passes on what you do, keeps a
  basket rolling, and draws and words the result rightly is only tested.
- Taking or bringing back, reopening and starting over build the round anew. Baskets can't overlap
  then either, but beyond what's said below, it's only tested that each earlier basket is back at
  its spot, with its load, and that no item is lost or basket overfilled on the way.
- They take the formulas for sag and energy, each villager's reach and each good's weight as
  they're written. They leave out weights so far beyond the game's that a sum would overflow.

The cable:

- **Baskets never pass or overlap each other,** even while one is rolling.
- **A basket clamps on where it first stops:** at the first centimeter where it has no energy left,
  or else against the basket ahead or the bottom station. It never rolls backward, and never slides
  once it's clamped.
- **The frame rate makes no difference.** However long each frame lasts, a trip ends, and ends where
  the spyglass said it would.
- **Sending a basket lowers every earlier one,** unless it has no room to leave the station, and
  never lifts one. It deepens the sag everywhere between the stations, though that may be by less
  than a centimeter.
- **A hanging basket never shortens the next one's run,** except by being in its way. A harder push
  never stops sooner, and tightening never lowers the cable.
- **The winch is locked** while a basket rolls, and once the last has settled.
- **A delivery counts just when** every basket has been sent, none is rolling, and the order's
  basket is within reach of its platform, on the cable as it hangs with all of them. A miss is named
  after the direction in which it's furthest out.

The baskets:

- **Every item is in exactly one place, and at each push every order is in a basket.** Packing and
  pushing never add, lose or readdress an item, and no basket is on the cable twice. That no puzzle
  or market lists the same shopping as two orders is only tested.
- **Packing never puts more than 10 kg in a basket.** That every puzzle and market starts within
  that is only tested.
- **An item can be moved just when** the puzzle doesn't come packed, nothing is rolling, the move is
  between the shelf and waiting baskets, and the item fits. That item alone moves, and a refused
  move changes nothing.
- **A sent basket keeps its contents and its weight,** and repacking the others never moves it,
  along the cable or down.
- **Every basket weighs something:** its wicker, its sand and its own orders.
- **The game remembers the notch and the strength that each basket on the cable was really sent
  with,** and never changes them while it's out. That they're the same after a reload is only tested.
- **Bringing a basket back** leaves just the baskets that were sent before it, with none rolling. It
  chooses that basket, restores its notch and its strength, and counts as a take-back. That it
  restores the packing and outlines the right try is only tested.

The acorns:

- **No acorn is earned without a win.** A win earns the first. It earns the second just if no
  take-back has been counted, and the third just if no look through the spyglass has.
- **A take-back is counted just when a basket leaves the cable.** Neither that nor a look is
  forgotten while you stay in the round. That a look gets counted, and that both still count when
  you leave and come back, is only tested.
- **Adding a win's acorns to the saved ones never removes or swaps any,** and adds just those that
  were earned, under one number. That it's the right puzzle's or market's number, and that the saved
  acorns are read and written back rightly, is only tested. If they can't be read, the next win
  starts afresh.
- **The game saves nothing but acorns, settings, the last market and rounds,** with a mark for
  each round that has been won or dropped. Saving a round never overwrites an acorn.

### Checked at run time

- A market's solution is played each time that one is made, and the market is only shown if that
  wins. Nothing proves that the search ends, but a test makes all 999.
- A kept round is played over again from its packings and pushes, and only reopens if that leads to
  just what was kept. So it never reopens already won, and a take-back or a look that was kept with
  it still counts.
- Taking or bringing back plays the earlier pushes over again, and checks each time that they're
  still allowed. If one weren't, you'd get an error, and no basket would come back.
- An item is never put in a basket that its puzzle doesn't have. Where that isn't proved, it's
  checked as the puzzle is made or repacked.

### Only tested

- How far the cable sags, and a basket's energy and speed. They're compared with figures worked out
  by hand, and where a basket stops with a separate model that goes by forces.
- How far each villager reaches: Pip 100 cm, Otis 115, Hazel 130, Fern 150 and Sid 180. So is what
  each good weighs.
- That each puzzle can be won, and keeps its platforms, its baskets and the number that its acorns
  are saved under.
- **That a market's number always gives the same village,** since people share them. A test holds
  all 999 to a digest, and another opens one on the page. Each market's hint and spacing are tested.
- **That a reopened round is the very one that was left,** on generated games of every puzzle and
  two markets, and that nothing done in one tab changes the round in another. So is that Back shows
  the newest round, with the browser's back/forward cache on.
- That taking or bringing back restores the packing, and that repacking leaves the last try where it
  was. Generated games of puzzles 11 to 14 are compared with a plain model.
- What the page shows and does: the drawing, the words, the spyglass, dragging, the keys, packing,
  taking and bringing back, starting over and saving. Generated games of puzzle 2 are compared with
  a plain model, and the drawn baskets are measured in Chromium, once they've stopped swinging.
- That a dragged item lands in no basket but the one that it's let go on.
- That with forced colors every word in a basket's row has a contrast of at least 4.5 to 1, and the
  chosen row looks different. That's measured in Chromium's own dark and light themes.
- That the advice at a blocked station works, that a tap sends nothing on a small screen, that no
  swipe changes the game while the page is pinched larger, that the control with the focus is in
  sight, that the picture and the news stay in sight with every control in the panel, and that no
  note starts while the sound is off.
- That on a phone the trail's links are wide enough, the nameplates are high enough, and the cable
  and the news stay in sight as you pack. So is that a row's numbers and button have room there, and
  that Push stays put in the window, through each puzzle's solution and two markets'.

Nothing checks how the notes sound, that none is played before the first click or key, how an
outline's cross looks, or that a drag with another mouse button is ignored. Most of the first ten
hints are tested against their puzzle's solution, but a change to a hint's words wouldn't be
noticed.

## Where the brief was silent

- You may work the winch either way between pushes, but not after the last one.
- Later baskets shift the earlier ones straight down, as on a taut cable. None moves sideways.
- A basket that runs into another stops against it, and clamps on there.
- Reach is a ring above the deck, and differs from one villager to the next.
- Neighbors may share a basket. Some puzzles have a sandbag, which holds no order but has to be
  sent.
- If a basket stops so near the station that the next has no room, you have to take it back, and
  perhaps those ahead of it too. The page says how many.

## The code

site/src/rules/ has the rules, with no vars or views. Read cable, run, level, round and attempt, in
that order. site/src/picture/ draws a round. In site/src/, game.stet holds the state, rounds.stet,
progress.stet and settings.stet keep things in the browser, app.stet lays out the page, and the
other files are its controls. Tests are beside what they test, but for the scripts in test/, which
try the built site in ways that a page test can't.

It uses Stet's look, icons, dialog, shortcuts and tooltips, and a board from extra/sortable for
packing. The board can't be told of a refusal, or of a drop that's off its lists. So it shows a gap
in the nearest list, and a screen reader hears that the item was dropped, and then from the news
that it wasn't. These parts were left out:

- extra/undo, since its steps can't be read out to be saved.
- extra/data_table, since the baskets are buttons to choose from, and not a table.
- extra/sortable's `dragging`, for the slingshot. It has a finger rest before it moves, where a
  slingshot has to answer at once.
- widgets/toasts, since news has a line of its own that stays.
