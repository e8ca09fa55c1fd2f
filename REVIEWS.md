# Reviews

The four bugs below have since been fixed, and so has the swipe on a zoomed picture. The owner has
left the other points as they are.

## 2027-01-09, at e5ea717

One bug was found. "At 12/72" means at notch 12 with strength 72.

### What was tried

The built site was played in Chromium, by mouse, keys and emulated touch, in windows from 320 by 640
to 1280 by 900. No real phone, other browser or screen reader was tried.

- About 5,000 random steps over the puzzles were compared with a separate model: packing, pushing,
  taking and bringing back, the spyglass, reloads and links. The spots, verdicts, rows, outlines and
  acorns agreed, but for nine runs where the script tapped too fast for the page to count two taps,
  or too late to catch a rolling basket.
- All 999 markets were opened, and odd addresses. So were double clicks, keys in a dialog, a drag
  that ends off the picture, a pinch, two tabs, full storage, a save cut short, and Back.

### Bug: Back can show an older round, which then replaces the newer one

It takes one tab, in which the game has been loaded twice, as by a bookmark or a friend's link. Each
input begins in a fresh browser.

**Pushes are lost.**

1. Open `?puzzle=10`, and send Otis's bread at 13/79.
2. Go to another site, and then enter the address of `?puzzle=10` again. The bread is still there.
3. Send Hazel's melon at 14/77, and Pip's and Sid's basket at 4/34.
4. Press Back twice, to return to the game. Press the up arrow, and reload.

Three baskets should hang, at 3432, 2638 and 1861, both after Back and after the reload. README.md
says that "a reload, a link, Back or a later visit reopens it as it was left". After Back only the
bread hangs, and nothing says why. It's the same after the reload, so the other two pushes are gone
for good.

**An acorn is given wrongly.**

1. Open `?puzzle=2`, switch the spyglass off, and send the bread at 12/72.
2. Enter the address of `?market=17`, and click 2 on the trail.
3. Send the honey at 11/30, and bring it back.
4. Press Back twice, to return to puzzle 2. Send the honey at 11/44.

That should win "Every order in reach" and "Judged by eye" alone. The ticket says that an attempt
in which a basket was brought back never earns "No basket taken back". The game awards and saves all
three acorns. If step 2 goes by the "Market" link in place of an address, it rightly gives two.

Both were seen in Chromium as it comes, with its back/forward cache on, and with under a minute
between leaving and Back.

### For the owner to decide

README.md allows each of these, but they could hurt a player.

- **One tap can empty the cable, with no warning on a touch screen.** Win puzzle 10, and tap "Bring
  back" for Otis's bread. All five baskets return, the other four rows lose their numbers, and that
  can't be undone. The tooltip that warns of it doesn't show for a tap.
- **On a phone, bringing back can scroll another row's button under the finger.** At 390 by 800, win
  puzzle 12 by its solution, and tap basket 2's button. The page moves 72 pixels, and a second tap
  on the same spot, half a second later, brings basket 1 back too. A quick double tap is harmless.
- **"Start over" in one tab drops the round that another tab has kept.** Open puzzle 10 in two tabs,
  send two baskets in the first, and press `r` in the second. The first is empty once it's reloaded.
- **With storage full, a round is dropped without a word.** Send puzzle 2's bread, fill the storage,
  send the honey at 11/30 and reload. The cable is empty. An acorn that can't be saved does get a
  notice.
- **A damaged save loses every puzzle's acorns.** With the last three characters cut from
  `treetop-zip.progress`, the trail shows none, and the next win starts afresh. The old text is
  copied to `treetop-zip.progress.unread`, but the game never reads that.

## 2027-01-09, second review, at 4c243b1

Three small bugs were found. None loses saved work, or gives a wrong verdict. The code is the same
as in the review above, so its bug with Back is still open.

### What was tried

The built site was played in Chromium, by mouse, keys and emulated touch. High contrast was emulated
too. No real phone, other browser or screen reader was tried. These all held up:

- Storage blocked altogether, quitting the browser in mid-trip, a frozen tab, Back with the
  back/forward cache off, and saved acorns after a Back with it on.
- 352 random drags and taps between the rows of puzzles 11 to 14, in four sizes of window. So did
  pushing, taking back and bringing back with an item in hand.
- Caps Lock, Ctrl, Alt, a held Enter, quick presses of "Take back", and a win behind an open hint.
- A basket with no room to leave the station, and five piled at the far end, each with reloads.
- All 999 markets at 390 by 800, for nameplates that hide each other or leave the picture.

### Bug: an item that's dropped on a basket in the picture goes into a different basket

At 1280 by 900, open `?puzzle=12`. The picture shows the waiting baskets under the station, numbered
1, 2 and 3. With the mouse, drag Pip's eggs from the shelf onto the one numbered 2, and let go.

The eggs should go into basket 2, or else stay on the shelf. "How to play" says "Drag an item
between the shelf and a waiting basket". They go into basket 1, and the news doesn't say so. While
they're held there, the only sign is a gap in basket 1's row, at the other side of the window.

At 1920 by 1080, a drop on basket 1 or 2 puts them in basket 3. At 1280 by 900, eggs that are
already in basket 2 move to basket 1 when they're dropped on the picture's basket 3.

### Bug: in high contrast, the chosen basket's name can hardly be read

Turn on forced colors, as a Windows contrast theme does, and open `?puzzle=2`.

"Fern's honey" should be as plain as "Hazel's bread" in the row below, since that mode is for people
who need more contrast. In a dark theme it's black on dark green, a contrast of 1.6 to 1. In a light
one it's white on pale green, 1.2 to 1. It's whichever row is chosen, in the packing puzzles too.

### Bug: on a phone, Push moves when a basket goes

1. At 390 by 800, open `?puzzle=10`, and leave the spyglass on.
2. Send Otis's bread at 13/79, Hazel's melon at 14/77, and Pip's and Sid's basket at 4/34.
3. Choose Fern's honey, set 20/34, and scroll to the foot of the page, where the forecast is.
4. Tap Push, near its top edge.

The ticket says that at this size "Push still stays put when a basket goes". It drops 17 pixels, and
is no longer under the finger. At 844 by 390 it drops 18. Following their solutions, it also moves
in puzzle 14 at both sizes, and in puzzle 13 at 844 by 390. A second tap there did no harm.

### For the owner to decide

All were seen at 390 by 800. The first three are swipes that a player could mean as a scroll.

- **Once the picture is zoomed, a swipe to see the rest of it sends a basket.** In puzzle 2, pinch
  the picture larger, and swipe left on it with one finger. The view doesn't move, and the honey
  goes. Undoing that costs "No basket taken back", or the round.
- **Scrolling down to the spyglass can cost "Judged by eye".** Open puzzle 1, and scroll with a
  swipe that begins on the winch's track. The notch jumps, from 5 to 14 in this try. Switch the
  spyglass off, and win at 16/66. There's no third acorn, though there is if the swipe begins on the
  basket's row. Any slider jumps like that in Chromium.
- **A swipe that begins on an item repacks it, and doesn't scroll.** In puzzle 12, put the bread in
  basket 3, and swipe up 120 pixels from it. It's now in basket 1.
- **With the browser's text at 24 pixels, the panel is cut off at the right.** In puzzle 14 the
  strength's number is partly off the screen, until you scroll sideways.
