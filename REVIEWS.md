# Reviews

## 2027-01-09, at e5ea717

One bug was found. "At 12/72" means at notch 12 with strength 72.

### What was tried

The built site was played in Chromium, by mouse, keys and emulated touch, in windows from 320 by 640
to 1280 by 900. No real phone, other browser or screen reader was tried.

- About 5,000 random steps over the puzzles were compared with a separate model: packing, pushing,
  taking and bringing back, the spyglass, reloads and links. The spots, verdicts, rows, outlines and
  acorns agreed, but for nine runs where the script tapped too fast for the page to count two taps,
  or too late to catch a rolling basket.
- All 999 markets were opened, and odd addresses. So were double clicks, keys in a dialog, a drag
  that ends off the picture, a pinch, two tabs, full storage, a save cut short, and Back.

### Bug: Back can show an older round, which then replaces the newer one

It takes one tab, in which the game has been loaded twice, as by a bookmark or a friend's link. Each
input begins in a fresh browser.

**Pushes are lost.**

1. Open `?puzzle=10`, and send Otis's bread at 13/79.
2. Go to another site, and then enter the address of `?puzzle=10` again. The bread is still there.
3. Send Hazel's melon at 14/77, and Pip's and Sid's basket at 4/34.
4. Press Back twice, to return to the game. Press the up arrow, and reload.

Three baskets should hang, at 3432, 2638 and 1861, both after Back and after the reload. README.md
says that "a reload, a link, Back or a later visit reopens it as it was left". After Back only the
bread hangs, and nothing says why. It's the same after the reload, so the other two pushes are gone
for good.

**An acorn is given wrongly.**

1. Open `?puzzle=2`, switch the spyglass off, and send the bread at 12/72.
2. Enter the address of `?market=17`, and click 2 on the trail.
3. Send the honey at 11/30, and bring it back.
4. Press Back twice, to return to puzzle 2. Send the honey at 11/44.

That should win "Every order in reach" and "Judged by eye" alone. The ticket says that an attempt
in which a basket was brought back never earns "No basket taken back". The game awards and saves all
three acorns. If step 2 goes by the "Market" link in place of an address, it rightly gives two.

Both were seen in Chromium as it comes, with its back/forward cache on, and with under a minute
between leaving and Back.

### For the owner to decide

README.md allows each of these, but they could hurt a player.

- **One tap can empty the cable, with no warning on a touch screen.** Win puzzle 10, and tap "Bring
  back" for Otis's bread. All five baskets return, the other four rows lose their numbers, and that
  can't be undone. The tooltip that warns of it doesn't show for a tap.
- **On a phone, bringing back can scroll another row's button under the finger.** At 390 by 800, win
  puzzle 12 by its solution, and tap basket 2's button. The page moves 72 pixels, and a second tap
  on the same spot, half a second later, brings basket 1 back too. A quick double tap is harmless.
- **"Start over" in one tab drops the round that another tab has kept.** Open puzzle 10 in two tabs,
  send two baskets in the first, and press `r` in the second. The first is empty once it's reloaded.
- **With storage full, a round is dropped without a word.** Send puzzle 2's bread, fill the storage,
  send the honey at 11/30 and reload. The cable is empty. An acorn that can't be saved does get a
  notice.
- **A damaged save loses every puzzle's acorns.** With the last three characters cut from
  `treetop-zip.progress`, the trail shows none, and the next win starts afresh. The old text is
  copied to `treetop-zip.progress.unread`, but the game never reads that.
