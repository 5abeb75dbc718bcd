# Reviews

## 2027-01-09, of b079b4c

**No bug was found.** Five things that could hurt a player are below, for the owner to decide.

### What was tried

The built page ran in Chromium, with its real worker and storage. The picture was looked at only on a
software GPU, and nothing ran on a real phone or in another browser.

- About 3,900 random steps of drawing, erasing, closing racks, Undo, trials, "Lay out" and new loads, mostly
  at 20×. Nothing panicked, the sum held in every frame, and each of the book's five entries got its own
  score again after a reload.
- Outside the browser, 18,000 random edits under running socks, which lost no sock and hung none on a
  closed rack. And 1,500 random halls with 10,469 loops, of which none was refused when it was read back.
- A full load tipped back until only its 102 odd socks were left, with a patch for each of its 24,949 pairs.
- A hall of 56 tangled loops, every rack closed, and a stroke that ends where it began or on the toolbar.
- The same trial twice, cancelled and restarted, and in two tabs at once. The book in a tab that was frozen,
  or left and returned to. Storage that's blocked or full, which the page reports at its first failed save.
- Cards against the labels in windows from 1280 by 650 to 3440 by 1440, a rack's card on three phones, and
  shortcuts behind the book and the menu.

### For the owner to decide

1. **One change in a second tab replaces the first tab's saved belts, with no warning.** Open two tabs. In
   the first, choose "Rainbow", which stands for any belts that the player has built. In the second, close
   a rack. Reload the first: the browser doesn't ask, and the page opens on the second tab's belts with
   nothing to undo. Belts that aren't in the book are gone. README.md says that the latest change in any
   tab wins. Should a tab whose belts are no longer the saved ones ask before leaving?
2. **A tab that's been open since before racks could close deletes book entries.** With a tab of 2e3e0e6
   open, run a trial (16,515) in it. In a tab of today's page, close the rack at (54, 11) and run another
   (15,820). Then run a trial of "Rainbow" in the old tab. The 15,820 entry is gone for good, with no notice,
   though the book has only two. The old page does the deleting, so it isn't counted as a bug in this one.
   It matters only if players had the old page.
3. **"Lay out" empties every loop, even when it only has to open or close a rack.** Paused on the opening
   hall, run the two trials of the ticket's case 2, and lay out the first entry. The strays go from 229
   to 927, and the rack at (104, 82) goes from 127 pairs and 1,041 socks to 0 and 0. Undo restores neither.
   README.md says that it takes down every loop, but the ticket says that closing or opening moves no sock
   and changes no count, and comparing those two entries is what the ticket is for.
4. **A closed rack still makes up to six pairs.** Close the rack at (54, 11) and run the belts. It empties,
   and goes from 115 pairs and 946 socks to 121 and 952. The ticket has it turn socks away, and SPEC.md has
   a sock always take its waiting twin. README.md and the card both say that the spec's rule wins.
5. **Undo goes back only 100 steps, which nothing tells the player.** Each press of a switch or of a fork's
   color is one. Choose a layout over other belts and work a switch 102 times, and those belts can't be
   brought back.

One more wasn't seen with a real mouse. If the release of a *left* press on the floor never arrives, the
hall follows the mouse with no button down. That was done by holding the release back. A Mac's Ctrl+click
opens the browser's menu, and might do the same.

## 2027-01-09, of 93c5996

A second look, at what the review above didn't try. **Two bugs were found,** both in what a tap picks. Places
are in the hall's units, and each case starts on the opening hall, paused, with nothing saved.

### Bugs

1. **The eraser, tapped on a bridge, can take the loop that's hidden under it.**
   - Input: draw (110, 106) (84, 90) (84, 40) (100, 34) (126, 34) (130, 22), which bridges the loop for green,
     teal and blue. Take the eraser, and tap (111, 35). That's well inside the new belt's rails, and none of
     the lower belt shows there.
   - Right answer: the new, empty loop goes, and nothing else. It's the loop that was tapped, and the guide
     says "Tap a rack or a loop to take it down."
   - What happened: the new loop stayed. The loop under it went, with the blue loop and both their racks,
     and the strays went from 229 to 567. Undo brings back the belts, but not their socks or counts: the rack
     at (104, 82) had made 127 pairs from 1,041 socks, and then has 0 from 0.
   - It happens by mouse, and by finger at 390 by 800. Of 42 clicks spread over that bridge, 15 did it. A
     mouse's chalk does mark the lower loops first, but a finger gets no warning.
2. **A tap on a rack's rim, or on the end of its barrier, misses the rack, so the eraser takes its whole loop.**
   - Input: close the rack at (54, 11), take the eraser, and click the red end of its barrier, at (58, 7). Or
     leave it open, and click its brass rim at (57.7, 7.3).
   - Right answer: only the rack goes, with its six socks, which makes 235 strays. The rim and the barrier
     are drawn as parts of the rack, over the belt.
   - What happened: the loop for red and orange went too, and there were 383 strays. With the loop tool, a
     click on that end of the barrier follows a sock, and doesn't open the card that has the switch.

### What was tried

The built page ran in Chromium, on a software GPU where the picture mattered. Nothing ran on a real phone.

- Taps on the edges of things, checked against the picture. Taps done twice, and shortcuts after the
  focused button has gone or been disabled.
- A trial whose worker can't be fetched, which says so and works at the next try. The site's data cleared
  under an open page, which saves its next change and its next entry.
- About 100 random steps at 20× with the GPU drawing, often following a sock through Undo, tipping back,
  other layouts, new loads and resizing. Nothing panicked, and the sum held.
- Outside the browser, 12,000 halls made of 78,491 short, tight loops, most of them near the end of another
  belt. Every hall was read back from its saved text as the same belts.
- Speed, with no GPU. A trial takes 6 seconds with every sock trapped, and 8 on nearly the longest belts.
  A jammed hall keeps 60 frames a second at 20×.
- Dark mode, forced colors, a larger font, and a window of 568 by 320.

### For the owner to decide

1. **A double click with the eraser takes a rack and then its loop.** At (104, 82) it takes two loops and two
   racks, and the strays go from 229 to 567. Should the second click count?
2. **Space uses the tool in the middle of the window, even when no crosshair is showing.** Choose "Rainbow",
   take the eraser, click the bare floor at (185, 60), and press Space, as a player might to pause. A loop
   and its rack are erased. Should the first press only show the crosshair?
3. **With forced colors, as in Windows' contrast themes, the chart of misses is eight empty lines.** A fork's
   card also loses the socks of the colors that aren't chosen, and the names of those that are can hardly
   be read. This was Chromium's imitation, with a light theme.
4. **With the browser's font size at 24, the laptop's layout doesn't hold.** At 1366 by 650, a result's chart
   and its line need scrolling, and the toolbar hides half of the well's label. README.md promises the
   first for any window of that size, but says that it was tried with one font.
