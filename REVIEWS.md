# Reviews

## 2027-01-09, of b079b4c

**No bug was found.** Five things that could hurt a player are below, for the owner to decide.

### What was tried

The built page ran in Chromium, with its real worker and storage. The picture was looked at only on a
software GPU, and nothing ran on a real phone or in another browser.

- About 3,900 random steps of drawing, erasing, closing racks, Undo, trials, "Lay out" and new loads, mostly
  at 20×. Nothing panicked, the sum held in every frame, and each of the book's five entries got its own
  score again after a reload.
- Outside the browser, 18,000 random edits under running socks, which lost no sock and hung none on a
  closed rack. And 1,500 random halls with 10,469 loops, of which none was refused when it was read back.
- A full load tipped back until only its 102 odd socks were left, with a patch for each of its 24,949 pairs.
- A hall of 56 tangled loops, every rack closed, and a stroke that ends where it began or on the toolbar.
- The same trial twice, cancelled and restarted, and in two tabs at once. The book in a tab that was frozen,
  or left and returned to. Storage that's blocked or full, which the page reports at its first failed save.
- Cards against the labels in windows from 1280 by 650 to 3440 by 1440, a rack's card on three phones, and
  shortcuts behind the book and the menu.

### For the owner to decide

1. **One change in a second tab replaces the first tab's saved belts, with no warning.** Open two tabs. In
   the first, choose "Rainbow", which stands for any belts that the player has built. In the second, close
   a rack. Reload the first: the browser doesn't ask, and the page opens on the second tab's belts with
   nothing to undo. Belts that aren't in the book are gone. README.md says that the latest change in any
   tab wins. Should a tab whose belts are no longer the saved ones ask before leaving?
2. **A tab that's been open since before racks could close deletes book entries.** With a tab of 2e3e0e6
   open, run a trial (16,515) in it. In a tab of today's page, close the rack at (54, 11) and run another
   (15,820). Then run a trial of "Rainbow" in the old tab. The 15,820 entry is gone for good, with no notice,
   though the book has only two. The old page does the deleting, so it isn't counted as a bug in this one.
   It matters only if players had the old page.
3. **"Lay out" empties every loop, even when it only has to open or close a rack.** Paused on the opening
   hall, run the two trials of the ticket's case 2, and lay out the first entry. The strays go from 229
   to 927, and the rack at (104, 82) goes from 127 pairs and 1,041 socks to 0 and 0. Undo restores neither.
   README.md says that it takes down every loop, but the ticket says that closing or opening moves no sock
   and changes no count, and comparing those two entries is what the ticket is for.
4. **A closed rack still makes up to six pairs.** Close the rack at (54, 11) and run the belts. It empties,
   and goes from 115 pairs and 946 socks to 121 and 952. The ticket has it turn socks away, and SPEC.md has
   a sock always take its waiting twin. README.md and the card both say that the spec's rule wins.
5. **Undo goes back only 100 steps, which nothing tells the player.** Each press of a switch or of a fork's
   color is one. Choose a layout over other belts and work a switch 102 times, and those belts can't be
   brought back.

One more wasn't seen with a real mouse. If the release of a *left* press on the floor never arrives, the
hall follows the mouse with no button down. That was done by holding the release back. A Mac's Ctrl+click
opens the browser's menu, and might do the same.
