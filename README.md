# The Sock Exchange

This is a game about sorting socks, which is played in a browser. A giant laundry has tipped fifty
thousand patterned socks on to its belts. They climb a spiral out of a deep well and ride round a ring,
looking for their twins, and a peg rack lets a few of them wait. Twins that meet roll up together and
bounce away to a star quilt. Socks that give up land in the basket of strays.

The aim is to bring twins together early. There are 192 patterns (8 colors, 8 stripes and 3 sizes) and
only 20 racks, so you draw loops and set their forks to divide the socks, until few patterns pass each
rack. The figure at the top right shows how well that's going, and a trial gives your belts a score.

## Running it

It's written in Stet, and needs a browser that has WebGPU and CSS anchor positioning. From this folder:

    stet run      # serves the game at http://127.0.0.1:8080
    stet prove    # proves the claims
    stet test     # runs the tests, some of them in Chromium with a software GPU. --scripts adds test/

## A first game

Start `stet run`, and open http://127.0.0.1:8080 in a window that's wider than it's tall. The laundry is
already at work, unless your device asks for reduced motion, in which case it opens paused.

1. Press **Start over**, and choose **Belts: Bare ring**. That leaves only the ring.
2. Draw a loop. In the middle of the window, drag straight down from the top of the ring to its foot. A
   new belt appears, and the card of its fork opens.
3. Set the fork. Press **Size** on that card, so that only the small socks turn off. The card says
   "Patterns: 64 turn off, and 128 go straight on."
4. Place a rack. Press **Rack** in the toolbar, and click the new belt half way down. The rack's card says
   "64 patterns can come to its 6 pegs. The fewer, the better."
5. Press **Trial**. In a few seconds, its card says "3,955 socks paired within 30 seconds". That's the
   score for a line exactly down the middle, so one that's drawn by hand may get another.

More loops and racks do better. The menu's "A few loops" scores 16,515, and its "Rainbow" scores 24,528.

## What's proved, and what's only tested

What becomes of the socks is proved, for any socks on any belts, in the hall and in a trial. That covers
the pairing, the counting, the racks, the forks and giving up. There are also proofs of what each change
to the belts leaves alone, of a trial's score, of the record book's order, and that saved belts are
rebuilt exactly if they're accepted.

The rest is only tested. That's the picture, the layout, the belts' geometry, storage and tabs, and
whether the page shows the right figures. It's also whether a click, a tap, a drag, a pinch or a key works
the right tool or switch on the right thing, and whether that change then reaches the running belts. Each
subject below says which of its rules are which.

A proof says nothing of a call that panics. It takes numbers such as the six pegs, the minute and the
twelve beats from the code, and tests check those. Three things are checked as the game runs, and would
panic: that a layout fits the ring, that an entry in the book can be laid out, and that the quilt has a
square left for a pair's color.

The page has been tried only in Chromium, with one font and a software GPU. Fingers are tested in its
imitation of a phone, and a right click without the browser's real menu.

## The rules

### Socks

These are proved:

- Only identical socks are paired.
- Twice the pairs plus the singles equals the socks poured in, and so it does in the figures that the page
  is given. Singles are on belts, on pegs or among the strays, and a stray that's tipped back counts as
  unpoured again. No sock is ever lost, copied or changed into another.
- The belts move in beats, twelve to a second, and each sock on them has exactly one turn in a beat.
- "Poured in" counts the socks that have left the well's spiral, which 36 do each second. The pouring
  waits while 6,000 are riding, as happens if a loop traps them.
- A sock gives up at the chute once it has been out for a minute, and wherever it's riding after three,
  even at the edge of a rack that it hasn't come to yet. Time on a peg counts, but a hanging sock stays
  until it's taken or released.
- Otherwise a sock gives up only if its belt or rack is taken away, or if it's still on a peg when the
  belts have run dry. By then every single is among the strays.
- No sock is riding three minutes after the last was poured, whatever the belts and forks.

These are only tested:

- Every pair gets a patch of its own in the quilt.
- A stray that's tipped back starts afresh, and tipping back often enough leaves only the odd socks.
- A load takes 23 minutes to pour, or about 70 seconds at the top speed.
- A new load throws the quilt away, so if any pair has been made, it asks first and says how many will go.
  The belts wait for the answer, and no or Escape changes nothing.

### Racks

These are proved:

- A sock that rides under a rack's disc and past its middle calls at that rack, however the belts were
  built. Each new rack and loop is checked for this, and erasing or setting a fork can't spoil it. No rack
  stands where socks land from the well.
- A sock that comes to its waiting twin always takes it, so no rack holds two twins. Of the socks that
  reach a rack in one beat, those whose twins are waiting go first, and if two come for one twin, the
  first takes it. The rest come one at a time, so in a crowd a sock may be hung and released within the
  beat.
- No rack holds more than six socks. At an open one, a sock with no twin waiting is always hung, and
  displaces nobody if there's a free peg. A full rack releases the sock whose pattern it has seen least
  lately, and that one rides on. Both are still timed from when they were poured. "Least lately" is read
  as "longest ago", and not as "least often of late", so that's also the sock which has hung the longest.
- No sock is ever hung on a closed rack. The socks on its pegs stay, and a twin that comes by still takes
  one, which counts as a call and a pair. Any other sock rides on, and leaves the rack and its counts just
  as they were.
- A rack's switch changes no other rack, no fork and no belt. Nor does it move a sock or change a count.
- A rack keeps its counts of calls and pairs for as long as it stands. They start from 0, with the load or
  the rack. Running dry, tipping back and changing other belts or racks leave them alone. Until a rack is
  taken down, the racks' pairs add up to the quilt's.

These are only tested:

- "Under a rack's disc and past its middle" is measured so as to cover every way for the middle of a belt
  to go under a disc and out again. A rack or a loop that would let socks slip by is refused, as at a
  crossing.
- A tap on a merge puts the rack where the belts have joined, if there's room. A merge is where two belts
  run side by side, within a rack's reach, all the way until they join. If they part first, it's a
  crossing.
- A tap on a rack opens its card, which has its counts and its "Closed" switch. A rack that Undo brings
  back counts from 0, and one on the ring that stays through a change of layout goes on counting.
- A closed rack has a striped barrier across it. It still counts as a rack, and needs the same room.
- Being closed is part of the belts, like a fork's setting. It's one step of Undo, lasts through a new
  load, is saved, and holds in a trial. A new rack is open, and so is every rack of the menu's layouts,
  and of belts that were saved before racks could close.

### Loops and forks

These are proved:

- A pattern fork sends twins the same way. It turns off exactly the socks that it lists, and a sock goes
  where its fork says. A coin fork isn't a pattern fork, and may part twins.
- A fork holds until the player changes it, and setting one changes no other. Running the belts, tipping
  the strays back and starting a new load change no belt or fork, and move no rack.
- Drawing a loop, placing a rack and erasing change no fork that stays. Neither they nor setting a fork
  close a rack, or open one that stays. Of the tools, only the eraser takes a loop or a rack away.
- Erasing a loop takes just the loops and racks that rest on it, and leaves alone the socks on the others.
- The belts stay joined up, so no sock falls off an end, and no two forks are in one place.

These are only tested:

- A drag from a belt to a belt draws a loop, whose fork tosses a coin. A tap on the fork's round sign lets
  you choose the colors, stripes or sizes that turn off.
- A fair stroke or rack is accepted, belts meet where they join, and no sign or rack hides another.
- A loop bridges any belt that it crosses. Bridges stack three high, and a loop that crosses the highest
  is drawn level with it, though no sock changes belts there. Where a loop leaves or joins a belt, the
  older belt is drawn on top.
- Undo, Redo, "Lay out" and the layouts under "Start over" bring the belts that they should. They replace
  the belts as a whole, so they may change any fork, close or open any rack, and take down loops with
  their socks and counts. A layout or "Lay out" takes down every loop, even one that both sets of belts
  have, and even if the sets differ only in which racks are closed.

### Pointing, and the keys

It's proved that while the crosshair is put away, no key that steers the hall changes the belts. Those are
Enter, Space, the arrows and the zoom keys. That the crosshair is on the screen when it's out is only
tested, and so are these:

- With every tool, a tap on any part of a rack or a sign is a tap on that rack or sign. That includes its
  rim, its barrier or its point, but not its shadow. Where two overlap, it's the one that's drawn on top.
  Socks, pairs and labels don't count as being on top of anything.
- The eraser takes what's drawn on top where it's tapped. A belt includes its rails, a sign stands for its
  loop, and if the ring is on top, nothing goes. On bare floor, it takes the nearest belt within reach.
- The chalk shows beforehand what the eraser will take, and where a rack will stand. It turns red where a
  rack or a loop would be refused.
- Once a click or a finger's tap has erased something, any other that's within both half a second and 20
  pixels of it does nothing, whatever the tool. The time runs from one release to the next.
- Tap a sock to ride along with it. Drag the floor, scroll or pinch to look closely at anything. The right
  button never begins a drag.
- The keys are L, R and E for the tools, T for a trial and C to cancel or close it, P to pause, F to
  follow a sock, Escape to show the whole hall, Ctrl+Z to undo and Ctrl+Shift+Z to redo.
- Without a pointer, Tab to the hall. The arrows move it under a crosshair (faster with Shift), and
  + and - zoom. Enter or Space taps there, or begins and ends a loop. Twice on a belt follows a sock.
  While no crosshair is showing, as after a click, Space does nothing and Enter only shows it.

### Trials

These are proved:

- A trial has no result until every sock is in a pair or among the strays.
- Its score is exactly the number of socks paired within 30 seconds of being poured, each by its own
  clock. A bronze rosette begins at 20,000, silver at 30,000 and gold at 40,000.
- A running trial never changes the hall's belts, undoes or redoes a step, tips the strays back or starts
  a new load.

These are only tested:

- A trial runs the opening load through the belts as they stood when it was asked for, from empty, with
  nothing tipped back. The same belts always get the same result, which is just what the hall would make
  of that load on them.
- Trials run out of sight, one at a time, and the hall goes on just as it would without one. Closing a
  running trial's card cancels it.
- The card gives the score, charts the misses of all 192 patterns, and names the color, stripe and size
  that have most. A tie goes to the first in a fork's card. While the card is open and the hall has the
  belts that were tried, each rack is labelled with its pairs.
- Gold can be reached, as trials/trial.tests does with 42,034.

### The record book

These are proved:

- The book has at most five entries, and never the same belts twice. They go by highest score, then fewest
  racks, then earliest. When a new entry is ranked, it goes in behind those that it doesn't beat, and
  pushes out only the last of six.
- The Delete button does nothing without a yes.

These are only tested:

- A finished trial is entered with its score, and Delete takes the entry that it's beside. A result's
  place is its place now, which moves as the book changes.
- Belts are the same if they have the same loops, forks and racks, and the same racks closed, in whatever
  order they were built. Loops are the same only if they run through exactly the same spots. Forks are the
  same if they're set alike, so one with no color differs from one with no size.
- "Lay out" brings an entry's belts back as one step of Undo, unless they're there already.
- The browser keeps the book, and tabs share it with no entry lost. A bad entry is left out, and the rest
  stay.
- A saved score isn't run again when the book is read. So one that's been changed by hand to another
  possible score stands until its belts are next tried.

### Saving, and other tabs

It's proved that saved belts are either refused, or rebuilt exactly, with the same loops, forks and racks,
and the same racks closed. The proved rules above hold on them. These are only tested:

- The browser keeps the latest belts, which are those that were last changed in any tab, but no socks or
  quilt. The page opens on just those belts, 92 seconds into the opening load, with nothing to undo.
- Saved belts are refused just when they're unreadable or break a rule, as by a gap, a kink, too little
  room or floor, or a closed place that has no rack. The page then says so, and opens on "A few loops".
  They stay in storage until the next change.
- If something couldn't be saved, the page says so, and tries again at its next change.
- No tab changes another's hall. While another tab's belts are the saved ones, and aren't the same as its
  own by the book's rule, a tab says so, and that a change here will save its own instead. The notice can
  be put away.
- The browser asks before a tab is left or reloaded only if the quilt has 5,000 pairs or more, something
  couldn't be saved, or another tab has replaced its belts. In that last case it still asks if the notice
  has been put away, or the other tab's belts have since been cleared or spoiled. The notice and the
  asking both end when the tab's belts are the saved ones again, whichever tab saved them.

### The picture and the window

These are all only tested:

- Each kind of thing is drawn where it is, and the strays of an undone loop fly from where they were. The
  page carries on when the GPU is lost.
- The page fits windows from 320 pixels across. A small screen has room for one whole card, so a result
  shrinks to its score while another is open.
- A window that's taller than it's wide opens on the ring and not the whole hall, however large it is, and
  its result stays below the ring.
- In a window of at least 1280 by 650, with the whole hall shown, no card covers the well's label, the
  strays' label or "Tip back", and a result's chart and the line under it show without scrolling. A result
  may cover the quilt and its label.
- A refusal's message shows under the top bar, or on an upright phone just above the toolbar, and hides
  any earlier one. It covers no zoom or toolbar button. On a laptop it leaves "Tip back" clear, unless the
  hall has been dragged so that the button is under it.

## Limits

- Undo goes back 100 steps.
- The laptop's layout is promised only at the browser's usual font size.
- Forced colors, as in Windows' contrast themes, hide the chart of misses and some of a fork's card.
- A loop that's begun or ended on a bridge goes by the nearest belt, which may be the hidden one.
- A yellow notice lets taps through to the hall, except on its OK.
- "The belts have run dry" can hide racks until the hall is dragged.
- At 568 by 320, a rack's card has to be scrolled to reach its switch.
- If the browser never reports the left button's release, the hall follows the mouse.

## The code

The program is in site/src, and these paths start there.

| Where | What's there |
|-|-|
| rules/ | Socks, forks, racks and the laundry, in whole numbers. Start with laundry.stet. turn.stet says what a beat has to do |
| plan/plan.stet | Where the belts run, and the rules that they keep. Its parts are lookup, loops, rack_sites, room and routing, and terms, which has the proofs' vocabulary |
| The rest of plan/ | The hall's measures, how a stroke is smoothed, bridges, which patterns get where, the menu's layouts, and the blueprints that are saved and compared |
| world.stet, quilt.stet, pace.stet, tracking.stet, report.stet | The laundry at work, with no GPU, and the figures that the page is given |
| trials/ | A trial and the record book. judge.stet and shelf.stet are their state on the page |
| picking.stet | What's under the pointer |
| editor.stet, marks.stet, choices.stet, double_tap.stet | What the player's tools do, their chalk, a fork's choices, and which taps are held back |
| scene/ | The shaders, in the order that scene.stet draws them, and what each shows at a point. There are no images |
| stage.stet, bench.stet, camera.stet, viewpoint.stet, commands.stet, saving.stet | The page's state: the running laundry, the pointer, the view, the keys and the saved belts |
| app.stet, views/ | The page's markup |

Most tests are beside their code, so plan/plan.tests is of plan/plan.stet. These subjects cross several
files:

| Where | What's tested |
|-|-|
| first_game.tests | The first game above |
| app.tests | The picture, and doing without a GPU |
| bench.tests, views/hall_canvas.tests, commands.tests | The mouse, fingers and the keys |
| erasing.tests | What the eraser takes on the page, and double taps |
| picking.tests | What the tools pick, against the shaders' own paint, which the `painted_` models in scene/ run without a GPU |
| plan/passes.tests | That no sock slips past a rack, against a plain model |
| closing.tests, rack_counts.tests | A rack's switch, and its counts |
| new_load.tests | Starting a new load |
| other_tabs.tests | Several tabs' belts. saving.tests has one tab's, and trials/shelf.tests has the book |
| window_fit.tests | That the page fits its window, and what may cover what |

The helpers that tests share are in helpers/. There tabs.tests opens the page, hands.tests and
controls.tests work it, figures.tests and picture.tests read it, records.tests fills and reads the book,
and plans.tests builds belts. trials/old_entry.json is a record from before racks could close, which a
test opens.

At the project's top, test/ has scripts for what a page test can't do: hold down the right button, turn
the wheel over a rack, use a real worker and real storage, and refuse to leave a tab. proofs/ has the
proofs that took Stet a long search, which it saves by itself, and saved/ has its record of the types that
the browser keeps.

Of Stet's parts for pages, it uses the look, icons, menus, dialog, toasts, tooltips, shortcuts, storage,
worker, extra/undo, extra/gestures and extra/zoomable's buttons. It leaves out `Zoomable` itself, which
scales a picture that has edges, where this one is drawn afresh through a camera. The cards aren't
dialogs, which are modal, since the belts should stay in reach while one is open. It leaves out
extra/data_table, since the book is a list of five pictures in a fixed order, and the misses are a chart.
The latest belts aren't in a `storage.slot`, which would follow other tabs, or under `storage.watch`,
which didn't tell a tab of a save that it had slept through. The eraser doesn't use `gestures.Taps`, since
its half second and 20 pixels run from an erasure, and not from any tap.
