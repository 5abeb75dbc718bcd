# The Sock Exchange

A giant laundry has tipped fifty thousand patterned socks on to its belts. They climb a spiral out of a
deep well and circulate, looking for their twins. A peg rack lets six of them wait. Twins that meet roll
up together and bounce away to a star quilt, which has a patch for every pair. A sock that has been out
for a minute gives up when it next passes the chute, and slides into the basket of strays. After three
minutes it gives up wherever it's riding, and is tossed there. Time on a peg counts, but a hanging sock
stays until it's taken or released. A stray that's tipped back starts afresh.

There are 192 patterns (8 colors, 8 stripes and 3 sizes) and only 20 racks, so the game is to divide the
socks until few patterns pass each rack. The figure at the top right shows how well that's going.

## Running it

It's written in Stet, and needs a browser that has WebGPU and CSS anchor positioning. From this folder:

    stet run      # serves the game at http://127.0.0.1:8080
    stet prove    # proves the claims
    stet test     # runs the tests, some of them in Chromium with a software GPU. --scripts adds test/

## A first game

Start `stet run`, and open http://127.0.0.1:8080 in a window that's wider than it's tall. The laundry is
already at work, unless your device asks for reduced motion, in which case it opens paused.

1. Press **Start over**, and choose **Belts: Bare ring**. That leaves only the ring.
2. Draw a loop. In the middle of the window, drag straight down from the top of the ring to its foot. A new
   belt appears, and the card of its fork opens.
3. Set the fork. Press **Size** on that card, so that only the small socks turn off. The card says
   "Patterns: 64 turn off, and 128 go straight on."
4. Place a rack. Press **Rack** in the toolbar, and click the new belt half way down. The rack's card says
   "64 patterns can come to its 6 pegs. The fewer, the better."
5. Press **Trial**. In a few seconds, its card says "3,955 socks paired within 30 seconds". That's the score
   for a line exactly down the middle, so one that's drawn by hand may get another.

More loops and racks do better. The menu's "A few loops" scores 16,515, and its "Rainbow" scores 24,528.

## How it's played

- **Drag from a belt to a belt** to draw a loop, which bridges any belt that it crosses.
- **Tap a fork's round sign** to choose the colors, stripes or sizes that turn off. A new fork tosses a coin.
- **Place racks, erase, and undo.** Socks on whatever is erased go to the strays, which can be tipped back.
- **With every tool, a tap on any part of a rack or a sign** is a tap on that rack or sign, with its rim, its
  barrier or its point, but not its shadow. Where two overlap, it's the one that's drawn on top.
- **The eraser takes what's drawn on top** where it's tapped, and whatever rests on that. A belt includes its
  rails, a sign stands for its loop, and if the ring is on top, nothing goes. On bare floor, it takes the
  nearest belt within reach. The chalk shows beforehand what will go.
- **Once a click or a finger's tap has erased something,** any other that's within both half a second and
  20 pixels of it does nothing, whatever the tool. The time runs from one release to the next.
- **Wherever the middle of a belt runs under a rack's disc, its socks call at that rack.** A tap on a merge
  puts the rack where the belts have joined, if there's room. Any other rack or loop that would let socks
  slip by is refused, as at a crossing. The chalk shows beforehand where a rack will stand, or turns red.
- **Tap a rack** to see the pairs that it has made, and how often a sock has called, since the load began
  or the rack was put up. Running dry and tipping back change neither count. A rack that Undo brings back
  starts from 0, and one on the ring that stays through a change of layout goes on counting.
- **The "Closed" switch** on a rack's card stops it hanging socks. It turns them away, uncounted, and they
  ride on. The socks on its pegs stay, and a twin that comes by still takes one, which counts as a call and
  a pair. A striped barrier lies across a closed rack. Closing or opening moves no sock and changes no count.
- **Being closed is part of the belts,** like a fork's setting. It's one step of Undo, lasts through a new
  load, is saved, and holds in a trial. A closed rack still counts as a rack, and needs the same room. A
  new rack is open, and so is every rack of the menu's layouts, and of belts saved before racks could close.
- **Tap a sock** to ride along with it. Drag the floor, scroll or pinch to look closely at anything.
  The right button never begins a drag.
- A load takes 23 minutes to pour, or about 70 seconds at the top speed. "Start over" has other layouts.
- **A new load** throws the quilt away, so if any pair has been made, it asks first and says how many will
  go. The belts wait for the answer, and no or Escape changes nothing.
- The keys are L, R and E for the tools, T for a trial and C to cancel or close it, P to pause, F to
  follow, Escape, and Ctrl+Z.
- **In a window of at least 1280 by 650,** with the whole hall shown, no card covers the well's label, the
  strays' label or "Tip back", and a result's chart and the line under it show without scrolling. A result
  may cover the quilt and its label.
- **A refusal's message** shows under the top bar, or on an upright phone just above the toolbar, and
  hides any earlier one. It covers no zoom or toolbar button, and on a laptop it leaves "Tip back" clear
  unless the hall has been dragged so that the button is under it.
- **Without a pointer,** Tab to the hall. The arrows move it under a crosshair (faster with Shift), and
  + and - zoom. Enter or Space taps there, or begins and ends a loop. Twice on a belt follows a sock.
  While no crosshair is showing, as after a click, Space does nothing and Enter only shows it.

It has these limits:

- Undo goes back 100 steps.
- The laptop's layout is promised only at the browser's usual font size.
- Forced colors, as in Windows' contrast themes, hide the chart of misses and some of a fork's card.
- A loop that's begun or ended on a bridge goes by the nearest belt, which may be the hidden one.
- A yellow notice lets taps through to the hall, except on its OK.
- "The belts have run dry" can hide racks until the hall is dragged.
- At 568 by 320, a rack's card has to be scrolled to reach its switch.
- If the browser never reports the left button's release, the hall follows the mouse.

## Trials, and the record book

- **A trial** runs the opening load through the belts as they stand, from empty until dry, with nothing
  tipped back. It runs out of sight, one at a time, and never changes the hall. The same belts always get
  the same result, which is just what the hall would make of that load on them.
- **The score** is the number of socks paired within 30 seconds of being poured, each by its own clock.
  20,000 earns a bronze rosette, 30,000 silver and 40,000 gold. The card charts the misses of all 192
  patterns, and names the color, stripe and size that have most. A tie goes to the first in a fork's card.
  While it's open and the hall has the belts that were tried, each rack is labelled with its pairs.
- **The record book** keeps the five best trials: highest score first, then fewest racks, then earliest.
  Belts with the same loops, forks and racks, and the same racks closed, are the same belts, however they
  got there, and are entered once. "Lay out" brings an entry's belts back, closed racks and all, as one
  step of Undo, unless they're there already. Deleting an entry asks first.
- **The browser keeps the book and the latest belts,** but no socks or quilt. The page opens on those
  belts, 92 seconds into the opening load, with nothing to undo. Two tabs share the book, and neither
  changes the other's hall. The browser asks before leaving only if the quilt has 5,000 pairs or more,
  something couldn't be saved, which the page says, or another tab has replaced the saved belts.
- **While another tab's different belts are the saved ones,** a tab says so, and that a change here will
  save its own instead. The notice can be put away, but the tab still asks before it's left or reloaded.
  Both end when its belts are the saved ones again, whichever tab saved them.
- **Saved belts that are unreadable, or break a rule on this page, are never used.** The page says so, and
  opens on "A few loops". Closing a place that has no rack is such a fault. A bad entry is left out of the
  book, and the rest stay.

## The rules, and what's proved

The belts move in beats, twelve to a second. These rules are proved, for any socks on any belts:

- **Only identical socks are paired.**
- **Twice the pairs plus the singles equals the socks poured in,** and so it does in the figures that the
  page is given. Singles are on belts, on pegs or among the strays, and a stray that's tipped back counts
  as unpoured again. No sock is ever lost, copied or changed into another.
- **A sock that comes to its waiting twin always takes it,** even from a closed rack. Each sock on the
  belts has exactly one turn in a beat. Other socks that come in the same beat can't displace the twin, and
  if two come for it, the first takes it. No rack holds two twins, or stands where socks land from the well.
- **A sock that rides under a rack's disc and past its middle calls at that rack,** however the belts were
  built. Each new rack and loop is checked for this, and erasing or setting a fork can't spoil it.
- **A full rack releases the sock whose pattern it has seen least lately.** At an open rack, a sock with no
  twin waiting is always hung, and displaces nobody if there's a free peg. The released sock rides on, and
  both are still timed from when they were poured. No rack holds more than six.
- **No sock is ever hung on a closed rack.** One with no twin waiting there rides on, and leaves the rack
  and its counts just as they were.
- **Closing or opening a rack by its switch changes no other rack, and no fork or belt.** Nor does it move a
  sock or change a count. Drawing a loop, setting a fork, placing a rack and erasing never close a rack, or
  open one that stays.
- **A rack keeps its counts for as long as it stands.** They start from 0, with the load or the rack, and
  gain one for each call and each pair. Running dry, tipping back and changing other belts or racks leave
  them alone. Until a rack is taken down, the racks' pairs add up to the quilt's.
- **A pattern fork sends twins the same way.** It turns off exactly the socks that it lists, and a sock
  goes where its fork says. A coin fork isn't a pattern fork, and may part twins.
- **A fork holds until the player changes it.** Setting one fork changes no other. Drawing a loop,
  placing a rack or erasing changes no fork that stays, and of the tools only the eraser takes a loop or
  a rack away. Running the belts, tipping the strays back and starting a new load change no belt or fork,
  and move no rack.
- **The belts stay joined up,** so no sock falls off an end, and no two forks are in one place. Erasing a
  loop takes just the loops and racks that rest on it, and leaves alone the socks on the others.
- **While the crosshair is put away, no key that steers the hall changes the belts.** Those are Enter, Space,
  the arrows and the zoom keys. That the crosshair is on the screen when it's out is only tested.
- **A sock gives up only** at the chute once its minute is up, or on any belt once its three minutes are
  up, or if its belt or rack is taken away, or if it's still on a peg when the belts have run dry. By then
  every single is among the strays.
- **No sock is riding three minutes after the last was poured,** whatever the belts and forks.
- **All of that holds in a trial too.** A trial has no result until every sock is in a pair or among the
  strays. Its score counts exactly the socks that were paired within 30 seconds of being poured, and the
  rosettes begin at exactly 20,000, 30,000 and 40,000.
- **A running trial leaves the hall alone.** It never changes the belts, undoes or redoes a step, tips the
  strays back or starts a new load.
- **The book has at most five entries, best first, and never the same belts twice.** When a new entry is
  ranked, it goes in behind those that it doesn't beat, and pushes out only the last of six. The Delete
  button does nothing without a yes. Getting an entry into the book, and keeping it there, are only tested.
- **Saved belts are either refused, or rebuilt exactly,** with the same loops, forks and racks, and the
  same racks closed. The rules above hold on them. That good belts aren't refused is only tested.

Undo, Redo, "Lay out" and the menu's layouts replace the belts as a whole, so they may change any fork, close
or open any rack, and take down loops with their socks and counts. That Undo and Redo bring the right belts,
and that the menu and the book choose the right ones, is only tested.

A proof says nothing of a call that panics. It takes numbers such as the six pegs, the minute and the twelve
beats from the code, and tests check those. These are only tested too:

- **The controls.** That a click, a tap, a drag, a pinch or a key works the right tool or switch on the
  right thing, and that the change then reaches the running belts. That a new load asks first, and names
  the right number of pairs. Fingers are tested in Chromium's imitation of a phone, and a right click
  without the browser's real menu.
- **What the eraser picks.** That it's the rack, sign or belt on top, that the chalk agrees, and that a
  double tap takes no more. The picks are compared with the shaders' own paint, run without a GPU.
- **The belts' geometry.** That a fair stroke or rack is accepted, that belts meet where they join, that no
  sign or rack hides another, and where a tap on a merge puts its rack. That "under a rack's disc and past
  its middle" is measured rightly, and covers every way for a belt to go under a disc and out again.
- **Closed racks.** That a new rack is open, as are those of the menu's layouts and of older saves, and
  that with all open the figures are as they were before racks could close.
- **Trials.** That a trial is of the belts as they stood, gets what the hall would from the opening load,
  and gets the same each time. That the card and the book are given its score, and that its misses and its
  racks' pairs are right. That gold can be reached, which trial.tests does with 42,034.
- **The book.** That a finished trial is entered, that the entries are saved, read back and shared between
  tabs with none lost, and that Delete takes the right one. That belts count as the same just when they
  have the same loops, forks and racks, closed alike.
- **Saving.** That the player's belts are written out and read back exactly, and that belts with a gap, a
  kink or too little room or floor are refused. What happens when a save fails or another tab saves, that
  no tab changes another's hall, and when the browser asks before leaving.
- **The quilt and the figures.** That every pair gets a patch of its own, that tipping back often enough
  leaves only the odd socks (on one small load), and that the page's figures and cards are right, among
  them the share of socks that are paired early.
- **The picture.** That each kind of thing is drawn where it is, that the strays of an undone loop fly from
  where they were, and that the page carries on when the GPU is lost. It has run only on a software GPU.
- **The layout.** That the page fits windows from 320 pixels across, that cards leave the labels in view,
  and that refusals leave the buttons in view. That's tried only in Chromium, with one font.

Three things are checked as it runs, and would panic: that a layout fits the ring, that an entry which is
in the book can be laid out, and that the quilt has a square left for a pair's color.

## Where the brief was silent

- "Seen least lately" is read as "last seen longest ago", and not as "seen least often of late". A twin
  always takes a waiting sock, so that's also the sock which has hung the longest.
- Of the socks that reach a rack in the same beat, those whose twins are waiting go first. The rest come
  one at a time, so in a crowd a sock may be hung and released again within the beat.
- A closed rack "turns socks away", but "a sock passing its waiting twin always takes it". The second rule
  wins, so a closed rack turns away every sock but one whose twin is on its pegs, and slowly empties.
- The socks are all on the spiral belt from the start, but "poured in" counts those that have left it, at
  36 a second. The pouring waits while 6,000 are riding, as happens if a loop traps them.
- Bridges stack three high. A loop that crosses the highest is drawn level with it, though no sock changes
  belts there.
- A merge is where two belts run side by side, within a rack's reach, all the way until they join. Belts
  that cross and part before they join make a crossing.
- Where a loop leaves or joins a belt, the older belt is drawn on top, so that's the one the eraser is on.
  Socks, pairs and labels don't count as being on top of anything.
- A sock whose time is up gives up where it is, even at the edge of a rack that it hasn't come to yet.
- Socks also leave a rack when it's taken down, and when the belts have run dry. They become strays.
- Loops are the same only if they run through exactly the same spots, in whatever order they were built.
  Forks are the same if they're set alike, so one with no color differs from one with no size.
- "Lay out" takes down every loop, as the menu does, even one that both sets of belts have, and even if
  they differ only in which racks are closed.
- A result's place is its place now, which moves as the book changes. Closing a running trial cancels it.
- The latest belts are those that were last changed, in any tab. Saved belts that can't be used stay in
  storage until the next change. What couldn't be saved is tried again at its next change.
- Another tab's belts are "different" as the record book tells belts apart. If they're then cleared from
  storage, or spoiled, the tab whose belts they replaced goes on asking, since its own still aren't saved.
- A saved score isn't run again when the book is read, so one that's been changed by hand to another
  possible score stands until its belts are next tried.
- A small screen has room for one whole card, so a result shrinks to its score while another is open.
- A window that's taller than it's wide opens on the ring and not the whole hall, however large it is, so
  its result stays below the ring as on a phone.

## The code

It's all in site/src. proofs/ has the proofs that took Stet a long search, which it saves by itself, and
saved/ has its record of the types that the browser keeps. test/ has scripts for what a page test can't
do: hold down the right button, use a real worker and real storage, and refuse to leave a tab.
trials/old_entry.json is a record from before racks could close, which a test opens.

| | |
|-|-|
| rules/ | Socks, forks, racks and the laundry, in whole numbers. Start with laundry.stet. turn.stet says what a beat has to do |
| plan/ | Where the belts run, how a stroke becomes a loop, and the blueprints that are saved and compared |
| world.stet, quilt.stet, pace.stet, tracking.stet | The laundry at work, with no GPU |
| trials/ | A trial and the record book. judge.stet and shelf.stet are their state on the page |
| editor.stet, marks.stet, choices.stet | What the player's tools do |
| scene/ | The shaders, in the order that scene.stet draws them, and what each shows at a point. There are no images |
| stage.stet, bench.stet, camera.stet, commands.stet, saving.stet, views/ | The page's state and its markup |

Of Stet's parts for pages, it uses the look, icons, menus, dialog, toasts, tooltips, shortcuts, storage,
worker, extra/undo, extra/gestures and extra/zoomable's buttons. It leaves out `Zoomable` itself, which
scales a picture that has edges, where this one is drawn afresh through a camera. The cards aren't
dialogs, which are modal, since the belts should stay in reach while one is open. It leaves out
extra/data_table, since the book is a list of five pictures in a fixed order, and the misses are a chart.
The latest belts aren't in a `storage.slot`, which would follow other tabs, or under `storage.watch`, which
didn't tell a tab of a save that it had slept through. The eraser doesn't use `gestures.Taps`, since its
half second and 20 pixels run from an erasure, and not from any tap.
