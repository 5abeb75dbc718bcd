# The Sock Exchange

A giant laundry has tipped fifty thousand patterned socks on to its belts. They climb a spiral out of a
deep well and circulate, looking for their twins. A peg rack lets six of them wait. Twins that meet roll
up together and bounce away to a star quilt, which has a patch for every pair. A sock that has been out
for a minute gives up when it next passes the chute, and slides into the basket of strays.

There are 192 patterns (8 colors, 8 stripes and 3 sizes) and only 20 racks, so the game is to divide the
socks until few patterns pass each rack. The figure at the top right shows how well that's going.

- **Drag from a belt to a belt** to draw a loop, which bridges any belt that it crosses.
- **Tap a fork's round sign** to choose the colors, stripes or sizes that turn off. A new fork tosses a coin.
- **Place racks, erase, and undo.** Socks on whatever is erased go to the strays, which can be tipped back.
- **Tap a sock** to ride along with it. Drag the floor, scroll or pinch to look closely at anything.
- A load takes 23 minutes to pour, or about 70 seconds at the top speed. "Start over" has other layouts.
- The keys are L, R and E for the tools, P to pause, F to follow, Escape, and Ctrl+Z.

It's written in Stet, and needs a browser that has WebGPU. Nothing is saved across a reload. It opens
paused if the device asks for reduced motion.

    stet run      # serves it at http://127.0.0.1:8080
    stet prove    # proves the claims
    stet test     # runs the tests, some of them in Chromium with a software GPU

## The rules, and what's proved

These are proved of the code in site/src/rules, for any socks on any belts:

- **Only identical socks are paired.**
- **Twice the pairs plus the singles equals the socks poured in.** Singles are on belts, on pegs or among
  the strays, and a stray that's tipped back counts as unpoured again. No sock is ever lost, copied or
  changed into another.
- **A sock that's moved to a rack where its twin waits always takes it,** and no rack holds two twins.
  That a beat moves every sock exactly once is only tested.
- **A full rack releases the sock whose pattern it has seen least lately.** A sock that comes to a rack
  with a free peg displaces nobody, and no rack holds more than six.
- **A pattern fork sends twins the same way.** It turns off exactly the socks that it lists, and a sock
  goes where its fork says. Running the belts never changes a fork. A coin fork isn't a pattern fork, and
  does part twins.

These are only tested:

- Loops that the player draws or erases stay joined up, and the laundry's belts, forks and racks are
  the ones in the player's plan.
- The pace of pouring, when a sock gives up, and the share of socks that are paired early.
- Every pair gets a patch of its own, and tipping back often enough left only the odd socks of one small
  load.
- The page's figures and cards, and its picture. Those tests look for each kind of thing where the laundry
  has it, on a software GPU. It hasn't been run on a real one.

## Where the brief was silent

- "Seen least lately" is read as "last seen longest ago", and not as "seen least often of late". A twin
  always takes a waiting sock, so that's also the sock which has hung the longest.
- The socks are all on the spiral belt from the start, but "poured in" counts those that have left it, at
  36 a second. The pouring waits while 6,000 are riding, as happens if a loop traps them.
- Socks also leave a rack when it's taken down, and when the belts have run dry. They become strays.

## The code

It's all in site/src.

| | |
|-|-|
| rules/ | Socks, forks, racks and the laundry, in whole numbers. Start with laundry.stet |
| plan/ | Where the belts run, and how a stroke becomes a loop |
| world.stet, quilt.stet, pace.stet, tracking.stet | The laundry at work, with no GPU |
| editor.stet, marks.stet, choices.stet | What the player's tools do |
| scene/ | The shaders, in the order that scene.stet draws them. There are no images |
| stage.stet, bench.stet, camera.stet, views/ | The page's state and its markup |

Of Stet's parts for pages, it uses the look, icons, menus, toasts, tooltips, shortcuts, extra/undo,
extra/gestures and extra/zoomable's buttons. It leaves out `Zoomable` itself, which scales a picture that
has edges, where this one is drawn afresh through a camera. It also leaves out dialogs, which are modal,
since the belts should stay in reach while a card is open.
