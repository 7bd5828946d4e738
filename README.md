# Veins That Heal the Rock

Beach pebbles often have white lines where they once broke and healed. This is a game about making those
veins and reading them, for two players or for one. The first strikes a dark stone, and crystals seal
each crack. The second studies where the veins cross, and works out the order in which they were made.

## Run it

    stet run

Then open http://127.0.0.1:8080 in a browser that has WebGPU. At first the sea strikes one stone after
another, until you take over.

## Play a round

1. Press "New stone", and choose a mineral and a flow. Each of the eight minerals feeds one crack. A
   trickle fills it solid, and a flood chokes it and leaves gaps.
2. Tap the stone to strike it, or drag across it to set the line and the force of the blow. The ledger
   counts the mineral as the crack heals. Strike a few more times, across the older veins.
3. Press "Hand it to a friend", or send the stone with "Copy a link". If you're alone, "Find me a puzzle"
   gives you a stone that you haven't seen being made.
4. Your friend now studies it. Each crossing that counts has a ring, and there the younger vein cuts the
   older. Point at the stone to move the loupe, or press "Next crossing".
5. Drag the veins into order, oldest first, and press "Check this order". A wrong order is shown a
   crossing that speaks against it. A right one polishes the slab, which replays its history, and you
   can pause and scrub that.

The arrow keys move the loupe too, finely with Shift. Enter or Space strikes where it looks, and while
that's held the arrows aim and Escape drops the blow.

### An example

With the page running, open [this stone of eight veins](http://127.0.0.1:8080/#AEEEDR5CYALEDZFR6TBPZQX7XUAXM4B7EDQAEGDFKNZQ3Q6TYISEGEZK7Q74B7EUH52MVIQFEYYLAAKDQAQ22QZTOD6UAEHXPM7UGA6HBWIG7LA4IO4QNN6C7UUQMQDJBBLD6QQKSYUYXD7FATBZ4WHMYIXU4J2AUMEQUP2MHILCRLAGXYJMF6PKKRBS3KQHIDD7WVJ7LKLHIOMLKJBATQ43IAAEF4EAAC7R4P6SH4ZCKRZZQDJPAGSDJUAABQU3MZTD5GT5JY7UAAAAFPOZ3KUCZGU5S).
It has 25 ringed crossings. Put its veins in the order calcite, pyrite, quartz, chrysocolla, carnelian,
malachite, azurite and amethyst, and press "Check this order". The page says:

> Right, at the first try! 2 orders fit the crossings. Yours is the one that happened.

## What's proved, and what's only tested

The compiler proves the rules that the game stands on, for every stone: no mineral is lost, a sealed-off
gap gets no more, the younger vein cuts the older, and any order that agrees with the rings is accepted.
Each subject below lists its proved rules first, and then those that are only tested.

The proofs don't rule out a panic or a hang. In every subject, it's only tested that each button and key
is tied to the right rule, and that the page draws what it should. To check it all, which takes about a
quarter of an hour and needs Node and Chromium, run these:

    stet prove --thorough
    stet test --thorough --scripts

## The rules

### Striking

Proved (game.stet, game/striking.stet, minerals.stet):

- No blow, from a player or from the sea, lands on a stone that's being studied or replayed.
- While one finger, mouse or keyboard is aiming a blow, no other can turn it, let it go or drop it.
- A vein's strength decides whether it turns a crack. A weaker vein or a shallower angle never makes a
  turn less likely. The strongest veins turn no crack, and any other turns one that grazes it.

Only tested:

- The page tells fingers, mouse and keys apart. A touch that the browser takes away drops its blow.
- Cracks follow the rule about strength, but a vein that's under 0.7 mm wide turns none. That's about half
  of a stone's veins by length, mostly their branches.
- Cracks part the stone and make it slip. Those of one blow never cross each other, none is stopped by
  one that set out thinner, and one that has left the slab doesn't come back.
- A blow that lands while the last crack is still healing finishes that one at once.
- A press that begins on the loupe's glass or rim, where it's drawn at that moment, aims and strikes
  nothing. A drag from the open stone may end there, and the keys strike wherever it looks. In a window
  of any shape, the loupe and its rim move off whatever it's looking at.

### Healing

Proved (vein.stet, feed.stet, stone.stet, playback.stet):

- **Mineral supplied equals mineral in veins plus mineral left over,** for each vein at every tick of its
  growth. The ledger totals the veins that have healed so far, and the next once its crack has opened.
  Its milligrams add up exactly too, and rounding moves each figure by less than one.
- **A sealed-off gap gets no more.** A place in a crack grows if and only if the whole way to it from the
  blow is open. It grows from both walls, except perhaps in the tick that closes it. A later blow never
  adds to an older vein, even where it breaks into a gap.
- Every crack seals where the blow fell. The supply never runs out first, and crystals never outgrow
  their crack.

Only tested:

- The ledger is the one for the right moment, and a replay grows the same veins.
- Mineral enters only where the blow fell, and follows the way that each crack took. So a gap stays empty
  even if it's open to the slab's edge, or if its branch has run into another that's still fed.
- A crack holds what fits in the part that's on the slab. Where its branches overlap, each counts in full.

### Easing off

"Ease off" turns a stream or a flood down to a trickle while its crack heals.

Proved (game/easing.stet, stone.stet, vein.stet):

- It's done at most once for a crack, and never for a trickle or a blow of the sea's.
- It moves no crack and changes no older vein. It leaves the chosen mineral, the chosen flow and the sea's
  switch as they are. The eased vein still seals, and its mineral adds up.

Only tested:

- It can be pressed from the blow until the crack has sealed, unless a question is open. At any other time
  while the stone is being made, it's there but disabled. The flow buttons choose only for the next blow.
- Before any crystal has grown, it gives just the vein that Trickle would have. Later, it takes back no
  crystal, fills no gap that's already sealed off, and leaves the vein no less solid. Each place then
  grows at a trickle's pace, so the sooner it's pressed, the more solid the vein.
- That has two small exceptions. Crystals grow in whole ticks, so a slightly later press can come out
  ahead, by at most about 0.1% on 400 stones. And a place that only grazes the rim can't grow any slower,
  so the branch beyond it may keep a larger gap. One of 6,000 stones did, and its vein still gained.
- The crack seals in the tick that it would have. Until then the page says "The flow eases to a trickle.",
  even with the sea on, and only the help for aiming by the keys takes its place.
- A link, a reload and a replay all give the vein as it was eased off, though a replay's captions don't
  mention it. A link that was copied before the press has the vein as it would have been.

### The sea

Proved (game.stet, game/striking.stet, game/sea_work.stet):

- A player's blow makes a stone a player's. Neither time nor the sea ever polishes or replaces such a
  stone, or takes it past six veins.

Only tested:

- The stone stays a player's whatever else is pressed. Choosing a mineral or a flow, or dropping an aim,
  doesn't make it one.
- The sea strikes a player's stone up to six veins. When the sixth has healed, its switch turns itself
  off, and with six or more it can't be turned on. Any other stone it polishes, and then replaces.
- Giving the stone to the sea drops a blow that's being aimed.

### The two questions

Proved (game.stet, game/replacing.stet, game/studying.stet):

- While a player's stone is being made, "New stone" and "Find me a puzzle" only ask whether to discard
  it. No other stone gets that question. It drops a blow that's being aimed, no blow lands while it's
  open, and "Keep it" leaves the stone as it was.
- "Give up" only asks whether to show the answer. "Keep trying" leaves the list and the tries as they
  were, and "Show me" does nothing unless that question is open.

Only tested:

- In both, Escape means no, and a tap outside is no answer. A double click or a second Enter neither
  discards the stone nor shows the answer. A crack goes on healing behind the question.

### Crossings and rings

Proved (crack.stet, crossings.stet, legibility.stet):

- **The younger vein cuts the older.** At any point of the slab, the game finds the youngest vein that
  passes there.
- Every ring is clear of the rim, and on its younger vein, which touches the older on both sides. On each
  side, at least a speck of the older lies close by, 0.5 mm inside the slab and with nothing younger
  0.2 mm from it in four directions. No pair of veins has two rings. The game checks all that of each
  ring as it finds it.

Only tested:

- The geometry says rightly whether a vein passes a point, and which way a crossing's sides lie. Passing
  over a crack's distant stretches changes no bit of that (crack.tests).
- A crossing is visible if the younger vein shows with the older on both sides of it, which includes a
  vein that splits another lengthwise. Both have to be 0.2 mm wide, and the crossing over 1.5 mm from the
  slab's edge. The older has to come out from under the dark line that's drawn along each wall. A gap is
  part of its vein. A third vein between two spoils their crossing, though one may run inside the younger.
- Each pair of veins that visibly cross gets a ring, at its boldest crossing. A doubtful one, such as a
  hairline or a sliver, gets none and is never held against a player.
- Each of those limits is tried on cracks that are drawn by hand. On some whole stones, the rings are
  compared with what a slow model of an eye sees (onlooker.tests).
- The page stalls while it finds a stone's crossings. With five veins or more it first paints "Finding the
  crossings…": on handing the stone over, opening its link, coming back to its study, and counting for
  "Copy a link". A smaller stone and "Find me a puzzle" get no notice, since they took 0.2 seconds at most.
  Eight blows along one line open within ten times as long as an ordinary stone (test/long_search.mjs).

### Studying

Proved (puzzle.stet, study.stet, game/studying.stet, minerals.stet):

- **An order is accepted if and only if it names each vein once and agrees with all of that stone's
  rings.** So the true order is never refused. A wrong one leaves the study open, and is shown a ring
  that it has backward. A fresh list never begins as an answer, unless there are no rings.
- The ring that's named is the one that "Next crossing" or a refused order went to. Once the player moves
  the loupe, it's the nearest that the loupe's center is inside, if any, and a tie goes to the lower
  number. Its two minerals are put in alphabetical order, whichever is older.

Only tested:

- A right order is told how many orders fit, and whether it's the one that happened.
- Just the named ring is bold, and the panel gives its number from the left and its two minerals. The name
  lasts until the loupe is moved. Then it goes by the distance to each white ring, and not to the red one.
- Naming or marking a ring never tells which vein is older. A ring's center is on its younger vein, so
  when the page sends the loupe there, no vein is marked "in the loupe" unless the ring is red. A player
  who moves the loupe is still told which vein is under it, inside a ring too.

### Links

Proved (code.stet, recipe.stet, game/reopening.stet, keeper.stet):

- A link holds up to eight veins in at most 300 letters and digits.
- A link opens on a study of a healed stone, which nobody can strike, and never on its polished answer. If
  it's the last link and its study was left unfinished, that resumes with its list and tries. Otherwise
  it's a fresh study with no tries.
- A link's stone, like a kept one, is made again from just the blows and the outline that were read.
- A link's stone never changes which stone is kept.

Only tested:

- A link or a reload gives the very same stone, on any screen and in every later version of the page. So
  a stone must read back as it was written, and the same blows must always make the same veins, rings and
  verdicts. lasting.tests pins the example and other stones bit for bit, and **a change that fails those
  tests breaks links that have been sent.**
- "Copy a link" works on any stone with two veins or more, and leaves it as it was. The link holds the
  healed stone, and the same stone always has the same link. If the browser won't copy it, it's shown.
  While the stone is being made, the page also counts its crossings and the orders that fit.
- Opening a link, sound or damaged, asks nothing and never loses the kept stone. "Back to my stone"
  returns to that, and takes the place of "New stone" and "Find me a puzzle". Leaving a link's stone takes
  the link out of the address, and the browser's Back and Forward leave it and open it again.
- A link is damaged if it's cut short, has a character changed, describes an impossible stone or has
  fewer than two veins. The page says so until the next press, takes it out of the address, and goes on
  as it would with no link there. So one that's pasted over another link's stone leaves that stone.

### The kept stone

The browser keeps one stone: the latest that was a player's or was studied, other than a link's.

Proved (game/reopening.stet, keeper.stet):

- A kept stone that can be read comes back healed, with the sea off and no question open. One that was
  being made has its mineral and flow, a study has its list and tries, and a polished slab has its verdict.
- With two tabs, the stone that a player last struck or studied is chosen for keeping, and an idle tab
  changes nothing. Discarding the kept stone forgets it. The sea, a choice of mineral or flow, or a discard
  never costs another tab a different stone. If another tab has gone on to study the very same stone, the
  sea and the choices don't undo that.

Only tested:

- The page saves the chosen stone after each change, and one that was discarded or replaced stays gone.
  If the browser won't save, the page says so and plays on.
- Moving a vein, checking and giving up all count as studying. Easing off isn't a blow, so like the sea's
  blows and the choices, it's saved only while that tab's stone is the kept one.
- "Back to my stone" goes to the kept stone, even in a tab that had another. So a link that's pasted into
  that tab replaces its stone with no question, as a reload would.

### Double taps

These are only tested, by finger, mouse and keys, and on a page that's stalled (test/busy_page.mjs).

- A double tap costs no stone and no try. When "Back to my stone", "Hand it to a friend" or a right "Check
  this order" brings up a screen, its footer ignores every press that begins before that screen has been
  painted for one second. A press counts from when it was made, however busy the page was, with or without
  WebGPU. The same goes after a dialog's button that lay over the footer, as one can in a short window.
- A double click on a wrong "Check this order" is one try, and so are two taps within a second on the same
  list, unless the panel was scrolled between them.
- "New stone" and "Find me a puzzle" can't be pressed while the slab is being polished.

### What's drawn, and what's in sight

These are only tested too, and most of those about the panel in four sizes of window.

- The picture has the crack, the fluid, the crystals, gaps, slip, crossings, rings, the loupe and the
  beach. The polish has a sheen, with no hard edge except at the slab's rim.
- The shader draws the vein that the game finds, except within 0.2 mm of a wall and for specks in a fork.
  That's tried on stones of eight veins, at thousands of points on the CPU and about 200 in the real
  picture. On six stones, it's seen to draw the older vein on both sides of each ring.
- Each new screen and each check takes the panel to its top, so the opening words or the whole answer are
  in sight. Naming a ring doesn't shift the list.
- On a phone of 390 by 780, the flow buttons, "Ease off" and a study's sixth vein show without scrolling.
  At 844 by 390 and at 667 by 331, so do a study's instructions, three whole rows and all of its buttons.
- A control that Tab reaches, or a row that the keys move, is scrolled clear of the footer.
- "Link copied" lies over the beach, and not over the panel, while an answer or a polished slab shows, and
  during a study in a short window.

## Limits

- In a knot, a ring that can hardly be read can refuse an order. That was so on 1 of 390 stones of eight
  veins. The slow model, which looks only along straight lines, can't read about one ring in 300.
- Only ringed crossings count, so now and then an order is accepted that a sharp eye could fault, as was
  possible on 2 of 400 stones. The model sees about one crossing in 400 that has no ring, mostly in knots.
- "Find me a puzzle" in another tab replaces the kept stone with no question.
- A row that's moved by the keys but not dropped jumps back at a check, which counts as a try.
- A flood that's eased off just too late is said to have gaps, though they're too small to see.
- "Link copied" and its counts stay up briefly after the hand-over, where the friend can read them.
- A link hides its order from a glance, but not from a decoder, since it lists the blows as they fell.
- Finding the crossings is slowest when the blows fell along one line. Sixty stones of eight such blows
  took 0.85 seconds at the median, on a machine that opens the example in 0.25. The longest wait measured
  was 3.2 seconds, for a reload, or 9 with the processor slowed four times.
- The page has only been run in Chromium, on its software GPU, so its frame rate on a real one is unknown.

## The code

It's all in site/src. Start with stone.stet, where a blow becomes a vein.

| For | Read |
|-|-|
| Running a crack, setting its rates of growth, and healing it | fracture.stet, feed.stet, vein.stet |
| What the players can do | game.stet, and its parts in game/ |
| The search for crossings, which runs as Wasm, and what it has to prove | crossings.stet, legibility.stet |
| The page's layout, its changes of screen and its address | app.stet, screens.stet |
| The canvas, and its shaders | beach.stet, and draw/ from picture.stet on |
| The controls, and their defenses against a double tap | panel/, and double_taps.stet in it |
| A link's format | code.stet |
| What's saved of a stone, which tab's is kept, and where | snapshot.stet, keeper.stet, browser_storage.stet |
| The page's tests by subject, and the helpers that tests share | page_tests/, testing/ |

Other tests are beside the files that they test. The scripts in the project's test/ play the built page on
the real clock.

Nothing in the stone is ever moved or painted over. To find what's at a point, both the game and the
shader close the cracks again, youngest first, until the point falls inside one. That's what offsets
the old veins, keeps the loupe sharp, and lets a replay start anywhere.

The page uses Stet's look, its icons, widgets/dialog, widgets/toasts and extra/sortable. It leaves out
these parts:

- extra/zoomable enlarges markup, which would blur a canvas. It and extra/gestures also take the drag
  that aims a blow.
- widgets/toasts says that a link was copied, but not that one is damaged or that the browser won't
  save. Those have to go when they stop being true, and a toast can't be taken back.
- widgets/shortcuts is for commands across a page, and the only keys here belong to the canvas.
