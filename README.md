# Veins That Heal the Rock

A dark stone lies at the edge of the sea. Strike it, and cracks run out, cutting through strong old
veins and turning to split weak ones. The stone parts and slips, water flows in, and crystals grow
from both walls until the crack seals. Then someone else works out what happened first.

    stet run    # serves it at http://127.0.0.1:8080, for a browser that has WebGPU

- **Watch.** At first the sea does the striking, one stone after another.
- **Strike.** Tap the stone, or drag to set the line and the force of the blow. Each of the eight
  minerals feeds one crack. A trickle fills it solid, and a flood chokes it and leaves gaps.
  "Ease off" turns a stream or a flood down to a trickle while its crack heals.
- **Look closer.** The loupe follows the pointer. The arrow keys move it too, finely with Shift.
  Enter or Space strikes there, and while it's held the arrows aim and Escape drops the blow.
- **Hand it to a friend,** who drags the veins into order. The panel names the ring that the loupe
  is in, and a wrong order is shown a crossing that speaks against it. If you're alone, ask the page to
  find you a puzzle.
- **Or send it.** "Copy a link" gives a link that opens as a study on any screen, such as
  [this stone of eight veins](http://127.0.0.1:8080/#AEEEDR5CYALEDZFR6TBPZQX7XUAXM4B7EDQAEGDFKNZQ3Q6TYISEGEZK7Q74B7EUH52MVIQFEYYLAAKDQAQ22QZTOD6UAEHXPM7UGA6HBWIG7LA4IO4QNN6C7UUQMQDJBBLD6QQKSYUYXD7FATBZ4WHMYIXU4J2AUMEQUP2MHILCRLAGXYJMF6PKKRBS3KQHIDD7WVJ7LKLHIOMLKJBATQ43IAAEF4EAAC7R4P6SH4ZCKRZZQDJPAGSDJUAABQU3MZTD5GT5JY7UAAAAFPOZ3KUCZGU5S).
  A link hides its order from a glance, but not from a decoder, since it lists the blows as they fell.
- **See the truth.** The slab is polished and replays its history, which you can pause and scrub.
- **Come back.** The browser keeps your latest stone through a reload.

## The rules that it keeps

### Proved

The proofs are about the game's rules, and don't rule out a panic or a hang. Two things are only
tested throughout: that each button and key is tied to the right rule, and what the page draws.

- **Mineral supplied equals mineral in veins plus mineral left over.** That holds for each vein at
  every tick of its growth. The ledger totals the veins that have healed so far, and the next once its
  crack has opened. Its milligrams add up exactly too, and rounding moves each figure by less than one.
  That it's the ledger for the right moment is only tested. (vein.stet, playback.stet)
- **A sealed-off gap gets no more.** A place in a crack grows if and only if the whole way to it
  from the blow is open. It grows from both walls, except perhaps in the tick that closes it. A later
  blow never adds to an older vein, even where it breaks into a gap. That the way to a place follows the
  crack's shape is only tested. (vein.stet, feed.stet, stone.stet)
- **Every crack seals.** Growth ends with the crack closed where the blow fell. The supply never runs out
  first, and crystals never outgrow their crack. (vein.stet)
- **Easing off moves no crack and changes no older vein,** nor the chosen mineral, the chosen flow or the
  sea's switch. It's done at most once for a crack, and never for a trickle or a blow of the sea's. The
  eased vein still seals, and its mineral adds up. The rest is only tested: that the press takes back no
  crystal and fills no gap that was already sealed off, the pace afterward, and that it can be pressed
  until the crack has sealed. (game.stet, stone.stet, vein.stet)
- **The younger vein cuts the older.** At any point of the slab, the vein that the game finds is the
  youngest that passes there. The geometry that says whether one passes is only tested. (crack.stet)
- **Every ring is on its younger vein, which touches the older on both sides,** and is clear of the
  rim. On each side, at least a speck of the older lies close by, 0.5 mm inside the slab and with
  nothing younger 0.2 mm from it in four directions. No pair of veins has two rings. The game checks all
  that of each ring as it finds it. Finding the crossings, which way their sides lie, and whether an eye
  can read a ring are only tested. (crossings.stet)
- **Checking an order solves the puzzle if and only if it names each vein once and agrees with all
  of that stone's rings.** So the true order is never refused. A wrong one leaves the study open, and
  is shown a ring that it has backward. A fresh list never begins as an answer, unless there are no
  rings. (puzzle.stet, study.stet, game.stet)
- **No blow lands on a stone that's being studied or replayed,** or while the page asks whether to
  discard it, from a player or from the sea. (game.stet)
- **Neither time nor the sea ever polishes or replaces a player's stone,** or takes it past six veins.
  A player's blow makes a stone a player's. That it stays so whatever else is pressed is only tested, and
  so is that the sea strikes it at all, and then switches itself off. (game.stet)
- **While a player's stone is being made, asking for a new stone or a puzzle only opens a question.** No
  other stone gets one, and keeping the stone leaves it as it was. That a double click or a second Enter
  doesn't discard it is only tested. (game.stet)
- **"Give up" only opens a question,** and "Keep trying" closes it with the list and the tries as they
  were. "Show me" does nothing unless it's open. Double clicks and Escape are only tested. (game.stet)
- **A link holds up to eight veins in at most 300 letters and digits.** (code.stet)
- **A link that opens is a study of a healed stone, which nobody can strike.** If it's the last link and
  its study was left unfinished, that resumes. Otherwise it's a fresh study with no tries. That a damaged
  link is refused is only tested. (game.stet)
- **A kept stone that can be read comes back healed,** with the sea off and no question open. It has
  the mineral and flow, the list and tries, or the verdict that was kept. (game.stet)
- **A link's stone or a kept one is made again from just the blows that were read,** on the outline
  that was read. That it's the very stone that was sent or kept is only tested: both that a stone reads
  back as it was written, and that its blows, flows and moments of easing off make the same veins.
  (game.stet, recipe.stet)
- **A link's stone never changes which stone is kept, and nor does an idle tab.** A stone that a player
  has just struck or studied is chosen for keeping, and discarding the kept stone forgets it. The sea, a
  choice of mineral or flow, or a discard never costs another tab a different stone. That the page saves
  the chosen stone after each change, and that easing off doesn't count as a blow, is only tested.
  (keeper.stet)
- **The ring that's named is the one that "Next crossing" or a refused order went to.** Once the player
  moves the loupe, it's the nearest that the loupe's center is inside, if any, and a tie goes to the
  lower number. Its two minerals are put in alphabetical order, whichever is older. The distances, the
  numbering from the left, and that the name lasts until the loupe is moved are only tested.
  (study.stet, game.stet, minerals.stet)
- **While one finger, mouse or keyboard is aiming a blow, no other can turn it, let it go or drop it.**
  That the page tells them apart is only tested. (game.stet)
- **A vein's strength decides whether it turns a crack.** A weaker vein or a shallower angle never makes
  a turn less likely. The strongest veins turn no crack, and any other turns one that grazes it. That
  cracks follow this rule is only tested, and the thinnest veins turn none. (minerals.stet)

### Only tested

- Where cracks run and how they move the stone. Those of one blow never cross each other, and none is
  stopped by one that set out thinner.
- How much mineral a crack holds, which is what fits in the part that's on the slab. Where its branches
  overlap, each is counted in full.
- That a visible crossing isn't missed, and that a hairline or a sliver gets no ring. Each limit is
  tried on cracks that are drawn by hand. On some whole stones, the rings are compared with what a
  slow model sees (onlooker.tests). It looks only along straight lines, so on other stones it can't
  read about one ring in 300, and it sees about one crossing in 400 that has no ring. Most of both are
  in knots of eight veins.
- That the shader draws the older vein on both sides of each ring, on six stones.
- That easing off at once gives Trickle's very stone, and that easing off later takes back nothing that
  has grown, seals the crack in the same tick, and leaves the vein no less solid.
- That a replay grows the same veins, and the count of orders that fit.
- The shader's own copy of the walk from the youngest vein to the oldest. On stones with eight veins,
  it draws the vein that the game finds, except within 0.2 mm of a wall and for specks in a fork.
  That's tried at thousands of points on the CPU, and at about 200 in the real picture.
- That the loupe and its rim move off whatever it's looking at, in windows of many shapes, and that a
  press on either strikes nothing.
- That just the named ring is bold, and that the list of veins stays put as its name comes and goes, in
  four sizes of window.
- That the same blows make the same stone. Eight stones of eight veins are pinned bit for bit, four of
  them struck along one line, and so are the link above and one with flows eased off (lasting.tests). So
  a crack that isn't eased off heals as it always has. A change that fails those tests breaks links that
  have been sent.
- That every cut and every change of one character is refused, on links of each length.
- Copying, the address, two tabs, a browser that won't copy or save, and the fit on a phone. All of that
  has only been tried in Chromium.
- That a double tap costs no stone and no try. Each screen's buttons are pressed too soon by a finger, a
  mouse and the keys (pressing.tests), and one is tapped while the page is stalled (test/busy_page.mjs).
- That passing over a crack's distant stretches changes no bit of what's found there (crack.tests).
- That each screen's opening words, each answer and whatever the keys reach are in sight, each in four
  sizes of window (sight.tests).
- That the notice is painted before each search of eight veins, and that eight blows along one line open
  within ten times as long as an ordinary stone (test/long_search.mjs).
- That a touch which the browser takes away drops its blow.
- That the polish has a sheen, with no hard edge except at the slab's rim.
- The rest of the picture, and the page. Page tests look in the picture for the crack, the fluid, the
  crystals, gaps, slip, a crossing, the rings, the loupe, the polish and the beach.

It has only been run on Chromium's software GPU, so its frame rate on a real one hasn't been measured.

### Other rules and limits

- A stone is a player's once a player has struck it. Choosing a mineral or a flow, or dropping an aim,
  doesn't make it so.
- The sea strikes a player's stone up to six veins. When the sixth has healed, its switch turns itself
  off, and with six or more it can't be turned on. Any other stone it polishes, and then replaces.
- While a player's stone is being made, "New stone" and "Find me a puzzle" ask before they discard it.
  The question drops a blow that's being aimed. A crack goes on healing behind it, Escape keeps the
  stone, and a tap outside the question is no answer.
- "Give up" asks in the same way before it shows the answer.
- A vein that's under 0.7 mm wide turns no crack, however weak it is. That's about half of a stone's
  veins by length, mostly their branches.
- A crack that has left the slab doesn't come back into it.
- Mineral enters only where the blow fell, and follows the way that each crack took. So a gap stays
  empty even if it's open to the slab's edge, or if its branch has run into another that's still fed.
- A crossing is visible if the younger vein shows there with the older on both sides of it, which
  includes a vein that splits another lengthwise. Both have to be 0.2 mm wide, and the crossing over
  1.5 mm from the slab's edge. The older has to come out from under the dark line that's drawn along
  each wall. Each pair of veins gets one ring, at its boldest crossing, and only the ringed crossings
  count.
- A gap is part of its vein.
- A third vein between two spoils their crossing, though one may run inside the younger.
- A doubtful crossing gets no ring, and is never held against a player. So now and then an order is
  accepted that a sharp eye could fault, as was possible on 2 of 400 stones.
- During a study, the ring that the loupe's center is in is drawn boldly, and the panel gives its number
  from the left and its two minerals. It's the white ring that counts, and not the red one round it.
- Naming or marking a ring never tells which vein is older. A ring's center is on its younger vein, so
  when the page sends the loupe there, no vein is marked "in the loupe" unless the ring is red. A player
  who moves the loupe is still told which vein is under it, inside a ring too.
- A press that begins on the loupe's glass or rim, where it's drawn at that moment, aims nothing and
  strikes nothing. The loupe moves out of the way. A drag from the open stone may end on it, and the keys
  strike wherever it looks.
- A blow that lands while the last crack is still healing finishes that one at once.
- Giving the stone to the sea drops a blow that's being aimed.

### Double taps

- When "Back to my stone", "Hand it to a friend" or a right "Check this order" brings up a screen, its
  footer's buttons ignore every press that begins before that screen has shown for **one second**. The
  second runs from when the screen is painted, and a press counts from when it was made, however long the
  page was busy. It goes for touch, mouse and keys, with or without WebGPU.
- The same goes after a dialog's button that lay over the footer, as one can in a short window.
- A double click on a wrong "Check this order" is one try, and so are two taps within a second on the
  same list, unless the panel was scrolled between them.

### What's in sight

- Each new screen opens at the top of the panel, where its opening words are. Each check takes the panel
  there too, so its whole answer is in sight. Naming a ring doesn't shift the list.
- On a phone of 390 by 780, the flow buttons, "Ease off" and a study's sixth vein show without scrolling.
  At 844 by 390 and at 667 by 331, so do a study's instructions, three whole rows and all of its buttons.
- A control that Tab reaches, or a row that the keys move, is scrolled clear of the footer.
- "Link copied" lies over the beach, and not over the panel, while an answer or a polished slab shows, and
  during a study in a short window.

### Finding the crossings

- The page stalls while it finds a stone's crossings. With five veins or more it first shows "Finding the
  crossings…": on handing the stone over, opening its link, coming back to its study, and counting for
  "Copy a link". A smaller stone and "Find me a puzzle" get no notice, since they took 0.2 seconds at most.
- The wait is longest when the blows fell along one line. Sixty stones of eight such blows took 0.85
  seconds at the median, on a machine that opens the link above in 0.25. **The longest wait measured was
  3.2 seconds,** for a reload of the slowest of them. With the processor slowed four times, it was 9.

### Easing off

- "Ease off" can be pressed once for each crack, from a player's blow with Stream or Flood until that
  crack has sealed, and never for the sea's blows. At any other time while the stone is being made, it's
  there but can't be pressed.
- Before any crystal has grown, it gives just the vein that Trickle would have. Later, the crystals at
  each place grow from then on at the pace that a trickle has there, so the sooner it's pressed, the
  more solid the vein. Crystals grow in whole ticks, so of two presses that make almost the same vein,
  the later can come out ahead by a sliver, which was at most about 0.1% on 400 stones.
- A place where a crack only grazes the rim can't grow any slower, so the branch beyond it may keep a
  larger gap. That was so on 1 of 6,000 stones, whose vein still gained as a whole.
- The crack seals when it would have, and until then the page says "The flow eases to a trickle." It
  says so with the sea on too, and gives way only to the help for aiming by the keys.
- It can't be pressed while the page asks whether to discard the stone.
- It moves no crack and changes no older vein. It leaves the chosen mineral, the chosen flow and the
  sea's switch as they are, and the flow buttons choose only for the next blow.
- A link, a reload and a replay all give the vein as it was eased off, though a replay's captions don't
  mention it. A link that was copied before the press has the vein as it would have been.

### Sending, keeping and opening a stone

- A link or a reload gives the very same stone, on any screen and in every later version of the page.
  So the same blows must always make the same veins, rings and verdicts.
- "Copy a link" works on any stone with two veins or more, and leaves it as it was. The link holds the
  healed stone in at most 300 letters and digits, and the same stone always has the same link. If the
  browser won't copy it, it's shown. While the stone is being made, the page also counts its crossings
  and the orders that fit.
- The browser keeps one stone: the latest that was a player's or was studied, other than a link's. One
  that was being made comes back healed, with its mineral and flow, the sea off and no question open. A
  study has its list and its tries, and a polished slab has its verdict. A stone that was discarded or
  replaced stays gone. If the browser won't save, the page says so and plays on.
- With two tabs, the stone that a player last struck or studied is kept. Moving a vein, checking and
  giving up all count as studying. The sea's blows, a choice of mineral or flow, easing off and a
  discard only count while that tab's stone is the kept one. If another tab has gone on to study that
  very stone, only the discard counts.
- "Back to my stone" goes to the kept stone, even in a tab that had another. So a link that's pasted
  into that tab replaces its stone with no question, as a reload would.
- A link begins a study, and never opens on its answer. The last link's unfinished study resumes, with
  its list as the player left it, and a finished one begins afresh.
- Opening a link, sound or damaged, asks nothing and never loses the kept stone. "Back to my stone"
  returns to it, and takes the place of "New stone" and "Find me a puzzle". Leaving a link's stone takes
  the link out of the address.
- A link that's cut short, has a character changed or describes an impossible stone is damaged, and so
  is one with fewer than two veins. The page says so, takes it out of the address, and goes on as it
  would with no link there. So one that's pasted over another link's stone leaves that stone. The notice
  goes at the next press.
- The browser's Back and Forward leave a link's stone and open it again.

### Known limits

- In a knot, a ring that can hardly be read can refuse an order. That was so on 1 of 390 stones of eight
  veins, and on none of the smaller ones.
- "Find me a puzzle" in another tab replaces the kept stone with no question.
- A row that's moved by the keys but not dropped jumps back at a check, which counts as a try.
- A flood that's eased off just too late is said to have gaps, though they're too small to see.
- "Link copied" and its counts stay up briefly after the hand-over, where the friend can read them.

## The code

It's all in site/src. Start with stone.stet, where a blow becomes an episode: fracture.stet runs the
cracks, feed.stet sets their rates of growth, and vein.stet heals them. game.stet has what the players
can do, panel/ has the controls, and draw/ has the shaders, beginning with picture.stet. code.stet
gives a link's format, keeper.stet chooses the stone to keep, and keeping.stet saves it.

Nothing in the stone is ever moved or painted over. To find what's at a point, both the game and the
shader close the cracks again, youngest first, until the point falls inside one. That's what offsets
the old veins, keeps the loupe sharp, and lets a replay start anywhere.

The search for crossings runs as Wasm, where it works on four stretches of a crack at once. The scripts
in test/ play the built page on the real clock, and need Node and Chromium.

The page uses Stet's look, its icons, widgets/dialog, widgets/toasts and extra/sortable. It leaves out
these parts:

- extra/zoomable enlarges markup, which would blur a canvas. It and extra/gestures also take the drag
  that aims a blow.
- widgets/toasts says that a link was copied, but not that one is damaged or that the browser won't
  save. Those have to go when they stop being true, and a toast can't be taken back.
- widgets/shortcuts is for commands across a page, and the only keys here belong to the canvas.
