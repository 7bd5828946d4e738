# Reviews

## 2027-01-09, at 557ab59

One small bug, on phones. I found no wrong verdict, wrong ledger or panic, and no stone was lost except
as README.md's rule for two tabs allows.

### What I tried

- **The rules.** 2,000 stones of two to eight veins, struck anywhere, on the rim, in one knot and almost
  in parallel. Each came back the same from its code, its ledger added up, and every trickle was solid.
  In 3,000 presses of "Ease off", none fed a gap that had been sealed off, made a vein less solid or
  moved the tick in which it sealed. On 2,830 more stones I compared the rings with the slow model.
- **The built page, in Chromium.** 50 links gave the same count of rings and the same mineral in veins
  as they do outside a browser. I also tried double clicks on the buttons that change the screen, Back
  and Forward over sound and damaged links, storage that's full or blocked, two tabs, dragging rows by
  touch and by the keys, windows from 360 to 1,600 wide, and 11 sessions of random steps.
- **Not tried:** a real GPU, a real phone, or any other browser.

### Bug: on a phone, the answer to "Check this order" is given out of sight

- **Input.** On a touch screen of 390 by 780, open README.md's link of eight veins. Scroll the panel
  until the seventh and eighth veins show, which takes about 85 pixels. Press "Check this order" with a
  wrong list. Then do the same with calcite, pyrite, quartz, chrysocolla, carnelian, malachite, azurite
  and amethyst.
- **Right answer.** The player sees "Not yet. At the red ring the … cuts the …", and then "Right, after
  2 tries! …". Those are the only words that say whether the order was accepted, and a study of seven or
  eight veins has to be scrolled to be seen whole.
- **What it did.** Both were above the top of the panel, with no part of them showing. The polished
  slab's screen opened still scrolled, on a cut-off "What really happened", so solving the puzzle looks
  the same as giving up. Scrolling back up shows them.
- It happens with six veins too. Scroll to the foot of the first screen, where the ledger and the sea's
  switch are, and press "Find me a puzzle". The study opens with its instructions out of sight, and so is
  the "Not yet" that follows.

### For the owner to decide

1. **A stone that's struck again and again along one line freezes the page.** After eight full drags
   from the same point in the same direction, "Hand it to a friend" took 3 to 9 seconds, where a found
   puzzle takes 0.2. Each reload of that study takes as long, and so does its link: 9 seconds for the
   slowest, or 38 with the processor slowed four times. Nothing says that the page is busy. A second
   click 1.5 seconds into the wait landed on "Check this order", which spent the friend's first try and
   gave away a crossing.
2. **In a knot, an order can be refused for a ring that can hardly be read.** README.md names this gap.
   It decided which orders fit on 1 of my 390 stones of eight veins, and on none of the smaller ones. On
   [that stone](http://127.0.0.1:8080/#AIEEDNJFPQGGMQKWEKG4DNB3PFAD5FTNHYNFV2QHOC2EOAAIIH64JJ2BDE6KUQACKDVT4GELEQQ3BBHMAAJMDL66I675MSRTX3R33LZ7QAAAAMNDQBWQDWWBHSYMHQLE2EFD742UEY7XTTX3GRCQ32AABZBCCCXNX4JHDGV7VH35EPOYXMGTD4V24IAACQMSFMVMD2GY4M7WNRRDH5MIOCYRRXBFIAAWIHYRT2WB2LK4HQCGRHAD35OIMQ3KN3UAAAPMD67ESBA522EAYAJ5XCB7IAAAANSEEKGUVZ4MVU),
   "Crossing 21 of 27: amethyst and pyrite" has only specks of amethyst beside the pyrite, even in the
   loupe. On 4 of the 390 the model saw a deciding crossing that has no ring, which you've allowed.
3. **"Find me a puzzle" in another tab replaces a player's kept stone, and neither tab says so.** Open
   two tabs, strike five veins in one, and find a puzzle in the other, which asks nothing. The first
   still shows its five veins, but a reload there gives the puzzle, and they're gone. That follows your
   rule for two tabs, though the same button asks first in the stone's own tab.
4. **A vein that's been moved by the keys but not dropped isn't where it seems to be.** Press Space on a
   row's handle and Down twice, and then click "Check this order". The row jumps back, and the old order
   is checked and counted as a try.

## 2027-01-09, a second look, at cae2287

One bug, which loses the kept stone on a slow touch screen. The program hasn't changed since the review
above, so I looked where that didn't.

### What I tried

- **The built page, in Chromium.** Double taps by touch, with the processor slowed too. Phones on their
  side, short windows, windows from 1 to 9,000 pixels wide, and forced colors. Drags that end on the
  panel or outside the window, moving rows by Tab and the arrows or by two taps, and the replay's slider.
  The page under a folder and with a query, and Back to it from another page.
- **Time.** Over half an hour of the sea's work, sped up, left the script's memory level. With the clock
  30 days on, the picture was still sound.
- **Links in other browsers.** Opening the link of eight veins calls none of the browser's own sine,
  arctangent or the like, and making those wrong changed neither its count of rings nor its ledger.
- **Easing off.** 1,000 floods, each eased off before its crystals grew and again just after.
- **Not tried:** a real GPU, a real phone, or any other browser.

### Bug: a double tap on "Back to my stone" can throw that stone away

- **Input.** On a touch screen of 390 by 780, strike a new stone three times. Press "Hand it to a friend",
  "Give up" and "Show me", so that the kept stone is a polished slab. Open README.md's link, and solve it
  or give up. Then tap "Back to my stone" twice, 0.2 seconds apart.
- **Right answer.** The polished slab comes back, and is still kept. README.md says that opening a link
  "never loses the kept stone" and that "Back to my stone" returns to it. A double click with a mouse did
  just that, every time.
- **What it did.** The second tap pressed "New stone", which comes up in the same place. The page showed a
  bare stone and asked nothing. The kept stone was gone from the browser's storage, and a reload gave one
  of the sea's.
- **How often.** It takes a slow device, where the page is busy for about half a second after the first
  tap. On the software GPU it happened in 1 of 3 tries, and in 5 of 5 with the drawing skipped. With no
  GPU, a slab of eight veins was lost with the processor slowed ten times, but not six.
- **The same double tap does other harm.**
  - If the kept stone is still being made, it presses "Hand it to a friend", and the stone can never be
    struck again. That was seen with three veins on the software GPU, with the drawing skipped.
  - If it's a study, it presses "Check this order", which spends a try and gives away a crossing. So does a
    double tap on "Hand it to a friend". Both were seen with six ordinary veins, no GPU and the processor
    slowed only four times, so they don't need the long freeze of the first review.

### For the owner to decide

1. **A flood that's eased off just too late is said to have gaps that nobody can see.** Of 1,000 floods
   eased off 0.17 seconds into their growth, 615 ended with "… and shut in gaps that will never fill". In
   521 of those, no place had more than 0.5% of its width open, which is drawn as solid. To see one, put
   `#AIBECSSR3EAAJQ4WAAAAAAAAAA74AAAAHXGMZTIAAAAAAAKCAAAAAAAAAAAAAPOMZTGT7AAAAAAAAAAAYONYT2I` in the
   address and give up. The quartz's gaps come to 0.025 mg of 9,489.
2. **In a short window, the footer hides the list of veins.** On a phone on its side, a study opens with
   one whole row in sight at 844 by 390, and none at 667 by 331, though the panel can be scrolled. At 1,366
   by 625, Tab goes to the eighth vein while it's behind the footer, and the panel doesn't scroll to it.
3. **A tap on the loupe's glass can strike the stone that's hidden under it.** At 390 by 780, tap just
   inside the top of the glass. A mineral is spent on a place that the player couldn't see.
4. **"Link copied. 3 crossings, and 1 order fits." stays up for a few seconds after "Hand it to a friend".**
   That tells the friend how many answers there are, which a study otherwise keeps back. On a phone it also
   covers the study's instructions.
