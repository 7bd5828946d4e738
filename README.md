# Veins That Heal the Rock

A dark stone lies at the edge of the sea. Strike it, and cracks run out, cutting through strong old
veins and turning to split weak ones. The stone parts and slips, water flows in, and crystals grow
from both walls until the crack seals. Then someone else works out what happened first.

    stet run    # serves it at http://127.0.0.1:8080, for a browser that has WebGPU

- **Watch.** At first the sea does the striking, one stone after another.
- **Strike.** Tap the stone, or drag to set the line and the force of the blow. Each of the eight
  minerals feeds one crack. A trickle fills it solid, and a flood chokes it and leaves gaps.
- **Look closer.** The loupe follows the pointer. The arrow keys move it too, and Enter strikes there.
- **Hand it to a friend,** who drags the veins into order. A wrong order is shown a crossing that
  speaks against it. If you're alone, ask the page to find you a puzzle.
- **See the truth.** The slab is polished and replays its history, which you can pause and scrub.

## The rules that it keeps

### Proved

- **Mineral supplied equals mineral in veins plus mineral left over.** That holds for each vein at
  every tick, and for the totals that the panel is given. (vein.stet, playback.stet)
- **A sealed-off gap gets no more.** A place in a crack grows if and only if the whole way to it
  from the blow is open. It grows from both walls, except perhaps in the tick that closes it. A later
  episode never adds to an older vein, even where it breaks into a gap. (vein.stet, stone.stet)
- **Every crack seals.** Growth comes to an end with the mouth closed, the supply never runs out
  first, and crystals never outgrow their crack. (vein.stet)
- **The younger vein cuts the older.** At any point of the slab, the vein that the game finds is the
  youngest that passes there. The geometry that says whether one passes is only tested. (crack.stet)
- **An ordering is accepted if and only if it names each episode once and agrees with all the
  crossings that were found.** So the true order is never refused, and a wrong one is only shown a
  crossing that it has backward. Finding the crossings is only tested. (puzzle.stet, study.stet)
- **Strength decides a deflection.** A weaker vein or a shallower angle never makes one less likely,
  and the strongest veins turn no crack. That cracks follow this rule is only tested. (minerals.stet)

### Only tested

- Where cracks run, how they move the stone, and that those of one blow never cross each other.
- That the crossings which are found can be seen, and that a plainly cut vein isn't missed.
- That a replay grows the same veins, and the count of orders that fit.
- The picture and the page. The shader has its own copy of the walk from the youngest vein to the
  oldest, which no proof covers. Page tests look in the picture for the crack, the fluid, the
  crystals, gaps, slip, a crossing, the rings, the loupe, the polish and the beach.

It has only been run on Chromium's software GPU, so its frame rate on a real one hasn't been measured.

### Where the brief was silent

- Mineral enters a crack only where the blow fell, even if the crack reaches the slab's edge.
- A crossing is visible if the younger vein shows there with the older on both sides of it, which
  includes a vein that splits another lengthwise. Each pair of veins gets one ring, at its boldest
  crossing, and only the ringed crossings count.
- A blow that lands while the last crack is still healing finishes that one at once.

## The code

It's all in site/src. Start with stone.stet, where a blow becomes an episode: fracture.stet runs the
cracks, feed.stet sets their rates of growth, and vein.stet heals them. game.stet has what the players
can do, panel/ has the controls, and draw/ has the shaders, beginning with picture.stet.

Nothing in the stone is ever moved or painted over. To find what's at a point, both the game and the
shader close the cracks again, youngest first, until the point falls inside one. That's what offsets
the old veins, keeps the loupe sharp, and lets a replay start anywhere.

The page uses Stet's look, its icons and extra/sortable. It leaves out these parts:

- extra/zoomable enlarges markup, which would blur a canvas. It and extra/gestures also take the drag
  that aims a blow.
- widgets/shortcuts is for commands across a page, and the only keys here belong to the canvas.
