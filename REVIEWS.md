# Reviews

## 2027-01-09, at 9cd73a7 (after the broom)

I read the rules, the session and the views, and tried the broom on a session, in a test's browser, and in Chromium on `stet run`. I tried strokes that cross the lanes, lap the ring and double back, paused and running, and a press held for 30 seconds. I also tried the keys, a pinch with one finger on a panel, a canceled touch, 40 random steps, and a lost GPU, a zoom, a new window and Start over in the middle of a stroke. I looked at the card and the toolbar in the three phone sizes, and at 1:1 in two of them. Every account that I read balanced, and nothing panicked. I had no real phone or GPU.

Below, a place is (radius, turns), as `point` in viewer.tests takes it, and the pointer goes straight from one to the next. Each case begins with the first sky at 960 by 600.

### Bugs

**1. A stroke that doubles back throws ice to the far side of its track, and even off the ring.**

- **Input:** Pause and press 5. In one press, scrub through (340, 0.7), (340, 0.8), (320, 0.8), (320, 0.7), (300, 0.7), (300, 0.8), (280, 0.8) and (280, 0.7). Read the account, and go on to (255, 0.7) and (255, 0.8).
- **Right:** Those last two moves lose nothing. The patch is over 55 lanes from the outer edge, and over 80 on the last move. Its nearer side is inward, where there's plenty of room. The ticket says that ice "heaps up close beside the patch, straight inward or outward, whichever is nearer", and README.md that it goes "to the nearer side of the patch and that track together".
- **Seen:** "Drifted away" goes from 5,352,395 to 42,728,132. That ice is gone for good.
- **A smaller input, far from any edge:** On a paused session, sweep through (260, 0.43), (260, 0.47), (240, 0.47) and (240, 0.43). At 0.45 turns the last move widens the bare track from 245–270 to 225–270, so all of its ice is nearer the inner side. But most of it jumps the track, and the ice from radius 273 outward grows from 8,174,846 grains to 10,000,106. In the page's picture, such a stroke thickens the heap on the far bank.

**2. A choice made just after a press changes what that press does, if no frame has come between them.** This needs slow frames, so it's unlikely on a fast GPU. I saw it in Chromium on `stet run`, where the software GPU took half a second for a frame. A test's browser runs a frame after every step, so it hides this.

- **Input:** Pause, hide the labels and press 2. Hold the mouse down at (294, 0.88), and press 5 a tenth of a second later. Or press 5, click at (294, 0.92) and let go, and press 2 a tenth of a second later.
- **Right:** The first pours amber, as in the ticket's case 7. The second sweeps and pours nothing, since it began and ended with the broom.
- **Seen:** The first sweeps, and pours nothing. The second adds 5,233,185 to "Grains poured". With three frames between the press and the key, both are right.

### For the owner to decide

README.md allows each of these.

- **Should a stroke keep its track bare while the world runs?** It spares only cells with no grains at all, and collisions soon put a few in. On a running session, sweep back and forth between 0.7 and 0.8 turns at radii 260, 245 and 230, in 0.4 seconds each. At 0.76 turns, radii 264 to 268 end with 136,000 to 273,000 grains a cell, where the usual depth is 100,000. They have at most 4,000 if the stroke ends after its first pass, and none if the world is paused.
- **Should the broom lose ice over an edge that it hasn't reached?** A paused stroke from (220, 0.4) to (320, 0.4) pushes a heap ahead of it, and loses 16 million grains, though its patch stops 19 lanes short of the edge.
- **Should the grey marker be in sight when 1:1 is first followed?** The moon and its collar hide it until it drifts clear, so while paused the card's key names a marker that can't be seen. At 780 by 360 the card also covers Pan and both markers at that moment.
