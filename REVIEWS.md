# Reviews

## 2027-01-09, at 9cd73a7 (after the broom)

I read the rules, the session and the views, and tried the broom on a session, in a test's browser, and in Chromium on `stet run`. I tried strokes that cross the lanes, lap the ring and double back, paused and running, and a press held for 30 seconds. I also tried the keys, a pinch with one finger on a panel, a canceled touch, 40 random steps, and a lost GPU, a zoom, a new window and Start over in the middle of a stroke. I looked at the card and the toolbar in the three phone sizes, and at 1:1 in two of them. Every account that I read balanced, and nothing panicked. I had no real phone or GPU.

Below, a place is (radius, turns), as `point` in viewer.tests takes it, and the pointer goes straight from one to the next. Each case begins with the first sky at 960 by 600.

### Bugs

**1. A stroke that doubles back throws ice to the far side of its track, and even off the ring.**

- **Input:** Pause and press 5. In one press, scrub through (340, 0.7), (340, 0.8), (320, 0.8), (320, 0.7), (300, 0.7), (300, 0.8), (280, 0.8) and (280, 0.7). Read the account, and go on to (255, 0.7) and (255, 0.8).
- **Right:** Those last two moves lose nothing. The patch is over 55 lanes from the outer edge, and over 80 on the last move. Its nearer side is inward, where there's plenty of room. The ticket says that ice "heaps up close beside the patch, straight inward or outward, whichever is nearer", and README.md that it goes "to the nearer side of the patch and that track together".
- **Seen:** "Drifted away" goes from 5,352,395 to 42,728,132. That ice is gone for good.
- **A smaller input, far from any edge:** On a paused session, sweep through (260, 0.43), (260, 0.47), (240, 0.47) and (240, 0.43). At 0.45 turns the last move widens the bare track from 245–270 to 225–270, so all of its ice is nearer the inner side. But most of it jumps the track, and the ice from radius 273 outward grows from 8,174,846 grains to 10,000,106. In the page's picture, such a stroke thickens the heap on the far bank.

**2. A choice made just after a press changes what that press does, if no frame has come between them.** This needs slow frames, so it's unlikely on a fast GPU. I saw it in Chromium on `stet run`, where the software GPU took half a second for a frame. A test's browser runs a frame after every step, so it hides this.

- **Input:** Pause, hide the labels and press 2. Hold the mouse down at (294, 0.88), and press 5 a tenth of a second later. Or press 5, click at (294, 0.92) and let go, and press 2 a tenth of a second later.
- **Right:** The first pours amber, as in the ticket's case 7. The second sweeps and pours nothing, since it began and ended with the broom.
- **Seen:** The first sweeps, and pours nothing. The second adds 5,233,185 to "Grains poured". With three frames between the press and the key, both are right.

### For the owner to decide

README.md allows each of these.

- **Should a stroke keep its track bare while the world runs?** It spares only cells with no grains at all, and collisions soon put a few in. On a running session, sweep back and forth between 0.7 and 0.8 turns at radii 260, 245 and 230, in 0.4 seconds each. At 0.76 turns, radii 264 to 268 end with 136,000 to 273,000 grains a cell, where the usual depth is 100,000. They have at most 4,000 if the stroke ends after its first pass, and none if the world is paused.
- **Should the broom lose ice over an edge that it hasn't reached?** A paused stroke from (220, 0.4) to (320, 0.4) pushes a heap ahead of it, and loses 16 million grains, though its patch stops 19 lanes short of the edge.
- **Should the grey marker be in sight when 1:1 is first followed?** The moon and its collar hide it until it drifts clear, so while paused the card's key names a marker that can't be seen. At 780 by 360 the card also covers Pan and both markers at that moment.

## 2027-01-09, at 630d5b3 (all but the broom)

The review above covers the broom, so I tried the rest, mostly in Chromium on `stet run`, with drawing off between pictures so that frames came quickly. I tried catching and dropping moons, the list by mouse, finger and keys, dragging every label, the grey marker at every ratio and orbit, and pouring at several speeds. I also tried double clicks, a mouse and a finger together, two fingers on one spot, and about 20 sizes of window. The first sky ran for 29 minutes of the world's time, and six of the heaviest moons for 23. The account always balanced, and nothing panicked. The touch screen was Chromium's emulated one, and I had no real GPU.

Each case begins with the first sky, paused, at 960 by 600 unless it says otherwise. A place is (radius, turns) as above, unless it's called a pixel. The bugs are numbered on from those above, which are still open.

### Bugs

**3. A shaky tap removes a moon that's near the planet's edge.**

- **Input:** Click at pixel (592, 238), which places Janus at orbit 145, just right of the planet. Press there again, slip 2 pixels to the left, and let go.
- **Right:** Janus stays in the sky. README.md says of a moon that "a drop on the planet removes it but a shaky tap doesn't".
- **Seen:** Janus is removed, and there's no undo.
- **Elsewhere:** At 390 by 780, tap at (140, 0.75), in front of the planet, and tap there again with a slip of 4 pixels left and 2 up. That moon is removed too. On a session, a slip of 1 pixel toward the planet removes Pan from its own orbit of 232, at 74 or 106 degrees.

**4. On a phone, scrolling the list of moons changes a moon's orbit.**

- **Input:** At 390 by 780 with a touch screen, tap Add moon. The list says "1 more below". Put a finger at pixel (259, 623), on Pan's orbit slider but well clear of its knob, and swipe straight up by 66 pixels.
- **Right:** The list scrolls, and no moon changes. The page invites that swipe, and the sliders take up about half of each row.
- **Seen:** The list scrolls, and Pan jumps from orbit 232 to 476, with all its gaps. The same swipe from Pan's name only scrolls.

**5. A held moon that's far from the planet is removed if the view changes before it's let go.**

- **Input:** Click at (380, 0.5) to place Janus, and zoom in there by 15 notches of the wheel. Drag the sky until Janus is in the middle of the window. Hold the mouse down on it, zoom out by 15 notches, and let go without moving.
- **Right:** Janus stays at orbit 380. README.md says that "a moon is removed only if both it and the pointer are on the planet when it's let go".
- **Seen:** Until the release Janus is drawn at orbit 380, outside the ring and 250 pixels from the planet's edge. Then it's removed.
- **Also by a key:** Click at (148, 0.75) to place Janus, hold the mouse down on it, press V, and let go after two seconds. It's drawn clear of the planet, and is removed.

**6. A mouse that isn't pressed takes over a finger's gesture.** This needs both, as on a laptop with a touch screen.

- **Input:** Hide the labels, choose Start with no ice, and leave the mouse at (300, 0). Hold a finger still at (300, 0.5), and nudge the mouse by one pixel. Or hold a finger on Mimas, move the mouse to the planet's middle, and lift the finger.
- **Right:** Ice lands only under the finger, and Mimas stays at orbit 432, since the finger never moved and the mouse was never pressed.
- **Seen:** A line of ice is poured from the finger to the mouse, across both sides of the ring, and "Grains poured" goes from 19 million to 161 million. Mimas is removed.

**7. A slider loses key presses that come faster than frames.**

- **Input:** Focus Pan's orbit slider, and hold Right for 30 presses, at 30 a second.
- **Right:** The orbit goes from 232 to 262.
- **Seen:** It ends at 261 with 38 frames a second, at 251 with 19, and at 242 with 10. I slowed the frames for the last two.

### For the owner to decide

- **Should the grey marker always be on a lane whose meetings scatter?** It's 8 lanes off, as asked, but that lane may nearly keep time too. Set Pan's orbit to 221, and follow Pan 4:3. The twelve grey circles overlap in one clump of 30 degrees, while the card says that "scattered ones cancel". They're also within 45 degrees for 4:3 at orbits 213 and 228, and for 1:1 at 206, 257 and 308.
- **Should a quicker stroke pour more than a slower one?** On a session with no ice, at 60 frames a second, pour from (180, 0.4) to (348, 0.4). At 6 lanes a frame that's 27 million grains, and at 7 it's 136 million, which reaches the brim. Chromium showed a like jump.
- **Should a pinch move a moon if one finger lands on a slider?** At 390 by 780, with one finger on the ring and the other on the middle of Mimas's orbit slider 0.05 seconds later, spreading them took Mimas from 432 to 228. README.md says that a pinch changes only the view, but doesn't say what a finger on a panel may do.
- **Should the toolbar be in reach in a very small window?** At 480 by 320 or 533 by 320 with a touch screen, only its top 9 pixels show while the list is open, and the page doesn't scroll. With six moons it's also out of sight at 480 by 270, which is a common screen zoomed to 400%. The tests leave those sizes out on purpose.
- **Should a held key flip its switch just once?** Holding P pauses and resumes at every repeat, so where it ends is luck.
