# Reviews

## 2027-01-09, at 11794e2

Two bugs, both in opening a photo. Places are in the sheet's pixels, and the thickness is Fine.

### Bugs

**1. A picture's black details vanish when they're a small part of it. A smiley comes out as a solid disc.**

- Input: choose "Your photo", and a white 960 by 720 PNG with a yellow (#ffcc00) disc of radius 300 at (480, 360). On it are black eyes of radius 50 at (370, 280) and (590, 280), and a black smile, 24 wide, which is the arc of radius 170 round (480, 380) from 0.5 to π − 0.5 radians.
- Right answer: a light face with dark eyes and a dark smile. SPEC.md says that darker regions receive more points, and that the tube reproduces the shading. The yellow is 23% dark, and the eyes are 100%.
- What it did: one evenly packed disc of 6,450 points, with no face and no notice. Within 45 pixels of an eye's middle there are 160 points, and within 45 of (480, 420), which is plain yellow, there are 144. With eyes of radius 70 and nothing else changed, those counts are 160 and 6, and the picture has 1,235 points.

**2. On a clear background, a picture's lightest color is left out, even if it's a dark one.**

- Input: a clear 960 by 720 PNG with two blocks of 360 by 400. A dark red one (#c00000) has its top left corner at (80, 160), and a black one at (520, 160).
- Right answer: both blocks, with the red a little looser, by the same rules. The red is 77% dark, and the same picture on white gives both, with 5,565 points.
- What it did: only the black block, with 3,474 points and no notice. The red block is blank paper. The smiley above, on a clear background, loses its whole face and keeps only the eyes and the smile.

### For the owner to decide

- **The tube can look as if it crosses itself,** as README.md's Limits say. On a blank sheet with the opening brush, drag straight from (550, 540) to (380, 480), and save for a colorist. At (464, 493) two insides run together, and make a junction with a closed loop. At least 18 of 2,500 random doodles of up to three such strokes had a junction.
- **Trimming as the page says takes off marks that are still needed.** The first cut removes one of the second cut's two marks, and the picture runs on past that line, so there's nothing else to rule it by. The page's own number and the Mouth arrows are cut off too. Nothing says to rule both lines and number the back first.
- **A doodle that's been replaced can be lost for good.** Draw, press Planet and reload, and Undo is empty. Nothing asks first, and a saved SVG file is refused as a photo, so it can't be opened again. A press of "Blank sheet" in a second tab also empties the first tab's sheet and its Undo, and only the second tab can undo it.

### What was tried, and held

All of it was the built site in Chromium, apart from the search for junctions.

- 209 random doodles, with 1,254 strokes and moves of the ends, at all thicknesses. A separate check found no crossing, and each point on the line once. The line was the same after the reloads of a quarter of them.
- A black sheet, erased across and changed in thickness, where nothing took over 0.4 s. Both ends in one corner pixel. Strokes off the edge, Escape, Undo and Redo, two fingers on a phone, and edits with a sandwich on its way.
- Photos of text, stripes and rings, of 1 by 1, 8,000 by 4 and 4,000 by 3,000 pixels, a JPEG that's stored on its side, and files that are empty or cut short.
- Two tabs, with one in mid-stroke, frozen or brought back by Back. A reload in mid-stroke, a kept copy that's cut short, and killing the browser.
- Every paper and number across, with the mouth on a corner of four pages. The plotter's pieces stay in their parts and add up to the length that's told. The poster's strips and its place on the paper are right, and Print gives the right number of pages. In dark mode, its PDF has no dark background.

Not tried: another browser, a real printer or a plotter.
