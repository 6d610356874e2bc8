# Reviews

## 2027-01-09, at 11794e2

Two bugs, both in opening a photo. Places are in the sheet's pixels, and the thickness is Fine.

### Bugs

**1. A picture's black details vanish when they're a small part of it. A smiley comes out as a solid disc.**

- Input: choose "Your photo", and a white 960 by 720 PNG with a yellow (#ffcc00) disc of radius 300 at (480, 360). On it are black eyes of radius 50 at (370, 280) and (590, 280), and a black smile, 24 wide, which is the arc of radius 170 round (480, 380) from 0.5 to π − 0.5 radians.
- Right answer: a light face with dark eyes and a dark smile. SPEC.md says that darker regions receive more points, and that the tube reproduces the shading. The yellow is 23% dark, and the eyes are 100%.
- What it did: one evenly packed disc of 6,450 points, with no face and no notice. Within 45 pixels of an eye's middle there are 160 points, and within 45 of (480, 420), which is plain yellow, there are 144. With eyes of radius 70 and nothing else changed, those counts are 160 and 6, and the picture has 1,235 points.

**2. On a clear background, a picture's lightest color is left out, even if it's a dark one.**

- Input: a clear 960 by 720 PNG with two blocks of 360 by 400. A dark red one (#c00000) has its top left corner at (80, 160), and a black one at (520, 160).
- Right answer: both blocks, with the red a little looser, by the same rules. The red is 77% dark, and the same picture on white gives both, with 5,565 points.
- What it did: only the black block, with 3,474 points and no notice. The red block is blank paper. The smiley above, on a clear background, loses its whole face and keeps only the eyes and the smile.

### For the owner to decide

- **The tube can look as if it crosses itself,** as README.md's Limits say. On a blank sheet with the opening brush, drag straight from (550, 540) to (380, 480), and save for a colorist. At (464, 493) two insides run together, and make a junction with a closed loop. At least 18 of 2,500 random doodles of up to three such strokes had a junction.
- **Trimming as the page says takes off marks that are still needed.** The first cut removes one of the second cut's two marks, and the picture runs on past that line, so there's nothing else to rule it by. The page's own number and the Mouth arrows are cut off too. Nothing says to rule both lines and number the back first.
- **A doodle that's been replaced can be lost for good.** Draw, press Planet and reload, and Undo is empty. Nothing asks first, and a saved SVG file is refused as a photo, so it can't be opened again. A press of "Blank sheet" in a second tab also empties the first tab's sheet and its Undo, and only the second tab can undo it.

### What was tried, and held

All of it was the built site in Chromium, apart from the search for junctions.

- 209 random doodles, with 1,254 strokes and moves of the ends, at all thicknesses. A separate check found no crossing, and each point on the line once. The line was the same after the reloads of a quarter of them.
- A black sheet, erased across and changed in thickness, where nothing took over 0.4 s. Both ends in one corner pixel. Strokes off the edge, Escape, Undo and Redo, two fingers on a phone, and edits with a sandwich on its way.
- Photos of text, stripes and rings, of 1 by 1, 8,000 by 4 and 4,000 by 3,000 pixels, a JPEG that's stored on its side, and files that are empty or cut short.
- Two tabs, with one in mid-stroke, frozen or brought back by Back. A reload in mid-stroke, a kept copy that's cut short, and killing the browser.
- Every paper and number across, with the mouth on a corner of four pages. The plotter's pieces stay in their parts and add up to the length that's told. The poster's strips and its place on the paper are right, and Print gives the right number of pages. In dark mode, its PDF has no dark background.

Not tried: another browser, a real printer or a plotter.

## 2027-01-09, at f84bc14

Two more bugs, both in how a hand meets the sheet. The code hasn't changed since the review above, so its bugs still stand. Places are in the sheet's pixels, and the thickness is Fine.

### Bugs

**1. On a dark sheet, a quick stroke doesn't go where the pointer went. The eraser misses points on its way, and takes others that it never passed over.**

- Input: choose "Your photo" and an all-black 960 by 720 PNG, and then Erase at size 12. Drag once round the circle of radius 200 about (480, 360), in one second. Send its 125 moves 8 ms apart, as a mouse does, and don't wait for the page between them.
- Right answer: a blank ring. SPEC.md says that erased regions lose their points, and README.md that a quick stroke is as dark as a slow one. When the same moves are sent slowly, all 605 points within 10 pixels of the circle go, and none that's over 19 from it.
- What it did: it erased a rough polygon, and another one each time. In five tries, 80 to 178 of the 605 points stayed, and 56 to 184 that were over 19 pixels from the circle went.
- A corner is cut off too. At size 36, erase a V from (280, 160) to (480, 560) to (680, 160), in 0.4 s. Of the 66 points within 30 pixels of its tip, 58 to 66 stayed, where a slow stroke leaves none.
- So is a rub. With Lighten at size 36 and strength 10, rub 60 pixels either side of (480, 360), eight times in two seconds. That took 150 to 170 points, where a slow rub takes 195.
- The opening cat was nearly right at full speed. With Chromium's processor slowed four times, to stand for a phone, such a circle about (480, 400) left 121 of its 353 points.

**2. On a phone that's held sideways, one flick leaves every control out of reach, and trying to scroll back draws on the doodle.**

- Input: open the page on a touch screen of 844 by 390. The tools are below the sheet, so flick up to reach them, from (400, 120) to (400, 10) on the screen. Then swipe down to go back.
- Right answer: there's always something to scroll by, or a control in view. No owner would want a swipe for Undo to spoil the picture more.
- What it did: the page came to rest with the sheet, which is 820 by 615, covering the screen from top to bottom. A swipe in the middle added 139 points to the cat, and didn't scroll. Swipes in the 12-pixel margins shaded too, at 10, 6 and 3 pixels from the screen's edge. Only one at 1 pixel from the edge scrolled.

### For the owner to decide

- **Dragging an end away and back loses the line, with no Undo,** as README.md's rules say. On the opening cat, drag the mouth to (476, 372) and back to (76, 72), in ten steps each way. Undo stays off, and 7 of the 16 colorist's pages on A4 are now different. Someone who has printed or colored some of them isn't told.
- **A pen drawing comes out as a scribble.** A face in black lines 6 wide, on a white PNG of 2,400 by 1,800, gets 59 points and can't be recognized. There's no notice.
- **On a phone, a finger that barely trembles does shade.** README.md's 2 pixels are the sheet's, which is under one pixel of a screen that's 390 wide. A press gave 17 points, and 60 wobbles of one screen pixel either way made that 78.
- **The browser's own Print doesn't give the pages,** until the dialog's Print has been pressed. With A4 and 2 across chosen and the dialog open, it gave two Letter pages in place of the four.
- **A photo that's slow to open replaces a later choice.** Choose a JPEG of 12,000 by 9,000 and press Whale at once. The whale appears, and then the photo takes its place.
- **In a dark high-contrast theme the paper is black,** so the picture is a negative, and the Line view can hardly be seen.

### What was tried, and held

All of it was the built site in Chromium, with its own emulation of a phone.

- The shortcuts with the focus on a slider, on a control that has just been disabled, in the Paper dialog and with Caps Lock. The Size slider after Back.
- 65 steps, then Undo 60 times and Redo 60 times, with the very same line at each.
- 120 single clicks on the cat. None changed the line over 150 pixels away, and Undo restored it each time. A sandwich's whole trip, with reduced motion.
- The same photo twice, a WebP, a tall photo, one of 108 megapixels, and good and bad files dropped on the Paper dialog.
- Seven awkward pictures, such as a checkerboard, rays and noise, at each thickness and with the mouth moved into them. Each point was on the line once, and no step took over 0.5 s.
- Print twice, after a change of paper, and with a large minimum font size. Saving 16 pages in quick succession.

Not tried: another browser, a real phone, a stylus, a printer or a plotter.
