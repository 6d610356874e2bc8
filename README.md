# The Sandwich's Long Way Down

This is a web page for doodling. You shade a picture with a soft brush, and one unbroken tube winds through it, from a mouth to an exit, packing tightly wherever you made it dark. You can send a sandwich down the tube, and save the line for a pen plotter, for a patient colorist or as a poster.

It's made of HTML and SVG, and written in Stet. Stet's pages are experimental, and this one has only been tried in Chromium.

## Try it

You need Stet, and Node 22.15 or later. Start the page from this folder:

    stet run

1. Open http://127.0.0.1:8080. On your first visit you'll see a cat made of pink tube, and under it "8.31 m of tube" and "4,490 points".
2. Press **Plump**, and then **Whale**. The cat becomes a whale in a thicker tube, with "4.74 m of tube" and "1,318 points".
3. Press **Swallow a sandwich**. A bulge travels from the mouth to the exit, and leaves a yellow trail.
4. Press **Save**, and then **For a pen plotter**. Your browser downloads long-way-down-plotter.svg. Open it, and you'll see the whale as one thin black line, 240 by 180 mm.

Press Ctrl+C in the terminal to stop the page.

## Make your own

- Start from a blank sheet, an example or a photo. You can choose a photo, drop it anywhere on the page, or paste it while the sheet has the focus. It stays in your browser.
- Drag on the sheet to **Shade**, **Lighten** or **Erase**. Size runs from 8 to 120. Strength runs from 10 to 100, and the eraser doesn't use it.
- Move the **mouth** or the **exit** by dragging its marker, or by choosing its tool and clicking.
- **Squint** to see the picture as if from across the room, or look at just the line, the points or the shading.
- Press **Paper** to make it bigger than "Picture only". Choose A4, Letter or A3, and from 1 to 4 pages across, with as many down. You can then save any page in any of the three kinds, or print all of a colorist's or a poster's. Once paper is chosen, the Save menu leads there too.
- To put a colorist's or a poster's pages together, trim each one's top and left at the marks, and glue it over its neighbors' strips. Rule both cuts and number the page's back first, since the first cut takes off a mark for the second, and the page's number goes too.

The keyboard button lists the keys.

## What's proved, in brief

Stet's prover has shown that these hold for every doodle, after every edit:

- The route visits every point exactly once, and the middle of the tube never crosses itself.
- A darker gray never gets fewer points, and erased paper has none.
- No stroke, new picture or change of thickness moves the mouth or the exit.
- A sandwich travels the whole length of the tube.
- A picture that's saved whole has exactly the tube's line, and a plotter's pages have every bit of it once.

The controls, the look of the page and of Print, and how well the tube shows the picture from a distance are only tested. So are reading a photo and saving to the browser's storage. The rules below give the detail, and [Limits](#limits) says where the page falls short.

## The rules

Here the *line* is the middle of the tube, a *leg* is one straight bit of it, and the *ends* are the mouth and the exit. *Beside an end* means within two tube widths of it. The sheet is 960 by 720 pixels, and its shading is kept in *cells* that are 4 pixels wide.

What's proved holds even in the middle of a stroke. But these are only tested, wherever a rule relies on them:

- The examples are only tested, and so is reading a photo. Apart from a photo's tones, the proofs start from the shading that's on the sheet.
- The controls are only tested. That covers passing on each move of each pointer, which tool is held and which marker was pressed, the keys, the timers, and what each button does.
- How the line is shown is only tested. That covers its scale, its place on the paper, its widths and colors, the dots, and all of Print.
- That planning the route and cutting it into pages ever finish is only tested. Untangling is proved to finish.

### The line

These are proved, in drawing.stet, route.stet, tube.stet, crossings.stet and walls.stet:

- The route goes from the mouth, through each of the points once, to the exit, and the line passes through them all.
- Neither the route nor the line ever crosses, touches or runs back over itself. The arithmetic is exact.
- The line keeps 5 pixels from the edge, apart from the ends, which can't be put nearer than 10.
- A wall stands between each end and every other stretch, unless the page gives up. That is, no other stretch comes within a tube's width of an end, though two ends that are beside each other may join. This is checked at each edit, and the line is given detours until it holds, up to 64 of them.

These are only tested:

- The page never has to give up on a wall. In 110,000 awkward placings, it needed 9 detours at most.
- The route is short, and two stretches of the tube don't usually run together.
- The whole tube stays on the paper, since 5 pixels is more than half of its width.

### The points

These are proved, in scatter.stet, sites.stet and drawing.stet:

- A sheet of one gray gets a black sheet's points times its darkness squared, rounded up. Wherever any picture is that gray, it has just the points that such a sheet would have there.
- The points beside an end make room for its wall. They're left out, and aren't counted, until it leaves.
- At one thickness, a point only comes where the paper gets darker or an end leaves, and only goes where it gets lighter or an end arrives.
- Shading within 10 pixels of the edge gets no points.

These are only tested:

- The points are evenly spread, so that each region gets its share.
- From a distance the tube reproduces the shading. If blank is 0 and black is 100, each 20 mm square away from the edge is within 20 of its shading, and within 4 on average. That's tested on a ramp, the examples and some strokes.

### The brushes and the eraser

These are proved, in gesture.stet, brush.stet, shading.stet, doodle.stet and studio.stet:

- The eraser leaves blank paper and no points wherever its ring has been, including the straight way between two places of the pointer.
- A dab of a brush or a sweep of the eraser changes only the cells that its ring reaches. Moving an end or changing the thickness changes none. Any edit may rewind the line anywhere on the sheet, though.
- Shade never lightens, Lighten never darkens, and each changes the paper at its tip if it can.
- However many moves come at once, the brush or the eraser is taken to each place in order. Together they make at most one edit, so the line isn't wound for each.
- A hand that trembles within 2 pixels of where it pressed, or of where a quick move ended, adds no more shading.

These are only tested:

- Shade and Lighten are soft, and work along the pointer's way by how far they go, so rubbing back and forth counts. A hand that creeps to a halt and then trembles may be counted for those first few pixels, once.
- The same movement leaves the same shading and points however quick it is, though the line through them may differ. How soon the picture catches up has only been timed by hand.

### The ends

These are proved, in gesture.stet, doodle.stet, drawing.stet and app.stet:

- The line starts in the mouth's pixel and ends in the exit's.
- A drag moves only the end whose tool is held, or else whose marker was pressed, and puts it where the pointer says. No stroke, new picture or change of thickness moves either end.

These are only tested:

- A press on the paper beside a marker brushes. Where the markers overlap, the exit is on top.
- The arrow keys move the end that has the focus. Undo, Redo, Escape and another tab's drawing bring the ends along with the rest of the doodle.

### Photos

A photo is first scaled to the sheet's cells. These are proved of those cells, in photo.stet:

- The lightest tone becomes blank and the darkest becomes black, however little they cover, and the rest are spread evenly between. A photo whose tones span less than 15% of the way from white to black is taken as it is.
- No two tones change places, or come closer by as much as one of the 255 steps of darkness.
- A clear pixel has the tone that it would have on white.

These are only tested:

- The browser does the scaling, which blends details that are smaller than a cell. Each cell's color is then read and put in its place on the sheet.
- The margins beside a photo that doesn't fill the sheet stay blank, and don't affect its tones. They're rounded up to whole cells, though even the thinnest photo gets one row or column.

### The sandwich

These are proved, in trip.stet and track.stet:

- It starts at the mouth, moves along the line at its pace, and comes out only at the exit.
- It skips none of the line, whatever is edited. An edit behind it sends it back to where the old and new lines part, and no farther.

That it's told of each edit is only tested, and so are its bulge and its trail.

### Undo, reloads and tabs

These are proved, in snapshots.stet, keeping.stet and studio.stet:

- A drawing that was noted for Undo, or kept in the browser, comes back with the same shading, ends, thickness and line.
- If a kept line doesn't fit its doodle, the doodle still comes back, with a line that keeps the rules above.
- An open page only gives up its sheet and its Undo for a kept doodle that could be read.

These are only tested:

- Undo goes back 60 steps, and Redo goes forward again. A step is anything that changes the doodle or just its line, as dragging an end away and back may.
- The browser keeps your doodle, even if you leave in the middle of a stroke. So it's there with the same files after a reload, in a second tab and when the browser is opened again. A crash of the browser has only been tried by hand.
- A doodle that any earlier version kept still opens. If its line is missing or damaged, a new one is wound.
- Tabs share one doodle, so drawing in one replaces the others' picture and clears their Undo.

### On a phone

Either way up, the whole sheet fits on the screen. There's always room beside it, or above or below it, for a thumb to scroll without drawing. This is only tested.

### Saved files and paper

These are proved, in path_data.stet, picture_file.stet, paper_choice.stet, grid.stet and paper.stet:

- The path that's written for the screen, and for each "Picture only" file, has exactly the line's points. A file draws only that line, and a poster's background. The plotter's has it once. The proof uses our own account of how SVG is read (path_reading.stet), and a program that opens a file may round its numbers.
- Choosing paper never changes the doodle or its line.
- On paper the sheet is cut into equal parts, numbered from 1, row by row. Each is centered on its page, as large as fits with a margin of 15 mm.

These are only tested:

- The screen is given the current line.
- As "Picture only" a file is 240 by 180 mm. The tube and the pen grow with the paper, and every length that you're told is at the finished size. A page with no tube still counts.
- Choosing paper isn't a step for Undo, and doesn't move the sandwich. The browser keeps the choice, and tabs share it. If it's missing or damaged, it's "Picture only".
- Print gives the same pages as the files. The tests compare each page's shapes with its file's, and read the pages and their sizes from Chromium's PDF.

### A plotter's pages

These are proved, in cutting.stet, grid.stet and page_file.stet:

- Each bit of the line is on just one page, inside that page's part. Whatever lies exactly along a join belongs to the page below it or to its right.
- The pages on both sides of a join share the very point of the cut, which may be a 16,381st of a pixel off the line each way.
- A page's file draws only its own pieces, in the order and direction that the sandwich travels. The pen lifts only to change page.

### A colorist's or a poster's pages

These are proved, in paper.stet, page_picture.stet, page_file.stet and margin.stet:

- The space for a page's picture is its part, with a *strip* of 3 mm past just the sides that have a neighbor, and the corner between two such strips. It never runs off the sheet.
- A page's file has stretches of the line, with every leg that comes within 5 pixels of that space. So two pages that overlap both have every leg in the overlap.
- The space for each mark in the margin is clear of the picture, its strips and the other marks, and is over 5 mm from the paper's edge. Any trimming mark is in line with the edge of the page's own part.
- A page names just its real neighbors, and has arrows just for the ends that are in its own part. An end that's on a join belongs to the page below it or to its right. The arrows in the top and left margins are for the mouth, and those in the bottom and right are for the exit.

These are only tested:

- Pages show the same thing wherever they overlap, and make the whole picture when they're trimmed and put together. The tests lay every page of the cat over the whole picture, for each paper and number across.
- The picture and a poster's background stop at a strip's outer edge, and the tube stays open there. The page has nothing else there.
- Each mark is drawn inside its space, so those beside a strip are farther out and a little smaller. A page has all eight trimming marks and its own number, and each arrow is named and lines up with its end.
- The Paper dialog says how to trim and glue just when one of these two kinds is chosen, and there's more than one page.

## Limits

- The tube may cross blank paper on its way from one dark place to another.
- Away from the ends, a leg that's hemmed in can come so close to another that their insides run together, and it looks like a junction. That's in about one random doodle in a hundred.
- A thin pen drawing makes a poor photo, since its lines are narrower than a cell and get few points.
- A photo that's slow to open can replace a picture that you chose after it.
- One glint, or one black speck, may keep a dull photo dull, since it counts as the lightest or darkest tone.
- A quick stroke relies on the browser to list the moves that it merged while the page was busy. Chromium only does so on https or localhost. Without that list, the brush goes straight between the places that it hears of.
- A trembling finger can shade on a phone. The 2 pixels that a tremble is allowed are the sheet's, which may be less than one of the screen's.
- Undo doesn't outlast a reload.
- A dark high-contrast theme makes the paper black.
- The browser's own Print doesn't give the pages, so use the one in the Paper dialog.
- Print tells the browser the paper's size, with no margins. If the browser or the printer scales the pages anyway, set it to 100%. It hasn't been tried on a real printer or plotter.
- The exit is a 16,381st of a pixel inside its pixel. So if it's on a join, and the tube arrives from above or from the left, the plotter's next page has a piece that's only a dot.
- The claims in app.stet, studio.stet and paper_choice.stet rely on Stet's experimental model of pages.

## For the next programmer

    stet run --watch        # serves the page, and rebuilds it as you edit
    stet test               # runs the tests, some of them in Chromium. --scripts also drives the built site
    stet prove              # proves the claims
    stet release            # writes the site to site/dist
    slow/slow_strokes.sh    # checks that slow strokes take the same points as the quick ones in test/

The code is in site/src, and each file begins by saying what it's for. Long proofs are in proofs/ there, and what the tests share is in helpers/.

A press and its moves become edits in gesture.stet. Each edit then goes through five stages, which took about 20 ms for the cat, and about 60 ms for a dark sheet with the fine tube, on the machine that the page was built on.

1. **Scatter.** There are 16,000 fixed sites, ranked so that any number of the first are evenly spread. The darker the paper, the further down the ranking its points go (sites.stet, scatter.stet).
2. **Plan.** New points are woven into the last route, which is then shortened round the change (winding.stet, planner/).
3. **Untangle.** Wherever two legs cross, the loop between them is reversed (route.stet). Each point has a tag, which places it inside its pixel so that no three are ever in line (tags.stet, sheet.stet). So a reversal always shortens the route (proofs/route.stet).
4. **Steer.** A leg that passes over an end is given a detour round an extra point, called a post, and the route is untangled again (steering.stet). A post isn't one of the picture's points, and isn't counted.
5. **Curve.** Each leg is bent into a curve, which tightens or sways aside to leave room for its neighbors. Any that would cross, or open into an end, is pulled straight again (bends.stet, tube.stet).

The tube comes from the route and the thickness alone, so only the order of the points is kept with the doodle. It's checked as it's read, and any order that keeps the rules is used. A change to steering or to the curves would change everyone's kept line a little.

The page's state is in studio.stet, toolbox.stet, sandwich.stet, paper_choice.stet and save_and_print.stet, and its markup is in views/.

The three kinds of file are in kinds.stet. picture_file.stet writes the whole picture, and page_file.stet writes one page. A plotter's line is really cut (cutting.stet), while a colorist's or a poster's runs on past its strips and is clipped (page_picture.stet). Print draws that same picture into the page (views/printout.stet), since showing an SVG file there would need one of Stet's opt-outs.

### Stet's parts

The page uses the look, icons, dialog, menus, shortcuts, toasts, tooltips, uploads and extra/undo. The drop zone from uploads only covers what's inside it, so the window takes the files that are dropped off the sheet. The page leaves out extra/zoomable and extra/gestures, since they take a drag to mean panning, and here a drag is a brush stroke. The picture of the pages is meant to be seen whole, so it doesn't zoom either. The paper and the kind are rows of buttons, like the page's other settings, and not widgets/tabs, since they have no panels of their own.
