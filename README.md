# The Sandwich's Long Way Down

Shade a picture with a soft brush, and one unbroken tube winds through it, from a mouth to an exit, packing tightly wherever you made it dark. Then feed it a sandwich.

It's a web page of HTML and SVG, written in Stet. Stet's pages are experimental, and this one has only been tried in Chromium.

    stet run --watch        # serves it at http://127.0.0.1:8080, and needs Node 22.15 or later
    stet test               # runs the tests, some of them in Chromium. --scripts also drives the built site
    stet prove              # proves the claims
    stet release            # writes the site to site/dist
    slow/slow_strokes.sh    # checks that slow strokes take the same points as the quick ones in test/

## Using it

- **Shade, Lighten and Erase** by dragging on the sheet. The same movement leaves the same shading and points however quick it is, though the line through them may differ. Shade and Lighten work by how far the brush goes, so rubbing back and forth counts. A hand that trembles within 2 pixels of one place adds nothing. Start from a blank sheet, an example or a photo, which you can choose or drop anywhere on the page. It stays in your browser.
- **Move the mouth and the exit** by dragging their markers, or by choosing their tool and clicking. A press on the paper beside a marker brushes. Where the markers overlap, the exit is on top. Each end has a wall between it and every other stretch of the tube. To make room, the points within two tube widths of it are left out, and aren't counted, until it leaves. Two ends that are that close to each other may join.
- **On a phone,** either way up, the whole sheet fits on the screen, and there's always room beside it, or above or below it, for a thumb to scroll without drawing.
- **Swallow a sandwich,** and watch the bulge go down.
- **Squint** to see the picture as if from across the room, or look at just the line, the points or the shading.
- **Save** an SVG file for a pen plotter, a colorist or a poster. As "Picture only" it's 240 by 180 mm.
- **Choose paper** to make it bigger: A4, Letter or A3, and from 1 to 4 pages across, with as many down. There you can save any page in any of the three kinds, or print all of a colorist's or a poster's, and the Save menu leads there too. Every length that the page gives is at the finished size. A colorist's or a poster's pages overlap, so trim each one's top and left at the marks, and glue it over its neighbors' strips. Rule both cuts and number the page's back before you trim it, since the first cut takes off a mark for the second, and the page's number goes too.

Undo goes back 60 steps, and the keyboard button lists the keys. The browser keeps your doodle, even if you leave in the middle of a stroke. If that copy is cleared or damaged, a page that's open keeps what it has. After a reload, when the browser is opened again and in a second tab, it has the very same line, and so the same files. If the kept line is missing or damaged, or doesn't fit its doodle, a new one is wound through the doodle.

## The rules, and what's proved

What's proved holds after every edit, even in the middle of a stroke. Here the *line* is the middle of the tube, a *leg* is one straight bit of it, and the *ends* are the mouth and the exit. *Beside an end* means within two tube widths of it. The shading is kept in cells that are 4 pixels wide.

These gaps are shared by several rules, so the table doesn't repeat them:

- **The examples, and reading a photo, are only tested.** Apart from a photo's tones, the proofs start from the shading that's on the sheet.
- **The controls are only tested.** That covers passing on each move of each pointer, which tool is held and which marker was pressed, the keys, the timers, and what each button does.
- **How the line is shown is only tested.** That covers its scale, its fit on a phone, its place on the paper, its widths and colors, the dots, and all of Print.
- **That the work finishes is only tested,** for planning the route and for cutting it into pages. Untangling is proved to finish.

| Rule | What's proved | Where the proof stops | Files |
|-|-|-|-|
| Every point is visited exactly once | The route goes from the mouth, through each of the shading's points once, to the exit, and the tube passes through them all. Points that are beside an end are left out. | That the route is short is only tested. | drawing, route, tube |
| It never crosses itself | Neither the route nor the line ever crosses, touches or runs back over itself. The arithmetic is exact. | The tube has width, so two stretches can still run together (see Limits). That they usually don't is only tested. | crossings, geometry, route |
| A wall stands between each end and every other stretch | No other stretch of the line comes within a tube's width of an end, though two ends that are beside each other may join. This is checked at each edit, and the line is given detours until it holds. | It gives up after 64 detours, and then an end could be open. That it never needs so many is only tested. In 110,000 awkward placings, the most was 9. | walls, steering, tube, drawing |
| It stays on the paper | The line keeps 5 pixels from the edge, apart from the ends, which can't be put nearer than 10. | That 5 pixels is more than half of each tube's width is only tested. | sheet, sites, tube, drawing |
| Darker regions get more points | A sheet of one gray gets a black sheet's points times its darkness squared, less those beside an end. At one thickness, a point only comes where the paper gets darker or an end leaves, and only goes where it gets lighter or an end arrives. | That the points are evenly spread, so that each region gets its share, is only tested. | scatter, drawing |
| Erased regions lose theirs | The eraser leaves blank paper and no points wherever its ring has been, including the straight way between two places of the pointer. | Only at the shared gaps. | sweep, shading, gesture, drawing |
| A brush acts along the whole way that the pointer went, and nowhere else, at any speed | However many moves come at once, the eraser sweeps from each place to the next and changes nothing else, and a soft brush is taken to each place in order. They make at most one edit, so the line isn't wound for each. | That the browser hands over every place, where a soft brush's dabs fall on that way, and that a quick stroke leaves just what a slow one does are only tested. How soon the picture catches up has only been timed by hand. | gesture, doodle, studio |
| An edit changes no other shading | A dab of the brush or a sweep of the eraser changes only the cells that its ring reaches. Shade never lightens, Lighten never darkens, and each changes the paper at its tip if it can. Moving an end or changing the thickness leaves the shading alone. | An edit may rewind the line anywhere on the sheet. A brush's softness is only tested. | shading, doodle, drawing |
| Opening a photo never brings two of its tones closer together, or swaps them | Among the photo's cells, no two tones change places, or come closer by as much as one of the 255 steps of darkness. The lightest becomes blank, the darkest black and the rest are spread evenly, unless it's nearly all one tone. A clear pixel has the tone that it would have on white. | The browser scales the photo to the cells first, which blends details that are smaller than one. That is only tested, and so are reading each cell's color, putting it in its place on the sheet, and the margins. | photo |
| Rubbing shades, and a tremble doesn't | A pointer that stays within 2 pixels of where it was pressed, or of where a quick move ended, adds no more shading. | That a rub or a stroke does shade, and how much, is only tested. A hand that creeps to a halt and then trembles may be counted for those first few pixels, once. | brush |
| The ends stay put | The tube starts in the mouth's pixel and ends in the exit's. A drag moves only the end whose tool is held, or else whose marker was pressed, and puts it where the pointer says. No brush stroke, new picture or change of thickness moves either. | The arrow keys are only tested. So are Undo, Redo, Escape and another tab's drawing, which bring the ends along with the rest. | gesture, doodle, drawing, app |
| From a distance the tube reproduces the shading | Wherever the paper is some gray, it has just the points that a whole sheet of that gray would have there, and the tube goes through all but those beside an end. | How dark that looks is only tested, on a ramp, the examples and some strokes. If blank is 0 and black is 100, each 20 mm square away from the edge is within 20 of its shading, and within 4 on average. | drawing, scatter |
| A sandwich travels the whole length | It starts at the mouth, moves along the line at its pace, and comes out only at the exit. It skips none of the line, whatever is edited. An edit sends it back no farther than where the old and new lines part. | That it's told of each edit, and its bulge and its trail, are only tested. | trip, track |
| What's drawn and saved is that line | The path that's written for the screen, and for the three "Picture only" files, has exactly the line's points. A file draws only that line, and a poster's background. The plotter's has it once. | That the screen is given the current line is only tested. The proof uses our own account of how SVG is read, and a program that opens a file may round its numbers. | path_data, path_reading, printing |
| A doodle that's kept comes back with the very same line | What's kept reads back with the same shading, ends, thickness and line. If the kept line doesn't fit, the doodle still comes back, with a line that keeps the rules above. An open page only gives up its sheet and its Undo for a kept doodle that could be read. | When it's saved and loaded, and a copy that can't be read, are only tested. A crash of the browser has only been tried by hand. | keeping, drawing, route, studio |
| After any step that changed the line, Undo brings back the very same line | Going back to a noted drawing gives the same shading, ends, thickness and line. | That each such step is noted, and that Undo and Redo go back to the right one, are only tested. | drawing |
| A plotter's pages have every bit of the line exactly once | Each bit is on just one page, inside that page's part of the sheet. The pages on both sides of a join share the very point of the cut. A page's file draws only its own pieces, in order, and the pen lifts only to change page. | A cut may be a 16,381st of a pixel off the line, each way. | cutting, grid, runs, page_files |
| A colorist's or a poster's page shows its part and its strips | The space for its picture runs 3 mm past just the sides that have a neighbor, and never off the sheet. Its file has every leg that comes within 5 pixels of that space, and none that isn't the line's. So two pages that overlap both have every leg in the overlap. | That they look the same there is only tested, by laying every page of the cat over the whole picture, for each paper and number across. So is the rest of the drawing: that it stops at the strips' edges with the tube open, the poster's background, and that nothing else covers it. | paper, page_files, printing |
| A part is as large as fits, and the marks keep clear | The parts are equal, numbered row by row and centered on their pages, with 15 mm as the narrower margin. The space for each mark is clear of the picture and the other marks, and over 5 mm from the paper's edge. Any trimming mark is in line with the part's edge. A page names just its real neighbors, and has arrows just for the ends that are on it. | That each mark is drawn inside its space, that all eight trimming marks are there, and that an arrow lines up with its end are only tested. So are the page's own number, the words by an arrow, and the sizes and lengths that you're told. | paper, grid, margin |
| Choosing paper never changes the doodle or its line | The code that chooses the paper and the pages across can't edit, restore or replace the drawing. | That it leaves Undo and the sandwich alone, and that the choice is kept, are only tested. | print_shop |

These are rules too. They're only proved as far as the table says.

- Once a photo has been fitted to the sheet's shading, its lightest tone becomes blank and its darkest becomes black, however little they cover, and the tones between are stretched evenly. A photo whose tones span less than 15% of the way from white to black is taken as it is.
- A picture with clear parts comes out as it would on white. The margins beside a photo that doesn't fill the sheet stay blank, and don't affect its tones. They're rounded up to whole cells, though even the thinnest photo gets one row or column.
- An edit behind the sandwich sends it back to where the change begins, so that it misses none of the tube.
- Tabs share one doodle, so drawing in one replaces the others' picture and clears their Undo.
- Shading within 10 pixels of the edge gets no points.
- A step that changes only the line, as dragging an end away and back may, is a step like any other for Undo and Redo. One that changes nothing at all isn't.

And on paper:

- The sheet is cut into equal parts, numbered from 1, row by row. Each is centered on its page, as large as fits with a margin of 15 mm, and the tube and the pen grow with it. A page with no tube still counts.
- A plotter's page has its pieces of the line and nothing else, in the order and direction that the sandwich travels. The pen lifts only at a join. Whatever lies exactly along a join, and an end that's on one, belongs to the page below it or to its right.
- A colorist's or a poster's page shows its part of the picture, and runs on for 3 mm of paper past each side that has a neighbor, and into the corner between two such strips. The tube stays open at a strip's outer edge. Wherever two pages overlap, they show the same thing.
- Its margin has trimming marks in line with its own part, its number and its neighbors'. Arrows in the top and left margins point to the mouth, and in the bottom and right to the exit. An end that's only in a strip gets none. No mark covers the picture, a strip or another mark, or is within 5 mm of the paper's edge, so the marks beside a strip are farther out and a little smaller.
- Trimmed at the marks and put together, the pages are the line that's on the sheet. On a plotter's, every bit of it is there exactly once, and none is outside its page's part.
- The Paper dialog says how to trim and glue while a colorist's or a poster's pages are chosen, and there's more than one. It doesn't for a plotter's, which have no strips.
- Choosing paper never changes the doodle or its line, isn't a step of Undo, and doesn't move the sandwich. The browser keeps the choice, and tabs share it. If it's missing or damaged, it's "Picture only".

For Print, the tests compare each page's shapes with its file's, and read the pages and their sizes from Chromium's PDF. The claims about the whole page, in app.stet, studio.stet and print_shop.stet, rely on Stet's experimental model of pages.

## Limits

- The tube may cross blank paper on its way from one dark place to another.
- Away from the ends, a leg that's hemmed in can come so close to another that their insides run together, and it looks like a junction. That's in about one random doodle in a hundred.
- A thin pen drawing makes a poor photo, since its lines are narrower than a cell and get few points.
- A photo that's slow to open can replace a picture that you chose after it.
- One glint, or one black speck, may keep a dull photo dull, since it counts as the lightest or darkest tone.
- A quick stroke relies on the browser to list the moves that it merged while the page was busy. Chromium only does so on https or localhost. Without that list, the brush goes straight between the places that it hears of.
- A trembling finger can shade on a phone. The 2 pixels that a tremble is allowed are the sheet's, which may be less than one of the screen's.
- Undo doesn't outlast a reload.
- A dark high-contrast theme makes the paper black.
- The browser's own Print doesn't give the pages, so use the one in the Paper dialog.
- Print tells the browser the paper's size, with no margins. If the browser or the printer scales the pages anyway, set it to 100%. It hasn't been tried on a real printer or plotter.
- The exit is a 16,381st of a pixel inside its pixel. So if it's on a join, and the tube arrives from above or from the left, the plotter's next page has a piece that's only a dot.

## How it works

The code is in site/src, and each file begins by saying what it's for.

1. **Scatter.** There are 16,000 fixed sites, ranked so that any number of the first are evenly spread. The darker the paper, the further down the ranking its points go (sites.stet, scatter.stet).
2. **Plan.** New points are woven into the last route, which is then shortened round the change (planner/).
3. **Untangle.** Wherever two legs cross, the loop between them is reversed (route.stet). Each point is placed inside its pixel so that no three are ever in line (sheet.stet), and so a reversal always shortens the route (proofs/route.stet).
4. **Steer.** A leg that passes over an end is given a detour round an extra point, called a post, and the route is untangled again (steering.stet). A post isn't one of the picture's points, and isn't counted.
5. **Curve.** Each leg is bent into a curve, which tightens or sways aside to leave room for its neighbors. Any that would cross, or open into an end, is pulled straight again (bends.stet, tube.stet).

All five run each time that the browser reports the brush, once for all the moves since the last time. On the machine that it was built on, that took about 20 ms for the cat, and about 60 ms for a dark sheet with the fine tube.

The tube comes from the route and the thickness alone, so only the order of the points is kept with the doodle. It's checked as it's read, and any order that keeps the rules is used. A change to steering or to the curves would change everyone's kept line a little.

A press and its moves become edits in gesture.stet, and the sandwich's rules are in trip.stet. The page's state is in studio.stet, toolbox.stet, sandwich.stet and print_shop.stet, and its markup is in views/.

On paper, grid.stet divides the sheet and paper.stet sizes each part and its strips. A plotter's line is really cut (cutting.stet), while a colorist's runs on past its strips and is clipped (page_files.stet). Print draws the same shapes into the page (views/printout.stet), since showing an SVG file there would need one of Stet's opt-outs.

## Stet's parts

It uses the look, icons, dialog, menus, shortcuts, toasts, tooltips, uploads and extra/undo. The drop zone from uploads only covers what's inside it, so the window takes the files that are dropped off the sheet. It leaves out extra/zoomable and extra/gestures, since they take a drag to mean panning, and here a drag is a brush stroke. The picture of the pages is meant to be seen whole, so it doesn't zoom either. The paper and the kind of print are rows of buttons, like the page's other settings, and not widgets/tabs, since they have no panels of their own.
