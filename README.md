# The Sandwich's Long Way Down

Shade a picture with a soft brush, and one unbroken tube winds through it, from a mouth to an exit, packing tightly wherever you made it dark. Then feed it a sandwich.

It's a web page of HTML and SVG, written in Stet. Stet's pages are experimental, and this one has only been tried in Chromium.

    stet run --watch    # serves it at http://127.0.0.1:8080, and needs Node 22.15 or later
    stet test           # runs the tests, some of them in Chromium. --scripts also prints a PDF
    stet prove          # proves the claims
    stet release        # writes the site to site/dist

## Using it

- **Shade, Lighten and Erase** by dragging on the sheet. Shade and Lighten work by how far the brush goes, so rubbing back and forth counts, and a quick stroke is as dark as a slow one. A hand that trembles within 2 pixels of one place adds nothing. Start from a blank sheet, an example or a photo, which you can choose or drop anywhere on the page. It stays in your browser.
- **Move the mouth and the exit** by dragging their markers, or by choosing their tool and clicking. A press on the paper beside a marker brushes. Where the markers overlap, the exit is on top. Each end has a wall between it and every other stretch of the tube. To make room, the points within two tube widths of it are left out, and aren't counted, until it leaves. Two ends that are that close to each other may join.
- **Swallow a sandwich,** and watch the bulge go down.
- **Squint** to see the picture as if from across the room, or look at just the line, the points or the shading.
- **Save** an SVG file for a pen plotter, a colorist or a poster. As "Picture only" it's 240 by 180 mm.
- **Choose paper** to make it bigger: A4, Letter or A3, and from 1 to 4 pages across, with as many down. There you can save any page in any of the three kinds, or print all of a colorist's or a poster's, and the Save menu leads there too. Every length that the page gives is at the finished size. A colorist's or a poster's pages overlap, so trim each one's top and left at the marks, and glue it over its neighbors' strips.

Undo goes back 60 steps, and the keyboard button lists the keys. The browser keeps your doodle, even if you leave in the middle of a stroke. If that copy is cleared or damaged, a page that's open keeps what it has. After a reload, when the browser is opened again and in a second tab, it has the very same line, and so the same files. If the kept line is missing or damaged, or doesn't fit its doodle, a new one is wound through the doodle.

## The rules, and what's proved

The page holds one `Drawing`, and what's proved of it holds after every edit, even in the middle of a stroke. A proof is about calls that return. The shading is kept in cells that are 4 pixels wide.

| Rule | What's proved | Where the proof stops | Files |
|-|-|-|-|
| Every point is visited exactly once | The route has the mouth, each of the shading's points once, the exit, and nothing else. The one exception is that it leaves out the points that are beside an end, which is within two tube widths. The curved tube passes through all of the route's points. | That the planner finishes is only tested. It and the curves give advice, which can't break a rule. | drawing, route, tube |
| It never crosses itself | A walk along the route, or along the tube's center line, is never in the same place twice. So neither crosses, touches or runs back over itself, or has a piece with no length. The arithmetic is exact. Untangling always ends, wherever the points are. | It says nothing about the tube's walls. Away from the ends, that there's a wall between two stretches is only tested, on the examples, even grays and some strokes, and it isn't always so (see Limits). | crossings, geometry, route |
| A wall stands between each end and every other stretch | Take a circle round each end, as far out as the tube is wide. Once the line has left the mouth's it never comes back, and once it's in the exit's it never leaves. Ends that are beside each other may use each other's. This is checked at each edit, by code that's proved, and the line is steered round posts until it holds. | Steering gives up after 64 posts, and then an end could be open. That it never needs so many is only tested. In 110,000 awkward placings, the most was 9. That the circle is the width that's drawn is only tested too. | walls, steering, tube, drawing |
| It stays on the paper | Every point of the line is at least 5 pixels from the edge, apart from the ends, which a gesture puts at least 10 from it. | That 5 pixels is more than half of each tube's width is only tested. | sheet, sites, tube, drawing |
| Darker regions get more points | A sheet of one gray gets a black sheet's points times its darkness squared, rounded up, less those beside an end. Counting those, each darker gray gets strictly more, from 8 out of 255. At one thickness, a point only comes where the paper gets darker or an end leaves, and only goes where it gets lighter or an end arrives. | That the sites are evenly spread, so that each region gets its share, is only tested. | scatter, drawing |
| Erased regions lose theirs | The eraser leaves blank paper and no points wherever its ring has been, including all of the straight way between two places of the pointer. | That the page gives the pointer's true place, and makes the edit for each move, is only tested. | sweep, shading, gesture, drawing |
| An edit changes nothing else | A dab or a sweep changes only the cells that its ring reaches. Shade never lightens, Lighten never darkens, and each changes the paper at its tip unless that's already black or blank. Moving an end leaves the shading alone, and all the points but those beside it, and changing the thickness leaves the shading. | How soft a brush is, and that a soft stroke's dabs lie along the pointer's path, are only tested. | shading, doodle, drawing |
| Rubbing shades, and a tremble doesn't | However long the pointer stays within 2 pixels of where it was pressed, or of where a quick move ended, it leaves no dab. The count of how far it has gone is never more than a tremble behind it, and no dab is owed for any of that way. | That the count is the true length of a rub, a circle or a straight stroke is only tested. A hand that creeps to a halt and then trembles can't be told from one that's creeping on, so those first few pixels may be counted, once. | brush |
| The ends stay put | The tube starts in the mouth's pixel and ends in the exit's. A drag moves only the end whose tool is held, or else whose marker was pressed, and puts it where the pointer says, at least 10 pixels from the edge. A stroke that starts on the paper never moves either. No edit that's made outside a gesture can. | The browser says which marker was pressed. That, which tool the page says is held, the arrow keys, and keeping each pointer to its own gesture are only tested. So are Undo, Redo, Escape and another tab's drawing, which bring the ends along with the rest. | gesture, doodle, drawing, app |
| From a distance the tube reproduces the shading | Wherever the paper is some gray, the tube goes through each point that a whole sheet of that gray would have there, unless that's beside an end, and the route has no others. | The ink between the points is only tested, on a ramp, the examples and some strokes. In 20 mm squares away from the edge, and on a scale where blank is 0 and black is 100, its tone is within 20 of the shading's, and within 4 on average. | drawing, scatter |
| A sandwich travels the whole length | It starts at the mouth, and each frame moves it along the line by its pace. Through any edits, it has traveled all of the line that's behind it, and it comes out just when that's the whole line, at the exit. An edit sends it back no farther than the last point that the old and new lines begin with. | The timers that drive it, that it's told of each edit, and the bulge and the trail that are drawn are only tested. | trip, track |
| What's drawn and saved is that line | The path's text reads back as exactly the line's points, on the page and in all three files. After its title a file has only that line, and a poster's paper. The plotter's has it once. | "Reads back" is by path_reading.stet, our own account of SVG's paths. That the page passes the tube's line, the scale, the widths and the dots are only tested. A program that opens a file may round its numbers. | path_data, printing |
| A doodle that's kept comes back with the very same line | Its JSON reads back with the same shading, ends, thickness and line. Whatever order of points is kept, the doodle comes back, with a line that keeps all of the rules above. When what's kept changes, the sheet and Undo are only given up for a doodle that could be read. | When it's saved and loaded, a line or a doodle that can't be read, and that a line which doesn't fit is wound afresh, are only tested. A crash of the browser has only been tried by hand. | keeping, drawing, route, studio |
| A plotter's pages have every bit of the line exactly once | The line with its cuts goes along each leg of the sheet's line in turn, and never back. A cut is within a 16,381st of a pixel of it each way, and the pages on both sides share that point. Each bit is in just one piece, which is inside its page's part and not along its bottom or its right side. The pen lifts only to change page. After its title, a page's file has only its own pieces, in order. | That cutting finishes is only tested. So are the transform that puts a part on its paper, the pen's width, and that a button saves the page that it names. | cutting, grid, runs, page_files |
| A colorist's or a poster's page shows its part and its strips | The room for its picture runs 3 mm past just the sides that have a neighbor. The area of the sheet that's taken for it fills that room at the page's scale, and never runs off the sheet. Its file has a wall and an inside for every leg that comes within 5 pixels of that area, and its stretches are all from the sheet's line. So where two pages overlap, both have every leg that could be seen there. | That they draw those legs in the same place is only tested, by laying every page of the cat over the whole picture, for each paper and number across. So are the clipping, and so that a cut tube stays open, the poster's background, the widths, and that nothing else is drawn over the picture. | paper, page_files, printing |
| A part is as large as fits, and the marks keep clear | The parts are equal and numbered row by row. Each has a centered frame of the sheet's shape, whose narrower margin is 15 mm. The room that's given to a mark doesn't touch the frame, a strip or another's, and is more than 5 mm from the edge. Any trimming mark is in line with an edge of the frame. A side has an arrow just when its end is on that page, and names just the page that adjoins it. | That each mark is drawn inside its room, where an end comes on paper, that all eight trimming marks are there, the page's own number and the words by an arrow are only tested. So are the sizes and lengths that you're told, and the sentence on gluing. | paper, grid, margin |
| Choosing paper never changes the doodle or its line | The code that chooses the paper and the pages across can't edit, restore or replace the drawing. | That the buttons do nothing else, that Undo and the sandwich are left alone, and keeping the choice are only tested. | print_shop |

These are rules too:

- An edit behind the sandwich sends it back to where the change begins, so that it misses none of the tube.
- Tabs share one doodle, so drawing in one replaces the others' picture and clears their Undo.
- Shading within 10 pixels of the edge gets no points.
- A step that leaves the doodle as it was, such as dragging an end away and back, can't be undone. If it wound another line, that's the one that's kept.

And on paper:

- The sheet is cut into equal parts, numbered from 1, row by row. Each is centered on its page, as large as fits with a margin of 15 mm, and the tube and the pen grow with it. A page with no tube still counts.
- A plotter's page has its pieces of the line and nothing else, in the order and direction that the sandwich travels. The pen lifts only at a join. Whatever lies exactly along a join, and an end that's on one, belongs to the page below it or to its right.
- A colorist's or a poster's page shows its part of the picture, and runs on for 3 mm of paper past each side that has a neighbor, and into the corner between two such strips. The tube stays open at a strip's outer edge. Wherever two pages overlap, they show the same thing.
- Its margin has trimming marks in line with its own part, its number and its neighbors'. Arrows in the top and left margins point to the mouth, and in the bottom and right to the exit. An end that's only in a strip gets none. No mark covers the picture, a strip or another mark, or is within 5 mm of the paper's edge, so the marks beside a strip are farther out and a little smaller.
- Trimmed at the marks and put together, the pages are the line that's on the sheet. On a plotter's, every bit of it is there exactly once, and none is outside its page's part.
- The Paper dialog says how to trim and glue while a colorist's or a poster's pages are chosen, and there's more than one. It doesn't for a plotter's, which have no strips.
- Choosing paper never changes the doodle or its line, isn't a step of Undo, and doesn't move the sandwich. The browser keeps the choice, and tabs share it. If it's missing or damaged, it's "Picture only".

Photos, the examples, the route's shortness and Print are only tested. For Print, the tests compare each page's shapes with its file's, and read the pages and their sizes from Chromium's PDF. Only the ends' walls rest on a check at run time, though the tube's curves are searched for crossings at each edit, by code that's proved. The claims about the whole page, in app.stet, studio.stet and print_shop.stet, rely on Stet's experimental model of pages.

## Limits

- The tube may cross blank paper on its way from one dark place to another.
- Away from the ends, a leg that's hemmed in can come so close to another that their insides run together, and it looks like a junction. That's in about one random doodle in a hundred.
- Print tells the browser the paper's size, with no margins. If the browser or the printer scales the pages anyway, set it to 100%. It hasn't been tried on a real printer or plotter.
- The exit is a 16,381st of a pixel inside its pixel. So if it's on a join, and the tube arrives from above or from the left, the plotter's next page has a piece that's only a dot.

## How it works

The code is in site/src, and each file begins by saying what it's for.

1. **Scatter.** There are 16,000 fixed sites, ranked so that any number of the first are evenly spread. The darker the paper, the further down the ranking its points go (sites.stet, scatter.stet).
2. **Plan.** New points are woven into the last route, which is then shortened round the change (planner/).
3. **Untangle.** Wherever two legs cross, the loop between them is reversed (route.stet). Each point is placed inside its pixel so that no three are ever in line (sheet.stet), and so a reversal always shortens the route (proofs/route.stet).
4. **Steer.** A leg that passes over an end is led round a post, and the route is untangled again (steering.stet). A post isn't one of the picture's points, and isn't counted.
5. **Curve.** Each leg is bent into a curve, which tightens or sways aside to leave room for its neighbors. Any that would cross, or open into an end, is pulled straight again (bends.stet, tube.stet).

All five run at each move of the brush. On the machine that it was built on, that took about 20 ms for the cat, and about 60 ms for a dark sheet with the fine tube.

The tube comes from the route and the thickness alone, so only the order of the points is kept with the doodle. It's checked as it's read, and any order that keeps the rules is used. A change to steering or to the curves would change everyone's kept line a little.

A press and its moves become edits in gesture.stet, and the sandwich's rules are in trip.stet. The page's state is in studio.stet, toolbox.stet, sandwich.stet and print_shop.stet, and its markup is in views/.

On paper, grid.stet divides the sheet and paper.stet sizes each part and its strips. A plotter's line is really cut (cutting.stet), while a colorist's runs on past its strips and is clipped (page_files.stet). Print draws the same shapes into the page (views/printout.stet), since showing an SVG file there would need one of Stet's opt-outs.

## Stet's parts

It uses the look, icons, dialog, menus, shortcuts, toasts, tooltips, uploads and extra/undo. The drop zone from uploads only covers what's inside it, so the window takes the files that are dropped off the sheet. It leaves out extra/zoomable and extra/gestures, since they take a drag to mean panning, and here a drag is a brush stroke. The picture of the pages is meant to be seen whole, so it doesn't zoom either. The paper and the kind of print are rows of buttons, like the page's other settings, and not widgets/tabs, since they have no panels of their own.
