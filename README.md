# The Sandwich's Long Way Down

Shade a picture with a soft brush, and one unbroken tube winds through it, from a mouth to an exit, packing tightly wherever you made it dark. Then feed it a sandwich.

It's a web page of HTML and SVG, written in Stet. Stet's pages are experimental, and this one has only been tried in Chromium.

    stet run --watch    # serves it at http://127.0.0.1:8080, and needs Node 22.15 or later
    stet test           # runs the tests, some of them in Chromium
    stet prove          # proves the claims
    stet release        # writes the site to site/dist

## Using it

- **Shade, Lighten and Erase** by dragging on the sheet. Start from a blank sheet, an example or a photo, which stays in your browser.
- **Move the mouth and the exit** by dragging them, or by choosing their tool and clicking.
- **Swallow a sandwich,** and watch the bulge go down. If you draw meanwhile, it carries on from the nearest part of the new tube, so it may skip or repeat a stretch.
- **Squint** to see the picture as if from across the room, or look at just the line, the points or the shading.
- **Save** an SVG file for a pen plotter, a colorist or a poster. It's 240 by 180 mm, and the lengths that the page gives are at that size.

Undo goes back 60 steps, and the keyboard button lists the keys. The browser keeps your doodle. After a reload it has the same points and ends, but the tube may wind another way between them. Tabs share one doodle, so drawing in one clears the others' Undo.

## The rules, and what's proved

The page holds one `Drawing`, and these are proved of it after every edit, even in the middle of a stroke.

| Rule | What's proved | Where |
|-|-|-|
| Every point is visited exactly once | The route has the mouth, each of the shading's points once, the exit, and nothing else. The curved tube passes through all of those in order. | drawing.stet, route.stet, tube.stet |
| It never crosses itself | No two pieces of the route, or of the curved tube's center line, share a point unless one follows the other. The arithmetic is exact. Untangling always ends, wherever the points are. | crossings.stet, geometry.stet, route.stet |
| Darker regions get more points | Making a place darker never takes a point from it. Black has every point that the thickness allows there. The shading brush never lightens anything. | scatter.stet, shading.stet |
| Erased regions lose theirs | A dab of the eraser leaves blank paper everywhere inside its ring, and blank paper has no points. | shading.stet, scatter.stet |
| The ends stay put | The tube starts in the mouth's pixel and ends in the exit's. No edit moves either, except the one that puts it somewhere else. | drawing.stet, doodle.stet |

These are only tested:

- Turning the pointer and the keys into dabs and edits, and applying those dabs to the drawing.
- That the points are evenly spread, and that a darker gray gets strictly more of them than a lighter one.
- That the planner finishes, and that its route is short. It and the curves only give advice, which can't break a rule above.
- That a piece of the line doesn't run straight back over the one before. The claims include that, but the test for it has no proof of its own.
- That the page and the saved files show exactly the proved line.
- Undo, which does put a moved end back, and keeping the doodle, photos and the sandwich.

The tube has width, and the rule is about its center line. So two stretches can press together, most often beside an end or where the picture is very thin. The tube may also cross blank paper on its way from one dark place to another.

## How it works

The code is in site/src, and each file begins by saying what it's for.

1. **Scatter.** There are 16,000 fixed sites, ranked so that any number of the first are evenly spread. The darker the paper, the further down the ranking its points go (sites.stet, scatter.stet).
2. **Plan.** New points are woven into the last route, which is then shortened round the change (planner/).
3. **Untangle.** Wherever two legs cross, the loop between them is reversed (route.stet). Each point is placed inside its pixel so that no three are ever in line (sheet.stet), and so a reversal always shortens the route (proofs/route.stet).
4. **Curve.** Each leg is bent into a curve, and any that would cross is pulled straight again (bends.stet, tube.stet).

All four run at each move of the brush. On the machine that it was built on, that took about 15 ms for the cat, and about 55 ms for a black sheet with the fine tube.

The page's state is in studio.stet, toolbox.stet and sandwich.stet, and its markup is in views/.

## Stet's parts

It uses the look, icons, dialog, menus, shortcuts, toasts, tooltips, uploads and extra/undo. It leaves out extra/zoomable and extra/gestures, since they take a drag to mean panning, and here a drag is a brush stroke.
