# Bear on the Floes

A polar bear waits on one shore of a strait, and her cub on the other. You have the wind. Blow the drifting ice together into a bridge that will carry her, before the tide pulls it apart. It's written in Stet, and drawn by WebGPU.

    stet run      # serves it on this computer
    stet test     # runs the tests, some of them in Chromium
    stet prove    # proves the claims

## What you can do
- **Drag** to blow the ice along. Thin ice runs before the wind, and thick ice lags.
- **Hold still** to whirl it together. Thin floes ride over each other into ridges, and a floe turns white once it will carry her.
- **Tow white floes into a line,** and let them rest until their edges freeze. Plain dots show how far the thick ice reaches from each shore. When the two arms meet, the route glows and she sets out.
- **Mind the tide,** which surges south and then north. Strained seams turn blue, and snap. If the bridge parts, she waits a while for you to mend it, and then walks or swims back.

After each crossing a swell breaks up the bridge. She wants to go back, for another cub until she has three, and needs 2 cm more ice each time, from 30 up to 40. Leave the wind alone for 15 seconds and a squall takes it, and builds bridges while you watch. Narwhals and terns pass by, and each short night has northern lights.

The arrow keys move the wind too, Escape lets it go, P pauses, N starts again with new ice, and ? shows the help.

## The rules
**There are always exactly 260 m³ of ice.**
- Proved: the ledger's floes, seams and slush add up to that, to the cubic centimeter, through freezing, rafting, joining, breaking and wear. So do the three figures that are worked out for the page. Rafting puts all of the rider's ice into the floe below, and never thins it. A break shares out a floe's area and volume exactly, and leaves neither piece thinner, in whole centimeters.
- Only tested: that the floes and seams afloat are the ones in the ledger. Crumbs of slush and the blocks of a ridge are for show, and aren't measured.

**A route glows only when touching floes connect both shores, and each is thick enough for the bear.**
- Proved: any route that a survey gives runs without a break from the west shore to the east. Each of its steps is at a point that's within both the place it leaves and the one it enters, and each floe is at least as thick as she needs. That holds because a proved check looks over what the search proposes, at every survey. The check accepts every true bridge, and the search reaches every place that's linked to its goal.
- Only tested: the geometry that says whether a point is inside an edge or on a shore, that a bridge which exists is found, that the survey is given the floes as they lie now, and that the glow is drawn along the route.

Floes beyond the 34 m of the strait that every window shows don't count toward a route.

The motion, the bears and the picture are only tested. The page's tests look in the picture for each kind of thing but a swimming bear, and one watches a whole crossing. They run on a software GPU, and the frame rate on a real one hasn't been measured.

## The code
In site/src, rules/ has the proved parts, in whole numbers. sim/ moves the world on the CPU, from world.stet. draw/ has the shaders, from scene.stet, and there are no images. game.stet runs the two, report.stet says what's happening, and app.stet is the page.

The world repeats exactly from its seed, but any change to sim/ changes how it plays out. The page's longest test needs a crossing before sunset, so after such a change you may have to choose another `first_seed`.

The page uses Stet's look, icons, dialog, tooltips and shortcuts. It leaves out toasts, since its line of news is a state that lasts, and not a notice.
