# Bear on the Floes

A polar bear waits on one shore of a strait, and her cub on the other. You have the wind. Blow the drifting ice into a bridge that will carry her, and bring the whole family home before spring. The game is written in Stet, and needs a browser that has WebGPU.

## Your first crossing
Start the game from the project's folder:

    stet run

To watch a crossing first, open http://127.0.0.1:8080/?ice=3 and touch nothing. After 15 seconds, a squall takes the wind and builds the bridge. It goes the same way every time. At 0:13 on the panel's clock, the news at the bottom begins "20 m to go." At 1:21 it begins "The bridge is whole." The bridge parts twice, but at 1:36 the news is "She's across!"

Now press R to start that ice again, and take the wind before the squall does.

1. **Drag to blow the ice along.** Thin ice runs before the wind, and thick ice lags.
2. **Hold still to whirl it together.** Thin floes ride over each other into ridges, and a floe turns white once it will carry her.
3. **Tow white floes into a line,** between the two pale lines on the water, and let them rest until their edges freeze. Dots show how far the thick ice reaches from each shore, and pink rings mark the gaps.
4. **Press F, or the snowflake, for a hard frost** when the line is nearly thick enough. It adds 5 cm to the floes.
5. **Close the last gap.** The route glows, and she sets out.
6. **Mind the tide,** which surges south and then north. Strained seams turn blue, and snap. If the bridge parts, she waits a while for you to mend it, and then walks or swims back.

The arrow keys also move the wind, and Escape lets it go. P pauses, N goes to the next ice, and ? shows the help.

## The whole journey
There are four crossings, on 30, 32, 34 and 36 cm of ice, with one frost for each. The first three each fetch a cub, and then the bears rest for 15 seconds while a swell breaks up the bridge. The fourth brings everyone to the den on the west shore. You have 10:00 of play. A pause, the help and a hidden tab all stop the clock.

If you take the wind in the first 15 seconds, the journey is your own for good. Otherwise it's *helped*. A win of your own earns a star, another if no bear ever swam, and another if it took less than 7:00. For each ice, the browser keeps your least time and, separately, your most stars.

## What's proved, and what's only tested
`stet prove` proves the claims, and `stet test` runs the tests, which take 20 to 30 minutes and need Chromium. A *step* is a sixtieth of a second of play. The *ledger* is the game's account of how much ice each floe has. A *survey* works out, at each step, where a bear could walk. The first two rules are the spec's.

### There are always exactly 260 m³ of ice
It's proved that:
- The ledger's floes, seams and slush add up to that, to the cubic centimeter, through freezing, frost, rafting, joining, breaking and wear. The floes afloat are just the ones in the ledger, and there are as many seams.
- The three figures for the panel add up to 260, and each is less than 1 m³ from the ledger's.
- In the ledger, rafting puts all of the upper floe's ice into the one below, which never thins or shrinks. That one widens by a share of the other's area, but only so far as leaves it a centimeter thicker. Thickness is in whole centimeters. A break shares out area and volume exactly, and leaves neither piece thinner. Wear never widens or thickens a floe.

It's only tested that a floe is drawn with the ledger's area and thickness, which it eases toward. Its area has to be within 1% of the ledger's range in the last 4 seconds, and its thickness within 2 mm of that of the last 1.5. Young ice grows from nothing, and the upper floe shrinks as it rafts. Crumbs of slush and the blocks of a ridge are only for show.

### A route glows only when touching floes connect both shores, and each is thick enough for the bear
It's proved that:
- Nothing glows without a route, and any route runs unbroken from the west shore to the east. Each floe on it touches the next, as they lie now, and is as thick as she needs now.
- If the points of contact that were found make a bridge between the pale lines, then there's a route.

Finding those points is only tested, as are rounding outlines to centimeters and telling whether a point is inside a floe or on a shore. Surveys are compared with a plain search that has its own geometry, on random ice and through whole crossings. They must link two places where some point is 3 cm inside both, and mustn't unless some point is within 1 cm of both. It's also only tested that a route does glow, that the glow keeps to thick ice and land, and that a floe is drawn on its outline.

### No crossing counts with a bear on ice, swimming or left behind
It's proved that:
- A crossing counts just when every bear has landed on the shore that the mother is making for. A bear who has landed stays there until they set out again.
- The crossings go east and west in turn, on the thicknesses above, with two, three, four and four bears. They rest only while all are ashore there, and never after the fourth.
- The journey is won just when the fourth crossing has counted, with all four bears in the west, even at exactly 10:00. Each step adds to its time, and it's lost just when that reaches 10:00 without a win. The result never changes, and after a loss nothing moves.

It's only tested that a bear who counts as ashore is within 40 cm of land, that a rest lasts 15 seconds, that the swell comes only then, and that the clock stops when it should.

### You never get more than one frost for a crossing
It's proved that:
- One is ready at 0:00 and whenever a rest ends, until you call it or the crossing ends. A call when none is ready changes nothing. No frost comes by itself, or from the squall.
- A frost gives each floe exactly 5 cm, or nothing if too little slush is left for it. It leaves alone the floes' outlines, places and speeds, the seams, the bears, the journey and the wind. The other proved rules still hold after it.
- For 30 seconds of play after it, or until that crossing counts, every floe that will carry her is *spared*: it's still there after each step, and still will carry her. The one exception is a *rider*, which is a floe that's already riding up onto another. At no other time is the wear told to spare anything.

It's only tested that other wear goes on meanwhile, and that the floes nearest the middle get their 5 cm first.

### Your bests come only from wins of your own, and never get worse
It's proved that:
- A journey keeps the number of its ice. It's yours just when you take the wind before the squall does, and it never changes hands. The squall only blows in a helped journey.
- A swim is noted just when a bear is in the water, and the stars follow their rule.
- Only a win of your own changes your bests, and only for that ice, which keeps its least time and most stars. No best is lost or made worse, and one is called new just when it was set or bettered.

It's only tested that the squall waits 15 seconds, that the address opens the right ice, and that the page records each journey as it ends, on top of what's saved by then. Play after a failed save was only tried by hand, and nothing checks the browser's storage itself.

### The page doesn't mislead you about the ice
It's proved that:
- A floe that's too thin for her is never covered in snow. No bear stands on such a floe, or on one that's gone, and the ways for the bears and the dots use only thick floes that touch. No bear falls through land, or through her thick floe while she's inside its outline.
- A floe with snow is dimmed just when it's beyond a pale line.
- The news tells the first of these that's true: they're resting; she's in the water; a cub is; a route came or went in the last second ("touch and go"); or there's a route ("whole"). Only otherwise does it give the hint, the meters to go or "Mend it!". The meters add that a cub is on the other side just when the mother is across.
- After a win, no gaps are marked and no dots are drawn.

The meters to go and the marked gaps are only tested, against a plain search, to 2 mm. So are the words of the news, whom the bridge has parted ahead of, where the pale lines are, and that thick ice turns white. It's only tested that the game knows when a bear is inside an outline, and that she's never more than 40 cm past her floe's edge. Sheerness is tested in eleven windows, but only pictures have shown that a bear can then be made out.

### What no proof covers
The proofs are about the world, and the news and figures that are worked out from it. It's only tested that the page shows those, and passes on your keys and touches. So are the picture, the motion of the ice and the bears' walking. Three tests play whole journeys on the page, and four journeys have to come out the same to the step. Fingers are tested in Chromium alone, and other alphabets with made-up key events. The frame rate on a real GPU hasn't been measured.

No proof says that the game can't panic or hang. The ledger checks at run time that a floe exists, that it doesn't raft onto itself, that a piece is smaller than its floe, that wear adds no volume, and that there's a seam to snap. It panics if not.

## The finer rules
These add to the rules above. Where they say more than those, they aren't proved.

### The wind and the keys
- The arrow keys take the wind in the middle of the window, and hold it until Escape. A small diamond shows where, paused or not. To start it elsewhere, let it go, and then move it while paused.
- In a helped journey, the squall gives way to you, and comes back whenever you leave the wind for 15 seconds.
- When a key types a letter that isn't Latin, F, P, R and N go by their places on a US keyboard. A Latin letter counts as itself, wherever its key is.
- Of several fingers on the ice, the first has the wind until it lifts. Any finger can press any button meanwhile, once for each tap. One that slides off a button does nothing, even if it slides back. The help can't be scrolled meanwhile, so "Back to the ice" is always in view.

### The ice and the bears
- The pale lines are the *limits*, 17 m north and south of the middle. A floe counts only while its center is between them, so that she stays in sight. Beyond them a white floe is dimmed, even one that a frost has just turned white.
- Each cub crosses by itself. A new one walks in from the north, out of sight of any window.
- A swimmer dives under any ice in her way, and shows through it as a dark shape.
- The swell washes a tenth off each floe, just once, unless that floe is rafting as the crest passes.

### The frost
- A frost thickens floes at once, beyond the limits too, and any that will then carry her count from that moment. Rime sparkles for two seconds.
- Its ice comes from the slush, which often runs short, so the floes are served from the middle of the strait outward. Those that miss out are nearly always beyond the limits. But if you've swept a lot of ice to the middle, **a frost can miss a floe between the limits,** even while a smaller one farther out is served. No young ice forms until the slush is back to an eighth of all the ice.
- A floe is spared however it got thick, even if it's a scrap that would have crumbled. It still wears down to what she needs. Thin floes wear, and floes raft and crack, as usual.
- A rider's 5 cm end up in the ridge. In its last second it may be white and undimmed, but it's no part of a route.
- The panel says "Ready" or "Used", or shows a dash in a rest and after the end. An unused frost isn't carried over.
- Once it's used, in a rest, a pause or the help, while the GPU is lost, and after the end, its button is dimmed, and asking does nothing, then or later.
- Calling one isn't taking the wind, costs no star, and works in a helped journey too. If you call none, frosts have no effect on play.

### The end, and your bests
- After a win, the family curls up in the den. After either end, a card gives the result. A helped or lost journey earns and saves nothing, and its card's one line about stars is "Stars need a win of your own."
- If you never take the wind, the next ice starts 10 seconds after the end. Taking it in those seconds stops that, and a pause or the help holds it back.
- Times are shown rounded down to a second but compared to a step, so a "New best!" may read the same as the last.
- The game still plays if bests can't be read or saved. If any can't be read, they all count as none, and the next win copies their text to "bests.unread" and starts again. If two tabs save within a few milliseconds, one win may be lost.
- Each ice has a number from 1 to 999999, which is its seed, and after the last comes 1. The address keeps it, as in `?ice=7`. Anything there but digits for such a number opens ice 3.
- A fresh start ends a pause, closes the help and lets go of the keys' wind, as a reload does.

### What the page shows
- The meters to go are the open water that's left, rounded up, and at least 1. They follow the chain from shore to shore whose gaps add up to the least, over floes that could be part of a route. A gap is the shortest distance between two outlines, or an outline and a coast.
- While there's no route, each gap of that chain is marked, even a hairline or an overlap that's too slight to link. The marks keep to their chain while it's within half a meter of the best, so that they don't flicker.
- The news says "touch and go" for a full second whenever the route comes or goes, so that it doesn't flash. The bears follow the route at once, and its glow takes 0.6 seconds to fade in.
- A bridge that has parted ahead of a cub is told only if it hasn't parted ahead of her mother. A cub counts as "on the other side" even on ice that leads to her mother.
- In any window, the news or the panel turns sheer, and its words fade, while it's over any part of a bear who's off the land, or nearly. For a gap, only the background turns sheer: the panel's within about 1 m, and the news's within about 4 m. Otherwise they're solid. The buttons and the card are never sheer.
- Edges are drawn chipped, about 10 cm in or out, and a coast up to 28 cm out. Narwhals and terns pass by, and each short night has northern lights.

## The code
The code is in site/src. The folder saved/, at the top, records the type that the bests are kept as.

- **rules/** has the ledger, the route, the journey and the bests, in whole numbers.
- **sim/** moves the world on the CPU, from world.stet. bridge_state.stet renews the survey from lookout.stet and the gaps from shortfall.stet. hard_frost.stet has the frost, and squall.stet plays when you don't.
- **draw/** has the shaders, from scene.stet. There are no images.
- **game.stet** steps the world and draws it, and pace.stet turns frames into steps.
- **app.stet** is the page. report.stet works out its news and figures, and cover.stet says when those are sheer. keys.stet, grip.stet and button.stet handle the keys, the hold on the wind and the buttons.

Tests of the world start from sim/staged.tests, and let time pass with sim/helpers.tests. The plain search is in sim/search_model.tests. Tests of the page have a file for each subject, beside app.stet, and share the helpers in testing/. To run one file, name it, as in `stet test site/src/help.tests`.

The world repeats exactly from its seed, and tests rely on how ice 1 to 5, 7, 8, 12, 20, 24 and 28 play out. For instance, they need a crossing before sunset and two short routes on ice 3, a swim on ice 5, and a scripted player's win on ice 20. So if you change how sim/ moves things, you may have to choose other seeds, and correct the example above.

The page uses Stet's look, icons, dialog, tooltips, shortcuts, router and storage. It leaves out toasts, since its line of news is a state that lasts, and not a notice. The card isn't a dialog, since that would dim the den and block the page's keys and buttons.
