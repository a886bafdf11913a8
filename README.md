# Bear on the Floes

A polar bear waits on one shore of a strait, and her cub on the other. You have the wind. Blow the drifting ice together into a bridge that will carry her, before the tide pulls it apart, and bring the whole family home before spring. It's written in Stet, and drawn by WebGPU.

    stet run      # serves it on this computer
    stet test     # runs the tests, some of them in Chromium
    stet prove    # proves the claims

## What you can do
- **Drag** to blow the ice along. Thin ice runs before the wind, and thick ice lags.
- **Hold still** to whirl it together. Thin floes ride over each other into ridges, and a floe turns white once it will carry her.
- **Tow white floes into a line,** and let them rest until their edges freeze. Plain dots show how far the thick ice reaches from each shore. Pink rings mark the gaps. When those are closed, the route glows and she sets out.
- **Mind the tide,** which surges south and then north. Strained seams turn blue, and snap. If the bridge parts, she waits a while for you to mend it, and then walks or swims back. A swimmer dives under any ice in her way, and shows through it as a dark shape.
- **Call a hard frost** with F or its button, once for each crossing. Every floe gets 5 cm thicker where it lies, so far as the slush goes, and for 30 seconds no white floe wears too thin for her.

The arrow keys take the wind in the middle of the window, and hold it until Escape lets it go. A small diamond shows where they have it, paused or not. To start it somewhere else, let it go, and then move it while paused. P pauses, R starts the same ice afresh, N goes to the next, and ? shows the help. When a key types a letter that isn't Latin, as on a Russian or Greek keyboard, F, P, R and N go by their places on a US keyboard. A Latin letter counts as itself, wherever its key is. Narwhals and terns pass by, and each short night has northern lights.

Of several fingers on the ice, the first has the wind until it lifts. Any finger can press any button meanwhile, once for each tap. One that slides off a button does nothing, even if it slides back. The help can't be scrolled while a finger has the wind, so "Back to the ice" is always in view.

## The journey
- **There are four crossings, on 30, 32, 34 and 36 cm.** The first three each fetch a cub, and the fourth brings everyone to the den on the west shore. A new cub walks in from the north, out of sight of a window of any shape, so there's no widest window.
- **A crossing counts only when every bear is on the shore that she's making for.** Each cub goes by itself, and those who land first wait there. Then they rest for 15 seconds, while a swell breaks up the bridge. It washes a tenth off each floe, just once, unless that floe is rafting as the crest passes.
- **You have 10:00 of play.** A pause, the help and a hidden tab all stop the clock. The fourth crossing wins, even at exactly 10:00. No swell follows it, and the family curls up in the den. Otherwise spring comes, and the world stands still. A card gives the result, which nothing later changes.
- **Take the wind in the first 15 seconds, and the journey is yours,** however long you rest after that. Otherwise a squall takes it, and the journey is helped. The squall gives way to you, and comes back whenever you leave the wind for 15 seconds. If you never take the wind, the next ice starts 10 seconds after the end. Taking it in those seconds stops that, and a pause or the help holds it back.
- **A win of your own earns a star,** another if no bear ever swam, and another if it took less than 7:00. A helped or lost journey earns none and saves nothing, and its card's one line about stars is "Stars need a win of your own."
- **For each ice, the browser keeps your least time and, separately, your most stars.** Times are shown rounded down to a second but compared to a sixtieth, so a "New best!" may read the same as the last. If bests can't be read or saved, the game still plays.
- **Each ice has a number from 1 to 999999,** which is its seed, and after the last comes 1. The address keeps it, as in `?ice=7`. Anything there but digits for such a number opens the first ice, which is 3. A fresh start ends a pause, closes the help and lets go of the keys' wind, so it's the same as a reload.

## The frost
- **A frost makes every floe 5 cm thicker at once,** beyond the limits too. Each keeps its outline and its place, and counts as thick from that moment if it will carry her. Rime sparkles over the ice for two seconds.
- **For 30 seconds of play after it, or until that crossing counts if that's sooner, wear never makes a floe that will carry her too thin for her.** That goes for every such floe, however it got thick, and even for a scrap that's small enough to crumble. Above what she needs, it wears as usual. Thin floes wear, and floes raft and crack, as at any other time. Afterward, wear and the swell spare nothing.
- **Its ice comes out of the slush, and there often isn't enough for every floe.** The ticket asks for 5 cm on all of them, but the spec's rule that no ice is made outranks it. So the floes are served from the middle of the strait outward, north and south, and each gets the whole 5 cm unless the slush that's left won't cover it. Then it gets nothing. Those that miss out are nearly always beyond the limits. But if you've swept a lot of ice to the middle, a few just inside them can miss out too, even while a smaller one farther out is served. No young ice forms until the slush is back to an eighth of all the ice.
- **You get one for each crossing.** The first is ready at 0:00, and the next when a rest ends. An unused one isn't carried over. The panel says "Ready" or "Used", or shows a dash in a rest and after the end.
- **Whenever one can't be called, its button is dimmed,** and asking does nothing, then or later. That's once it's used, in a rest, a pause or the help, while the GPU is lost, and after the end.
- **Calling one isn't taking the wind,** and costs no star. It works in a helped journey too, and the squall never calls one.
- **A floe that's already riding up onto another goes on breaking up.** It gets its 5 cm, which end up in the ridge, but in its last second it's no part of a route, however thick it is.

## What the page shows
- **The meters to go are the open water that's left.** Of all the chains from shore to shore, over floes that could be part of a route, take the one whose gaps add up to the least. A gap is the shortest distance between two outlines, or an outline and a coast. Thin ice, and floes beyond the limit, count as water. The total is rounded up, and is at least 1.
- **Until a win, whenever there's no route, each gap of that chain is marked,** even a hairline. After a win nobody needs a bridge, so neither marks nor plain dots are drawn. So that they don't flicker, the marks keep to their chain while it's within half a meter of the best.
- **Neither the news nor the panel hides a bear who's on the ice or in the water,** in a window of any shape. While any part of her is behind one, or nearly, it's sheer, and its words fade too, since they could hide a cub. For a gap, only the background turns sheer: the panel's when the gap is within about 1 m, and the news's within about 4 m. Otherwise they're solid. The buttons and the card are never sheer.
- **A floe counts only while its center is within 17 m north or south of the middle,** so that she stays in sight. A quiet line on the water shows each limit, and a thick floe whose center is beyond it is dimmed.
- **The news doesn't flash.** From any moment when the route comes or goes, until it has stayed one way for a full second of play, the bridge is "touch and go", and "Press it together!" is meant for a whole route's first second too. A swim, an arrival or a swell is told first. The glow and the bears follow the route at once.
- **The news covers the cubs.** A cub's swim is told just after her mother's would be, and so is a bridge that has parted ahead of her. While the mother waits across, the meters to go say that a cub is still on the other side, even if that cub is already on ice that leads to her.

## The rules
A *step* is a sixtieth of a second of play. The *ledger* is the game's account of how much ice each floe has. A *survey* works out, at each step, where a bear could walk.

The proofs are about the world, and the news and figures that are worked out from it. That the page shows those, and passes on your keys and touches, is only tested. So are the picture, the motion of the ice and the bears' walking. Fingers are tested in Chromium alone, and other alphabets with made-up key events.

**No crossing counts, and no journey is won, with any bear on ice, swimming or left behind.**
- Proved: a crossing counts as soon as every bear has landed on the shore that the mother is making for, and never before. A bear who has landed stays there until they set out again. The four crossings go east and west in turn, on 30, 32, 34 and 36 cm, with two, three, four and four bears. They rest only while all are on that shore, and never after the fourth.
- Proved: the journey is won just when the fourth crossing has counted, with all four bears on the west shore. Each step of play adds one to its time, and it's lost just when that reaches 10:00 without a win. After either end, the result never changes. After a loss, nothing in the world moves.
- Only tested: that a bear who counts as ashore is within 40 cm of land; that the swell comes only in a rest, which lasts 15 seconds; that a pause and the help stop the steps; the walk to the den; the panel and the card; and the 10 seconds before the next ice.

**You never get more than one frost for a crossing, and with none, nothing plays out differently.**
- Proved: no crossing has two frosts. One is ready at 0:00 and whenever a rest ends, and stays yours until you call it or the crossing ends. A call when none is ready changes nothing. No frost comes by itself, or from the squall.
- Proved: a frost gives each floe exactly 5 cm, unless too little slush is left for it, and then it gets nothing. It leaves alone the floes' outlines, places and speeds, the seams, the bears, the journey and the wind. What's proved below also holds after a frost.
- Proved: in each of the 1,800 steps after a frost, until that crossing counts, every floe that will carry her is still there after the step, and still will. The one exception is a floe that was already riding up onto another. At no other time is the wear told to spare anything.
- Only tested: that thin floes, and thick ones above what she needs, wear as usual meanwhile; that the floes nearest the middle are served first; that F and the button call one, except while play is stopped; and the rime. That nothing plays out differently without a frost is tested on three journeys.
- Not covered: that a frost reaches every floe between the limits. Sometimes it doesn't, as REVIEWS.md shows.

**Your bests come only from wins of your own on that ice, and never get worse.**
- Proved: a journey keeps the number of its ice. It's yours just when you take the wind before the squall does, and it never changes hands. The squall only blows in a journey that's called helped. A swim is noted just when a bear is in the water, and the stars follow their rule.
- Proved: only a win of your own changes your bests, and only for that ice, which keeps its least time and its most stars. No best is lost or made worse. A best is called new just when it was set or bettered.
- Only tested: that the squall waits 15 seconds, that the address opens the right ice, and that the page records each journey as it ends, starting from what the browser has saved by then. Play after a failed save was only tried by hand.
- Not covered: the browser's storage itself. If any saved best can't be read, they all count as none, and the next win copies their text to "bests.unread" and starts again. If two tabs save within a few milliseconds, one win may be lost.

**There are always exactly 260 m³ of ice.**
- Proved: the ledger's floes, seams and slush add up to that, to the cubic centimeter, through freezing, frost, rafting, joining, breaking and wear. After every step, the floes afloat are just the ones in the ledger, and there are as many seams. The three figures that are worked out for the page add up to 260, and each is less than 1 m³ from the ledger's.
- Proved, of the ledger: rafting puts all of the rider's ice into the floe below, and never thins or shrinks it. That floe widens by a share of the rider's area, but only so far as leaves it a centimeter thicker. A break shares out a floe's area and volume exactly, and leaves neither piece thinner. Wear never widens or thickens a floe. Thickness is in whole centimeters.
- Only tested: that a floe is drawn with the ledger's area and thickness. It eases toward them, so that nothing jumps, except in a frost. At each step of a long game, its area has to be within 1% of the range that the ledger gave in the last 4 seconds, and its thickness within 2 mm of that of the last 1.5. Young ice grows from nothing, and a rider shrinks as it breaks up.
- Not measured: crumbs of slush and the blocks of a ridge, which are for show.

**A route glows only when touching floes connect both shores, and each is thick enough for the bear.**
- Proved: after every step, any route that the world holds runs without a break from the west shore to the east. Each floe on it touches the next, as they lie now, and is at least as thick as she needs now. Nothing glows unless there's such a route.
- Proved: if the points of contact that were found make a bridge between the limits, then there's a route.
- Only tested: finding those points, rounding an outline to centimeters, and the geometry that says whether a point is inside an edge or on a shore. Surveys are compared with a plain search that has its own geometry (sim/search_model.tests), on random ice and at each step of whole crossings. They have to link two places where some point is 3 cm inside both, and mustn't unless some point is within 1 cm of both. Between those, either answer passes.
- Only tested: that a route does glow, which takes 0.6 seconds to fade in; that a floe's outline is where it's drawn; and that the glowing line keeps to thick ice and land. Edges are drawn chipped, about 10 cm in or out, and a coast up to 28 cm out.

**The page doesn't mislead you about the ice.**
- Proved: a floe that's too thin for her never has a cover of snow, and no bear ever stands on such a floe, or on one that's gone. No bear falls through land, or through a thick floe that she's on, while she's inside its outline. Working out whether she's inside is only tested. The ways that a survey finds, for the bears and the dots to follow, use only thick floes that touch. She needs from 30 to 36 cm.
- Proved: a floe with snow is dimmed just when it's beyond a limit. That the limits are at 17 m is only tested. One white floe isn't dimmed and still doesn't count: a rider that a frost has made thick, for its last second.
- Proved: the news tells the first of these that's true: they're resting; she's in the water; a cub is; a route came or went in the last second ("touch and go"); or there's a route ("whole"). Only when none is true does it give the hint, the meters to go or "Mend it!". The meters add that a cub is on the other side just when the mother is across.
- Proved: after a win, no gaps are marked and no dots are drawn.
- Only tested: the meters to go, and the gaps that are marked. They're compared with a plain search that has its own geometry, to 2 mm, on random ice and through a crossing and its swell. Two places that the survey doesn't link have a marked gap, even if they overlap a little.
- Only tested: the words of the news, at each step of a crossing; whom the bridge has parted ahead of; that the news and the panel turn sheer, which is compared with the bears as they're drawn in eleven windows; that thick ice does turn white; that a bear is no more than 40 cm past any edge of the floe that she's on; that a swimmer shows through ice; that a new cub starts out of sight; that a swell washes each floe once; and that the keys' marker is drawn where the wind is.
- Only seen in pictures: that a bear can be made out through the news or the panel when it's sheer.

No proof says that the game can't panic or hang. The ledger checks at run time that a floe exists, that it doesn't raft onto itself, that a piece is smaller than its floe, that wear adds no volume, and that there's a seam to snap. It panics if not.

The page's tests look in the picture for each kind of thing, and three play whole journeys to their cards. They run on a software GPU, and the frame rate on a real one hasn't been measured.

## The code
In site/src, rules/ has the proved parts, in whole numbers, including the journey's clock and stars, and the bests. sim/ moves the world on the CPU, from world.stet, sim/shortfall.stet finds the gaps, and sim/hard_frost.stet shares out a frost. draw/ has the shaders, from scene.stet, and there are no images. game.stet runs the two, keys.stet says what each key does, grip.stet says where the wind is held, button.stet has the button that any finger can press, report.stet says what's happening, cover.stet says when the news and the panel are sheer, and app.stet is the page. The folder saved/, at the top, records the type that the bests are kept as.

The world repeats exactly from its seed, but any change to sim/ changes how it plays out. One page test needs a crossing before sunset, three tests need a swim with seed 5, and one needs the first ice's two short routes at 77 and 79 s. Others need the way that journeys play out on ice 1 to 5, 8 and 24, the slush and the floes on ice 7, and a scripted player's win on ice 20. So after such a change you may have to choose other seeds.

The page uses Stet's look, icons, dialog, tooltips, shortcuts, router and storage. It leaves out toasts, since its line of news is a state that lasts, and not a notice. The card isn't a dialog, since that would dim the den and block the page's keys and buttons.
