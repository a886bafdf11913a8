# Reviews

## 2027-01-08, at 440dda7

### What I tried
- **In Chromium:** two fingers at once; letting go of the wind over a button or in the help; F with R, N, a hidden tab and a lost GPU; odd addresses; random steps; a win with the storage full; damaged bests; and pictures of the frost, the help and the card.
- **On the world:** 93 whole journeys on ices 1 to 24, with frosts, by a watcher and by scripted players. None panicked. In the 45 where the player swept the ice to the middle, no bear fell through a floe that would carry her, and no route stood for over 32 seconds without a crossing. I also tried a frost at each second of the first 90 in 80 more games.
- **Not tried:** a real phone, a real GPU, or two tabs that save at the same instant.

### Bugs
1. **On a touch screen, the Frost button does nothing while another finger holds the wind.**
   - Input: open `?ice=7` at 390 by 844, with a touch screen. At 0:01, put a finger on the ice and keep it there. Tap Frost with a second finger, and then lift both. In a test, that's `finger_down(css("canvas"), 200.0, 400.0)`, `finger_down(css("[aria-label=Frost]"), 20.0, 20.0, finger: 2)` and `finger_up(finger: 2)`.
   - Right answer: a frost comes, and the panel says "Used". The ticket's case 8 has the button work by touch, and README.md says that it's dimmed whenever a frost can't be called. A player wants one just while pressing a bridge together, and a phone has no F.
   - What it did: no frost came, then or later. The panel still said "Ready". With no other finger down, a tap works. Pause ignores a second finger too, so the clock runs on.

### For the owner to decide
1. **Should a frost always reach every floe between the limits?** The ticket gives 5 cm to every floe, and README.md says that the slush may run short, which it had only seen happen far beyond the limits. It also happens inside them, to a player who sweeps ice toward the middle. The frost is spent, and nothing says that it fell short.
   - Input: open `?ice=7` at 800 by 800. From 0.2 s, drag for 4 s from y = 770 to 450, lift for 0.2 s, drag from y = 30 to 350, and lift again. Do that at x = 190, 330, 470 and 610, over and over, moving every 0.1 s. Press F at 0:57.
   - A floe of 29 cm, 16.6 m north of the middle, stayed at 29 cm and didn't turn white, though she needs 30. A floe at 17.7 m, beyond the limit, got its 5 cm.
   - In 12 of 80 such games, there was a second when a frost would have missed from one to four floes between the limits. In each game's worst, those were 15.8 m or more from the middle. With strokes that start within 17.5 m, as in a wide window, I saw none missed there.
2. **Should one damaged best hide all the others?** With a good best saved for ice 7, and 4 stars for ice 8, ice 7 shows no best, and the page says nothing. README.md allows this, and I found no way for the game itself to write such a best.

## 2027-01-08, a second review, at a53b22a
The code is as it was, so the first review's bug and questions are still open.

### What I tried
- **In Chromium:** phones on their side, a very wide window and a dense screen; a win's card in ten small windows; a win whose save fails, and then one that saves; F with modifiers; keys in and after the help; a held Enter; and 100 fresh starts, which leaked no memory.
- **On the world:** 156 whole journeys on ices 25 to 64, by a watcher and six scripted players, and 40 more by a watcher on ices 1 to 40. None panicked. In the 156, I followed each bear's place and each swim, and drove ice at the coast. No bear jumped, and no floe's center got over 20 cm inland. None of their 426 frosts missed a floe between the limits, even when one was called just before a crossing and the next just after its rest. I also timed how long a frost's white floes last, on ices 1 to 80.
- **Not tried:** a real phone, a real GPU, or a context menu that opens while the mouse holds the wind.

### Bugs
1. **The news can hide the whole family while they're stranded on the ice.** It's a fault of the display alone.
   - Input: open `?ice=8` at 844 by 390, which is a phone on its side. Touch nothing, and look at 9:23.
   - Right answer: the bears can be seen, as a swimmer in the same place would be. README.md keeps the bridge within 17 m "so that she stays in sight", and a player has to know where she is to mend it ahead of her.
   - What it did: the news said "The bridge has parted ahead of her. Mend it!", lay over all four bears, and didn't turn sheer. Only a sliver of the mother showed, at the window's edge. Each cub was behind it for over 12 seconds. At 1200 by 800, the cubs showed but the mother was hidden.
   - In 11 of the 40 watched journeys, a bear on the ice spent 3 seconds or more where the news lies at 844 by 390, with the news not sheer. That includes bears who were walking a glowing route, as on ice 4 at 7:30. I worked those out from the bears' places, without pictures.

### For the owner to decide
1. **Should most of the floes that a first frost turns white be thin again within 3 seconds?** They were exactly 25 cm, so the frost brings them to just the 30 that she needs, and their first wear undoes it. The ticket allows that, since they "wear like any others". But a player can't tell them from the ones that will last, and has spent the crossing's only frost.
   - Input: open `?ice=7`, and press F at 0:01. "Thick" goes from 33 m³ to 51, and is back to 40 by 0:04.
   - On the world, I tried a frost at each half minute of a watcher's first crossing, up to 2:30, on 80 ices. Of the 1,038 floes between the limits that became thick, 655 were thin again 3 seconds later.
   - It seldom breaks a route. Of 29 routes that a frost completed on those ices, one ran over such a floe, and it lasted half a second. That's ice 73, with F at 1:35.
