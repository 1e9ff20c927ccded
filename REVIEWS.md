# Reviews

## 2027-01-09, at ffd6516

I drove the served page in Chromium, with a mouse, keys and emulated touch, at sizes from 320 to 1920 wide.

- I compared 5,904 of the Yard's ships with a separate model. Many had sliders at their ends or were within 10 t of sinking, and 3,245 floated. The weights, capacity, all 181 arms, verdict, GM, draft, both immersion angles, warning and three areas agreed, but for three tanks whose width is a tie in rounding.
- I tried the cargo, lift, fill and divider sliders against what their passages say, double clicks on the questions, drags that end off the picture, and 1,241 random presses, drags, keys and Backs. Nothing panicked, and the weights always added up.
- Of 300,000 random ships, 113,560 passed the survey. None of those lolled, or stopped recovering short of 40°.

I found no wrong figure. Both bugs are in the controls.

### Bugs

**1. On a phone, scrolling from the chart replaces the reader's guess.**

- Input: open Cargo on a touch screen of 390 by 800. Scroll until the guess's slider shows, and set it to 54°. The button is still out of sight, so put a finger on the chart, four fifths of the way across, and swipe straight up to scroll. Tap "Lift the cargo 5 m".
- Right: "You said 54°, which is exactly right." The swipe scrolled the page, and a scroll shouldn't change an answer. The chart is pinned near the middle of the screen, where a thumb starts one.
- Seen: the page scrolls, and the guess becomes 144°. It reports "You said 144°, which is 90° too hopeful", and that stands until "Start over". Tank and Dividers do the same, and the list of guesses keeps the 144°.
- With no question open, the same swipe throws the ship to 144° and holds it there. As the first touch in Heel, it also traces the curve that far, gives away "at 76°" and ticks "Find the angle where it stops recovering".

**2. At common window sizes, a mouse can't reach the one cargo that meets a goal.** This is minor, since the arrow keys can.

- Input: open Survey at 1440 by 900 or 1280 by 720, with one device pixel to each CSS pixel. Drag Cargo a pixel at a time, to "Find the heaviest cargo that passes with the vents as they began".
- Right: it can be set to 1,260 t, which README.md gives as the answer.
- Seen: it jumps from 1,250 t, which passes, to 1,270 t, which fails. So the reader seems to have found the heaviest, and the goal is never ticked. Nothing on the page mentions the keys. At 1024 by 768, Load skips its answer of 2,590 t too. Both can be reached at 1366 by 768 and 1920 by 1080.

### For the owner to decide

README.md names each of these. I saw them all.

- **Should the outlook mention a second hump?** In the Yard, set the deck to 9.5 m, the bottom to 9.4 m, the depth to 8.8 m, the vee to 1.0 m and the round to 1.1 m, with 90 t lifted 6.3 m and 20 t of ballast. The page says that it "turns over from 40°". Let go at 45°, it comes to rest at 54°.
- **Should a ship with a negative GM be said to recover?** In Tank, thawed and 10% full, GM is −0.01 m and it stops recovering "at 55°". Let go at 20°, it rests at 3°. At 5% full it's said to loll, at a smaller lean of 2°.
- **Should the page say why equal compartments read differently?** Dividers' own answer lists 179 t, 178 t and 178 t, and only README.md says why.
- **Should work survive a slip?** A reload loses the Yard's design, and the page keeps no guesses or ticks either. "Start over" clears a passage without asking, and can't be undone.
