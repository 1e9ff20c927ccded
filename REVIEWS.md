# Reviews

## 2027-01-09, at ffd6516

I drove the served page in Chromium, with a mouse, keys and emulated touch, at sizes from 320 to 1920 wide.

- I compared 5,904 of the Yard's ships with a separate model. Many had sliders at their ends or were within 10 t of sinking, and 3,245 floated. The weights, capacity, all 181 arms, verdict, GM, draft, both immersion angles, warning and three areas agreed, but for three tanks whose width is a tie in rounding.
- I tried the cargo, lift, fill and divider sliders against what their passages say, double clicks on the questions, drags that end off the picture, and 1,241 random presses, drags, keys and Backs. Nothing panicked, and the weights always added up.
- Of 300,000 random ships, 113,560 passed the survey. None of those lolled, or stopped recovering short of 40°.

I found no wrong figure. Both bugs are in the controls.

### Bugs

**1. On a phone, scrolling from the chart replaces the reader's guess.**

- Input: open Cargo on a touch screen of 390 by 800. Scroll until the guess's slider shows, and set it to 54°. The button is still out of sight, so put a finger on the chart, four fifths of the way across, and swipe straight up to scroll. Tap "Lift the cargo 5 m".
- Right: "You said 54°, which is exactly right." The swipe scrolled the page, and a scroll shouldn't change an answer. The chart is pinned near the middle of the screen, where a thumb starts one.
- Seen: the page scrolls, and the guess becomes 144°. It reports "You said 144°, which is 90° too hopeful", and that stands until "Start over". Tank and Dividers do the same, and the list of guesses keeps the 144°.
- With no question open, the same swipe throws the ship to 144° and holds it there. As the first touch in Heel, it also traces the curve that far, gives away "at 76°" and ticks "Find the angle where it stops recovering".

**2. At common window sizes, a mouse can't reach the one cargo that meets a goal.** This is minor, since the arrow keys can.

- Input: open Survey at 1440 by 900 or 1280 by 720, with one device pixel to each CSS pixel. Drag Cargo a pixel at a time, to "Find the heaviest cargo that passes with the vents as they began".
- Right: it can be set to 1,260 t, which README.md gives as the answer.
- Seen: it jumps from 1,250 t, which passes, to 1,270 t, which fails. So the reader seems to have found the heaviest, and the goal is never ticked. Nothing on the page mentions the keys. At 1024 by 768, Load skips its answer of 2,590 t too. Both can be reached at 1366 by 768 and 1920 by 1080.

### For the owner to decide

README.md names each of these. I saw them all.

- **Should the outlook mention a second hump?** In the Yard, set the deck to 9.5 m, the bottom to 9.4 m, the depth to 8.8 m, the vee to 1.0 m and the round to 1.1 m, with 90 t lifted 6.3 m and 20 t of ballast. The page says that it "turns over from 40°". Let go at 45°, it comes to rest at 54°.
- **Should a ship with a negative GM be said to recover?** In Tank, thawed and 10% full, GM is −0.01 m and it stops recovering "at 55°". Let go at 20°, it rests at 3°. At 5% full it's said to loll, at a smaller lean of 2°.
- **Should the page say why equal compartments read differently?** Dividers' own answer lists 179 t, 178 t and 178 t, and only README.md says why.
- **Should work survive a slip?** A reload loses the Yard's design, and the page keeps no guesses or ticks either. "Start over" clears a passage without asking, and can't be undone.

## 2027-01-09, at ce641c0

The code is as it was in the review above, so its two bugs are still open. I looked at what it left: the released site, the roll, port heels, the sliders under a finger, and short screens.

- I let go of 31,240 floating Yard ships at 60 frames a second: from upright, and to port from their limit and a degree short of it. All came to rest. None that was said to recover passed its limit from short of it, and no lolling ship without the caution did either. In 24 of them one arm to port differed from starboard's, by a millimeter. This and the next ran the project's own code, outside a browser.
- Every guess from 0° to 180°, in all three questions, ended as its report says, at 20, 60, 144 and 240 frames a second.
- In Chromium, on the site that `stet release` writes, I tried two fingers at once, a pinch, the helm while the ship rolls, leaving the site and coming Back, odd addresses, phones on their side, dark mode, the chart's labels for extreme ships at 320 wide, and what Shape says about width and depth. Nothing panicked.

I found no wrong figure or verdict, and one more bug in the controls.

### Bugs

**3. On a phone, a scroll that starts on a slider changes the ship or the guess.** It's the harm of bug 1 by another way, so mending the chart alone won't end it. A bare slider does the same in this Chromium. I saw it with emulated touch, and not on a real phone.

- Input: open the Yard on a touch screen of 390 by 800, and scroll down until the sliders fill the space under the chart. Put a finger on Cargo's track, nine tenths of the way along and far from its thumb, and swipe straight up to read on.
- Right: the page scrolls, and the cargo stays at 900 t. A scroll shouldn't change a design, and there's no undo.
- Seen: the page scrolls, the cargo becomes 2,830 t, and the ship sinks. From Depth's track, 7.0 m becomes 8.8 m. In Cargo, the same swipe on the guess's track turns 54° into 167°, which is reported as "113° too hopeful". In Heel, from the helm's track, it holds the ship at 152° and ticks the goal.

### For the owner to decide

I saw each of these.

- **Should a short screen show the ship when a question is answered?** At 375 by 553, 360 by 600 and 844 by 340, the pictures aren't pinned. Tap "Lift the cargo 5 m", and the ship is pulled over and let go wholly above the top of the screen. It isn't played again without "Start over". README.md doesn't mention this.
- **Should cargo that's drawn on deck count as on deck?** In the Yard, set both widths to 16.0 m, the depth to 7.5 m, the vee to 0.1 m and the round to 0, with 1,000 t lifted 4.2 m, 400 t of ballast, a half-full tank with 4 dividers, and vents 2.0 m high and set in 3.0 m. The cargo is drawn standing on the deck's line, and the ship passes and stops recovering at 76°, but the order isn't ticked. The cargo is 5 cm too low, which nothing says. At 4.3 m it's ticked.
- **Should "Strongest" count arms past the limit?** It does, though the outlook leaves out a second hump. Set the deck to 15.1 m, the bottom to 16.0 m, the depth to 5.0 m, the vee to 2.4 m and the round to 1.5 m, with no cargo, 520 t of ballast and an undivided tank 85% full. "Strongest" is 0.619 m at 108°, beside "Stops recovering" at 6°. About one ship in a hundred has its strongest arm past its limit, counting those that "can't stay upright at all".
- **Should passing over an answer count as finding it?** README.md says that a goal stays ticked. In Load and in Survey, at 1366 by 768, one slow drag of Cargo to 3,000 t ticks "Find the heaviest cargo…". The reader never stopped there, and is left with a tick beside a sinking ship.
