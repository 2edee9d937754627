# Reviews

## 2027-01-08, at 918a498

I found two small bugs, both in the page, and none in the rules, the foreman or the projection.

### Bugs

**1. On a phone held sideways, a chosen street can stay out of view.**

- Input: a new year in town 1, in an 844 by 390 window, not zoomed. Scroll down to the desk and press Show me the worst street. Or, from the top of the page, open the Ledger and press Lantern Street.
- Right answer: the street's middle comes into view. README.md says that when a street is chosen other than on the map, and its middle is out of view, the map moves to show it.
- What happened: the page scrolled to a part of the map that doesn't have the street, and showed neither its outline nor its card. Otter Lane, the worst, was 97 pixels above the window, and W didn't bring it back. Lantern Street was wholly below the window. Chosen from the Ledger, 18 of the 49 streets had their middle off the screen or covered. It worked at 390 by 800 and 320 by 568.

**2. A damaged year in Past years is cut short without a warning, and the rest is erased.** I could only cause this by editing the browser's storage.

- Input: in town 1, press Next week 33 times, and start town 7. In `mosaic-road-crew-past`, insert `{"order":[999,{"fill":"teal"}]}` after the row's third move. Reload, and open the row, which says "Week 34 of 52".
- Right answer: a warning, with the moves left as they were. README.md says that the page warns of a save that was cut short, and leaves it alone until the next move. It does so when the year being played has the same damage.
- What happened: the year opened in week 4 with no warning. The other 30 weeks were gone from storage before any move was made.

### For the owner to decide

- **May opening a past year lose it when storage is full?** README.md names this gap, but your first rule forbids it, and it does happen. Play 40 weeks in town 1 and two in town 42, fill the site's storage to the last character, open town 1's row, and reload. Town 1's year is gone for good, and town 42's is both being played and listed. The page had only said "Your changes couldn't be saved on this device."
- **Should New town keep the whole of a save that was cut short?** With bug 2's damage in the year being played, the page warns that playing on will replace the save. New town does so too, though it isn't a move, and its dialog says that the year will be kept. Only the first three weeks are.
- **Should a move check first that its tab is up to date?** I froze one tab, played five weeks of a new town in another, and sent N to the first at the instant that it woke. The new town's year was overwritten, with no warning, and wasn't in Past years. A tenth of a second later, nothing was lost, so a player is unlikely to meet this.
- **Should a street that's being filled show its detour?** Fill Reed Lane in town 1. Plan it is still offered, but the detour goes until the next week.

### What I tried

All of it was on the built page, in Chromium.

- **The rules, the proved ones too.** I played a whole year at random in each of ten towns, about 1,900 steps in all, beside a model in Python. It took its towns, rates and tie-breaks from the program. The steps were orders, changes to the plan, both foreman's buttons, Undo, Redo and reloads, some after presses saved under the old rule. Potholes, closures, tiles, the plan and lost minutes agreed at every step. So did Worst street, the projection and both mosaic buttons' minutes, wherever I sampled them.
- **Saved work.** Thirteen replaced years, Bring it back behind a dialog, an unreadable list, storage that's blocked or nearly full, and a year of 10,003 moves, which loaded in 1.5 seconds.
- **Tabs.** Two at once, a frozen one, one restored by Back, and one still running the build from before the foreman's rule changed. That one warned, and didn't overwrite the save.
- **Input.** Double clicks, held Enter, keys in dialogs and after a button is disabled, odd town numbers, a sorted ledger, five window sizes, and a worker that can't be loaded.

## 2027-01-08, a second review, at 597c75d

The code is the same as above, so that review's bugs and questions stand. I looked elsewhere, and found three more bugs, all in the page. The first loses play, and the other two are small.

### Bugs

**1. If the browser is killed, up to a minute of saved play is lost, with no warning.**

- Input: start Chromium with a new profile, and in town 1 press N 30 times, a second apart. Wait 20 seconds, kill the browser with SIGKILL, as a crash or a forced quit would, and open the page again.
- Right answer: week 31. README.md says that the year is saved in the browser, and a crash isn't among the gaps that it names.
- What happened: the year opened in week 6, both times that I tried, and the page said nothing. With faster presses, and 1, 3 or 8 seconds' wait, it opened in week 16. Nothing was lost after a wait of 75 seconds, a normal quit, or a crash of the tab alone.

**2. On a phone, a chosen street can stay behind the zoom buttons.**

- Input: a new year in town 1, on a 360 by 640 touch screen. Pinch the map out to 1.1 times its size, open the Ledger, and press Weaver Street.
- Right answer: the street's middle comes into view, as README.md says of a street that's chosen other than on the map.
- What happened: Zoom out covered the street's middle, and only the edges of its outline showed. Show all covered Garnet Street's in the same way. Weaver Street was covered from 1.1 to 1.2 times at a width of 390, to 1.3 at 360, and to 1.4 at 320. At 2 and 4 times, which the buttons give, all 49 streets showed.

**3. In a high-contrast theme, the forecast and the chart are blank, and so are the glazes.**

- Input: turn on forced colors, as Windows' contrast themes do. I used Chromium's emulation. In town 1, leave two seasons to the foreman.
- Right answer: the weeks' weather and the glazes can be told apart. Help says that the strip along the bottom has the whole year's forecast.
- What happened: the strip showed only its words and one empty box for this week, with no weather, bars or color keys. In the kiln, the five accents that weren't chosen were identical empty boxes, and the five other main glazes were bare numbers. The map kept its colors.

### For the owner to decide

- **Should a zoomed map follow the keyboard?** In town 1, press Zoom in and then Tab through the streets. The map stays still, so 29 of the 49 take the focus while wholly out of view, and 47 do at full zoom. Enter then chooses a street that can't be seen, and the arrow keys don't move the map while a street has the focus. README.md promises to show only a street that's chosen other than on the map.
- **How long should the projection wait for its worker?** When the request for the worker's script hung without failing, as on a poor connection, the page still said "Working it out…" after 40 seconds. It can do that work itself, but does so only once the request fails. The figure came back after the network did.

### What I tried

All but the survey of towns was on the built page, in Chromium.

- **Saves from earlier versions.** I built 0564ca8, 2cfc3cb and a619d90, played three whole years at random in each, and opened their saves in today's build. All nine had the same ledger, tiles on the map, score and rank.
- **All 9,999 towns.** Each has 49 streets, no trip that ends where it starts, and no two landmarks on top of each other.
- **The drawing against the figures.** In nine years, the potholes on each street matched the ledger, and the weeks' minutes added up to the total. In the six finished ones, the report's tiles and potholes matched the map.
- **Touch,** at four sizes: a tap on every street, swipes and the zoom buttons. On upright phones, pinches and double taps too.
- **The rest.** Dark mode, large type, Caps Lock and modifier keys, a drag that starts on a street, where the focus goes after an order, seven offers to bring a year back at once, and Redo after a second tab opens. Choosing 196 streets in quick succession left the right figures, and no pile of workers or memory. Undo in the last week of a foreman's year took 0.2 seconds, or 0.6 on a processor slowed six times.
