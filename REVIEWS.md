# Reviews

## 2027-01-08, at 918a498

I found two small bugs, both in the page, and none in the rules, the foreman or the projection.

### Bugs

**1. On a phone held sideways, a chosen street can stay out of view.**

- Input: a new year in town 1, in an 844 by 390 window, not zoomed. Scroll down to the desk and press Show me the worst street. Or, from the top of the page, open the Ledger and press Lantern Street.
- Right answer: the street's middle comes into view. README.md says that when a street is chosen other than on the map, and its middle is out of view, the map moves to show it.
- What happened: the page scrolled to a part of the map that doesn't have the street, and showed neither its outline nor its card. Otter Lane, the worst, was 97 pixels above the window, and W didn't bring it back. Lantern Street was wholly below the window. Chosen from the Ledger, 18 of the 49 streets had their middle off the screen or covered. It worked at 390 by 800 and 320 by 568.

**2. A damaged year in Past years is cut short without a warning, and the rest is erased.** I could only cause this by editing the browser's storage.

- Input: in town 1, press Next week 33 times, and start town 7. In `mosaic-road-crew-past`, insert `{"order":[999,{"fill":"teal"}]}` after the row's third move. Reload, and open the row, which says "Week 34 of 52".
- Right answer: a warning, with the moves left as they were. README.md says that the page warns of a save that was cut short, and leaves it alone until the next move. It does so when the year being played has the same damage.
- What happened: the year opened in week 4 with no warning. The other 30 weeks were gone from storage before any move was made.

### For the owner to decide

- **May opening a past year lose it when storage is full?** README.md names this gap, but your first rule forbids it, and it does happen. Play 40 weeks in town 1 and two in town 42, fill the site's storage to the last character, open town 1's row, and reload. Town 1's year is gone for good, and town 42's is both being played and listed. The page had only said "Your changes couldn't be saved on this device."
- **Should New town keep the whole of a save that was cut short?** With bug 2's damage in the year being played, the page warns that playing on will replace the save. New town does so too, though it isn't a move, and its dialog says that the year will be kept. Only the first three weeks are.
- **Should a move check first that its tab is up to date?** I froze one tab, played five weeks of a new town in another, and sent N to the first at the instant that it woke. The new town's year was overwritten, with no warning, and wasn't in Past years. A tenth of a second later, nothing was lost, so a player is unlikely to meet this.
- **Should a street that's being filled show its detour?** Fill Reed Lane in town 1. Plan it is still offered, but the detour goes until the next week.

### What I tried

All of it was on the built page, in Chromium.

- **The rules, the proved ones too.** I played a whole year at random in each of ten towns, about 1,900 steps in all, beside a model in Python. It took its towns, rates and tie-breaks from the program. The steps were orders, changes to the plan, both foreman's buttons, Undo, Redo and reloads, some after presses saved under the old rule. Potholes, closures, tiles, the plan and lost minutes agreed at every step. So did Worst street, the projection and both mosaic buttons' minutes, wherever I sampled them.
- **Saved work.** Thirteen replaced years, Bring it back behind a dialog, an unreadable list, storage that's blocked or nearly full, and a year of 10,003 moves, which loaded in 1.5 seconds.
- **Tabs.** Two at once, a frozen one, one restored by Back, and one still running the build from before the foreman's rule changed. That one warned, and didn't overwrite the save.
- **Input.** Double clicks, held Enter, keys in dialogs and after a button is disabled, odd town numbers, a sorted ledger, five window sizes, and a worker that can't be loaded.
