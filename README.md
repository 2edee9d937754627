# The Mosaic Road Crew

This is a game in a web page. You patch a town's potholes with bright tiles, while drivers dodge both holes and roadwork and wear out the side streets. After 52 weeks the town is a patchwork of your repairs, and it ranks you by the time that you saved its drivers.

The page is HTML and SVG, written in Stet, whose pages are experimental. It has only been tried in Chromium, and phones and high contrast only in Chromium's emulation.

    stet run --watch       # Serves the page at http://127.0.0.1:8080. It needs Node 22.15 or later.
    stet test --scripts    # Runs the tests, which need Chromium too.
    stet prove             # Proves the claims.

## How to play a year

Click a street, choose glazes and a pattern, and give each of your two crews a job. A **quick fill** is cheap but soon breaks, and a **mosaic** lasts but closes its street while it sets. Then press **Next week**.

You can also hand over the chores. **Plan it** puts a mosaic on the plan, the **foreman** runs a week or a season for you, and the **projection** says how the year would end if the foreman ran the rest.

Here is a whole year that earns the top rank. Leave the glazes and the pattern as the page opens with them.

1. Press **New town**, type 42, and press **Start**.
2. Choose Willow Avenue, on the map or in the **Ledger**, and press **Plan it**. Do the same for Clay Avenue. The projection now reads "5,505 min lost, 71% saved".
3. Press **Leave the season to the foreman** four times. The town names you Master Mosaicist, since its drivers lost 5,505 minutes against 19,154 with no repairs.

The keys are W for the worst street, F to fill, M for a mosaic, P to plan one, N for the next week, L to leave the week to the foreman, U to undo and R to redo.

## Rules that must always hold

The first four are the brief's, in SPEC.md.

1. Each driver takes the cheapest open route, by current delay and roughness.
2. Traffic wear comes only from vehicles that really used the street.
3. A closure that would cut off a house or a landmark is refused.
4. Tiles are spent in whole numbers.
5. A year that has a move is never lost by starting or opening another, until twelve later ones push it out.
6. No crash, full storage or sleeping tab loses a year that was saved, beyond the [limits](#limits).
7. Whatever an earlier version saved still opens, and plays with the same streets, tiles and score. So a saved move keeps its meaning for good, and a new rule needs a new kind of move.
8. Undo and then Redo gives back exactly the year that you had, news included.
9. The foreman does only what you could have ordered by hand, with the same effect on streets, tiles and score.
10. When you press either of the foreman's buttons, no street that has just one pothole gets a fill.
11. The projection is exact. If you leave the rest of the year to the foreman, by weeks or by seasons, it ends on that very figure.
12. A street that's chosen other than on the map comes into sight, however the phone is held.

## The other rules

### Drivers, wear and weather

- A town's number always gives the same streets and weather, so friends can compare their years.
- Each driver makes one trip a week. They set out in a fixed order, and each meets the queues that those before have made. A pothole counts as 20 seconds, and roadwork as 30. The moving vehicles repeat those trips for show.
- Narrower streets wear faster. A truck does at least six times a car's wear, and 40 times on a lane. A street has six potholes at most.
- Weather wears every street, used or not. Midwinter always has a frost, and summer never does. A thaw comes just when a frost ends, and wears the most.
- The news is that of the last finished week, even after a foreman's season. So week 1 has none, and week 52's shows with the report.

### Repairs and tiles

- An order is accepted just when the year isn't over, the street has no work on it, it has a pothole or this is its first mosaic, no building would be cut off, a crew is free and there are enough tiles. It mends all of that street's potholes, and touches no other street.
- A fill takes a crew one week, and four tiles for each pothole. The street stays open, but asphalt that's patched is weaker. A mosaic is still a mosaic after a fill.
- A mosaic takes a crew two weeks, closes the street for three, and is eight times as strong as asphalt. It takes just the tiles that it lays, which are as many whole columns as fit. The map shows the detour first, and warns you if trucks would take a lane.
- A building is reached by its corner, and a closure leaves the corners open. So a dead end where someone lives can be filled, but can't have a mosaic.
- The kiln fires 90 tiles in each of six glazes at the start of each season.

### The score

- Lost time is measured against the same trips on perfect streets. The percentage saved compares that with the same year left unmended. It's negative, in the projection and in Past years, for a year that's worse than no repairs.
- Ranks are the same in every town, and the top one asks for 70%.

### The plan

- Plan it adds a mosaic on the chosen street to the end of the plan, with the current glazes and pattern. It takes no crew or tiles, and a street that's being filled can be planned.
- It's refused, with the first reason that applies, if the year is over, the street has a mosaic (even one that's still being laid), it's already planned, closing it would cut off a building even with every other street open, or the plan already has eight.
- Until the year ends, the desk lists the plan and the map marks its streets. A row has the street's name, its price, a button to remove it, and one to move it up unless it's first. It also gives any reason that Lay a mosaic would be refused now, whatever the rows above it would take.
- Laying a mosaic on a planned street by hand takes it off the plan. Otherwise your own orders, and Next week, ignore the plan.

### The foreman

The foreman runs this week, or every week to the end of this season, and leaves your chosen glazes and pattern alone. Each week has three steps.

1. The foreman goes down the plan, and begins each mosaic that wouldn't be refused at that moment, whether its street has potholes or not. Those come off the plan, and the rest keep their order.
2. Each crew that's still free fills a street that has two or more potholes, whatever its surface or traffic. Of those, it takes the one that Worst street would rank first, looking again after each order. The fill takes the glaze with the most to spare, which is its stock less what the plan still needs of it. Ties go to the first in the kiln's order. If that's too few, or no street has two potholes, the crew rests.
3. The week passes, and its news names the streets that the foreman began work on.

Worst street can still choose a street that has one pothole, and you can fill it yourself.

The code calls this foreman patient. Older saves have presses of an eager one, who fills a lone pothole too, and those still play that way when they're opened, undone or redone. Every new press and the projection are patient, even in such a year. An eager press and a patient one are different moves, even if they came out alike.

### The projection

- Until the year ends, the page shows the minutes lost and the percentage saved if the foreman ran all the rest, with the plan as it stands.
- Lay a mosaic and Plan it, when enabled, each say how many minutes pressing it would take off the projection or add to it, or that it makes no difference.
- These figures say "Working it out…" for a moment, and an out-of-date one never shows. A worker finds them, or the page itself does if none can be loaded.

### Moves, Undo and Redo

- A move is an order, Next week, a change to the plan, or a press of a foreman's button, even for a whole season. A refused one changes nothing.
- Undo goes back as far as the start of the year. Redo makes again the move that was last taken back, with the same glazes and pattern, and goes as far as Undo went. Either one chooses the street of an order or a change to the plan.
- Any other accepted move, a change of year, a move in another tab or a reload leaves nothing to redo.

### Past years

- A year that has a move goes on the list when it's replaced, with the most recent first. Two years with the same town and moves are one year, and are listed once.
- A row gives the town's name and number, and either the week reached or, for a finished year, the rank and the percentage saved.
- Opening a row makes that the year being played, Undo and all, and takes it off the list, even if it's the very year that you had. "Bring it back" does the same. It's offered for half a minute after a year is replaced, and only while that year is listed.
- The list holds twelve years. A thirteenth pushes out the one that was replaced longest ago, but opening a row never pushes one out.

### Saving

- The year and Past years are saved in the browser, and every tab sees the same ones. A year is saved as its town's number and its moves, which are played again on loading.
- **A damaged year** is cut short at any move that isn't allowed. The page warns of a year that was cut short or couldn't be read, and leaves its save alone until the next move. A list that can't be read gets a warning too, doesn't harm the year being played, and is left alone until a year is next put on it.
- **With storage full,** the page says that a move couldn't be saved, and play goes on. New town, a row and "Bring it back" are refused with the reason, and change nothing, if there's no room to keep both years. They're never refused while nothing at all is saved, as in a browser that allows no storage. Both years are then saved at the first move that has room.
- **After a crash,** every move and change of year from two seconds or more before it is there again. It may return a moment after the page opens, and a press that's made before then is dropped. If there's no room to put it back, the page says so, and tries again at each reload until a move is saved. The page warns once if it can't make a save safe from a crash.
- **A tab that has missed another's save** of the year drops the move, Undo or Redo that was pressed, and shows the newer year. It doesn't open a row that another tab has taken off the list.

### The page

- You can choose a street by its name in the Ledger, the news, the plan, a crew's card or the detour's sentence. If a street is chosen other than on the map and its middle is out of view, the map moves to it at the same zoom. The page scrolls too, if it has to, until that middle is in the window and clear of the bottom bar and any notice.
- Once the year is over, choosing a street shows its name and condition with the report.
- Holding a key doesn't repeat it, and nor does holding Enter on a foreman's button or one in the plan. The same warning shows only once at a time.
- In a high-contrast theme, whatever speaks by its color keeps it, such as the forecast, the chart and the glazes. The chosen glazes, the chosen pattern and this week are ringed in the theme's own color.

## Limits

- A crash can lose what was done in its last two seconds.
- If two tabs save within milliseconds of each other, one's save can be lost.
- A tab that wakes may show its press for a moment before it's dropped.
- In nearly full storage, a change of year may be refused though the result would just fit, since the save that grows is written before the other shrinks.
- Opening a damaged past year, or replacing a damaged year, keeps only the moves before the damage.
- At a slight zoom, the zoom buttons can cover a street in their corner.
- A zoomed map doesn't follow Tab.
- A street that's being filled shows no detour that week.
- The projection waits as long as its worker is still loading.

## What's proved, and what's only tested

These are proved for every input, except where they say otherwise.

- **Routes.** Whatever is closed, each driver makes just one trip a week, in order, by the cheapest open route, and nobody else makes one. Potholes and roadwork cost what's given above, and more traffic never makes a street quicker. The exact times for a street's length and its queue are only tested.
- **Wear and weather.** A street's traffic wear is the sum of what each vehicle that drove down it did, and new potholes come only from that and the weather. The limit of six is proved, and so is what's said above of trucks, narrow streets, frost and thaw. The exact amounts and chances are only tested.
- **Closures.** Every house and landmark can always be reached. A closure is refused for that reason only if it would cut one off, and the refusal counts them correctly. That a new town is in one piece is checked whenever a year starts, and a test starts all 9,999.
- **Repairs and tiles.** An order is accepted just when the rule above says, and a refusal gives a true reason and changes nothing. The weeks, tiles and strengths that are given above are proved, as are the kiln's firings and that an order mends its own street alone. Nothing else mends a pothole or takes a tile, no glaze goes below zero, and no crew is on two streets at once. A mosaic's pattern, and how much wear a fill leaves, are only tested.
- **Ranks.** You get the highest rank that you've earned, and in the same town, losing fewer minutes never earns a lower one. Both assume that an unmended year would lose some time. Each rank asks for more than the one before, but the exact percentages are only tested.
- **The plan.** It has at most eight streets, none twice and none that has a mosaic. Planning is refused just as given above. Adding, moving up and removing do that and nothing else, and the only order that changes the plan is a mosaic on a planned street.
- **The foreman.** Rules 9 and 10 are proved of a week, and a season is just such weeks up to its end. Neither is refused until the year is over. The foreman lays only planned mosaics, as they were planned, and never picks a fill that takes a tile which the plan needs. It's only tested, against a separate model of the three steps, that the crew is given that very fill, and that the foreman begins all that it can, on the right streets and in the right glaze.
- **The projection.** Rule 11 is proved. The minutes on Lay a mosaic and Plan it are only tested.
- **Loading, Undo and Redo.** The same town and moves give the same year, whether by playing, loading, Undo or Redo, and a save is cut short only at a move that isn't allowed. Undo and Redo each go one move, and rule 8 is proved. An accepted move leaves nothing to redo, and a refused one changes nothing. That a change of year or another tab's move leaves nothing to redo is only tested.
- **News.** Every week but the first has news, which only a week's passing changes. What it says is only tested.
- **Past years.** The list's order and its limit of twelve are proved, and so is rule 5, of the list alone. Each listed year has a move, none is there twice, and opening one pushes none out.
- **Other tabs.** No key or button makes a move, Undo or Redo until its check for another tab's save has found none. That the check is right is only tested.

All the rest is only tested, including these things that the proved rules rely on:

- Each rule is proved by itself. It isn't proved that a button, a key or a saved move runs the rule that it names, or gets the right foreman.
- Nothing is proved of what the page shows, or of what it saves through a crash, full storage or a sleeping tab.
- The count of lost minutes isn't proved, though the rank and the projection rest on it. Nor are the towns' streets, buildings and drivers, the choice of the worst street, or the figures in the Ledger and the detour.
- The proofs say what happens when a step finishes, and not that it never crashes. Only the route search, an order and Next week are proved never to hang.
- That old saves play as they did is tested by replaying site/src/rules/town_42.json, years in eight other towns, and three with each foreman, against figures that were recorded from the game. If those tests fail after a change, that change alters players' saved years, and mustn't be made.

## The code

The rules and their claims are in site/src/rules/, apart from the page. Beside that folder, play.stet has the year being played, year_change.stet replaces it, and saves.stet keeps it safe. map/ draws the town, and desk/ has the panels next to it. A file's tests are beside it, and their shared helpers are in playing.tests and rules/samples.tests. The scripts in test/ drive Chromium themselves, since a page test can't kill the browser, freeze a tab, fill storage to the last character, run a real worker or force colors.

The page uses Stet's look, icons, zoomable, data_table, dialog, toasts, tooltips and shortcuts. It leaves out these parts:

- It has no need of extra/undo, since the saved moves already give an Undo that outlasts a reload, and Redo needs only the moves that were taken back.
- Past years and the plan are plain lists, and not data_tables, since their order is fixed and their rows are for pressing. The plan leaves out extra/sortable too, since a row moves up one place by a button, and each such step is a saved move.
- The saves don't use storage's area `:unsent`, though it outlasts a crash. Moving there would need room for a second copy of an old save, and would part a tab that runs an earlier version from the rest.
