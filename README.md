# The Mosaic Road Crew

A game in a web page. You patch a town's potholes with bright tiles, while drivers dodge both holes and roadwork and wear out the side streets. After 52 weeks the town is a patchwork of your repairs, and it ranks you by the time that you saved its drivers.

It's HTML and SVG, written in Stet, whose pages are experimental. It has only been tried in Chromium.

    stet run --watch    # serves the page, and needs Node 22.15 or later
    stet test           # needs Chromium too, and --scripts adds crashes, full storage and the like
    stet prove

## How to play

Click a street, choose glazes and a pattern, and give each of your two crews a job. Then press **Next week**.

- A **quick fill** takes a crew one week, and four tiles for each pothole. The street stays open, but patched asphalt breaks sooner.
- A **mosaic** takes a crew two weeks, closes the street for three, and is eight times as strong as asphalt. The map shows the detour first, and warns you if trucks would take a lane.

Or plan the mosaics, and hand over the chores. **Plan it** puts a mosaic on the plan, the **foreman** runs a week or a season for you, and the **projection** says how the year would end if the foreman ran the rest. Their rules are below.

You can also choose a street by its name in the news, the plan, a crew's card or the detour's sentence. When a street is chosen other than on the map, and its middle is out of view, the map moves to show it at the same zoom. The page scrolls too, if it has to, so that the street's middle is in the window and clear of the bottom bar and any notice. Once the year is over, choosing a street shows its name and condition with the report.

The keys are W for the worst street, F to fill, M for a mosaic, P to plan one, N for the next week, L to leave it to the foreman, U to undo and R to redo. Holding one doesn't repeat it, and the same warning shows only once at a time. The year is saved in the browser. A new year moves it to **Past years**, and for half a minute the page offers to bring it back. A town's number always gives the same streets and weather, so friends can compare their years.

In a high-contrast theme, the forecast, the chart, the glazes and whatever else speaks by its color keep their colors. The chosen glazes, the chosen pattern and this week are ringed in the theme's own.

## The owner's rules

These must always hold:

- A year that has a move is never lost by starting or opening another, until twelve later ones push it out.
- No crash, full storage or sleeping tab loses a year that was saved, beyond the limits below.
- Every year and every list of past years that an earlier version saved still opens.
- A street that's chosen other than on the map comes into sight, however the phone is held.
- Undo and then Redo gives back exactly the year that you had, news included.
- No change may alter how a saved year plays: it opens with the same streets, tiles and score. So a saved move keeps its meaning for good, and a new rule needs a new kind of move.
- The foreman does only what you could have ordered by hand, with the same effect on streets, tiles and score.
- The projection is exact: if you leave the rest of the year to the foreman, by weeks or by seasons, it ends on that very figure.
- When you press either of the foreman's buttons, no street that has just one pothole gets a fill.

**The plan is a list of mosaics for the foreman to lay.**

- **Plan it** adds the chosen street to the end, with the current glazes and pattern. It takes no crew or tiles.
- It's refused, with the first reason that applies, if the year is over, the street has a mosaic or is already planned, closing it would cut off a building even with every other street open, or the plan already has eight.
- Until the year ends, the desk lists the plan and the map marks its streets. A row has the street's name, its price, any reason that it can't begin now, and buttons to move it up and remove it.
- Laying a mosaic on a planned street by hand takes it off the plan. Otherwise your own orders, and Next week, ignore the plan.

**The foreman runs this week, or every week to the end of this season.** Your chosen glazes and pattern stay as they were. In each week, the foreman:

1. Goes down the plan, and begins each mosaic that wouldn't be refused at that moment. Those come off the plan, and the rest keep their order.
2. Gives each crew that's still free a quick fill, but only on a street that has two or more potholes, whatever its surface or traffic. Of those, it's the one that Worst street would rank first, looking again after each order. The fill takes the glaze with the most to spare, which is its stock less what the plan still needs of it. Ties go to the first in the kiln's order. If that's too few, or no street has two potholes, the crew rests.
3. Passes the week. Its news also names the streets that the foreman began work on.

A planned mosaic begins whether its street has potholes or not. Worst street still chooses a street with one pothole if that's the worst, and you can fill it yourself.

The foreman used to fill a lone pothole too. A press that was saved back then still plays that way, when its year is opened and when it's undone and redone. Every new press, and the projection, follow the rule above, even in such a year.

Each change to the plan, and each press of a foreman's button, is one move, even for a whole season. Undo, Redo, reloading, other tabs and Past years treat these like any move, and a refused one changes nothing.

**The projection is how the year would end if the foreman ran all the rest,** with the plan as it stands. Until the year ends, the page shows its minutes lost and its percentage saved. Lay a mosaic and Plan it, when enabled, each say how many minutes pressing it would take off the projection or add to it, or that it makes no difference. These figures follow a moment later, and an out-of-date one never shows.

**Past years are kept.**

- Any year that has a move goes on a list when it's replaced. **Past years** opens the list, most recently replaced first. It outlasts a reload, and every tab sees the same one.
- A row gives the town's name and number, and either the week reached or, for a finished year, the rank and the percentage saved.
- Opening a row makes that the year being played, Undo and all, and takes it off the list. The year that it replaces goes on the list, if it has a move. "Bring it back" does the same. Two years with the same town and moves are listed once.
- The list holds twelve years. A thirteenth pushes out the one that was replaced longest ago. Opening a row never pushes one out.
- A list that can't be read gets a warning, and doesn't harm the year being played.

**What's saved stays saved.**

- Any move or change of year that was made two seconds or more before a crash is there again, Past years included. It may return a moment after the page opens.
- If there's no room to keep both years, New town, a row and "Bring it back" are refused with the reason, and change nothing. A browser that allows no storage can still play and start new towns.
- No move, Undo or Redo is made on a year that another tab has since saved over. The tab drops that press, and shows the newer year.

**Undo has a Redo.** It makes again the move that was last taken back, with the same glazes and pattern, and can be repeated as far as Undo went. Any other accepted move, a change of year, a move in another tab or a reload leaves nothing to redo. A refused order doesn't affect it.

**Ranks are the same in every town.** In the owner's model of the rules, careful play saved 71% to 78% in each of twenty towns, and the top rank asks for 70%.

**Six potholes is the most** that a street can have, however many trucks go on using it.

## Limits

- A crash can lose what was done in its last two seconds.
- If two tabs save within milliseconds of each other, one's save can be lost.
- Opening a damaged past year, or replacing a damaged year, keeps only the moves before the damage.
- At a slight zoom, the zoom buttons can cover a street in their corner.
- A zoomed map doesn't follow Tab.
- A street that's being filled shows no detour that week.
- The projection waits as long as its worker is still loading.

## The rules, and what's proved

The rules are in site/src/rules/, apart from the page. Four things that all of them rely on are only tested:

- **That the right rule is run.** Each rule is proved by itself. It isn't proved that a button, a key or a saved move carries out the order that it names, or that today's presses get today's foreman and older saves the old one.
- **All that the page shows, and all that it saves** in the browser or shares between tabs. It's proved only that no key or button makes a move, Undo or Redo until its check for another tab's save has found none. That the check is right is tested.
- **The count of lost minutes,** for your year and the unmended one. The rank and the projection both rest on it.
- **That nothing crashes or hangs.** The proofs say what happens when a step finishes. Only the route search, an order and Next week are proved never to hang.

The brief's four rules:

1. **Each driver takes the cheapest open route.**
   - It's proved that in every town, whatever is closed, each driver makes exactly one trip a week, in a fixed order, and nobody else makes one. Each trip follows open streets from its start to its end. No open route costs less, counting the queues that earlier drivers have made.
   - It's proved that a pothole adds 20 seconds to a street's cost and roadwork adds 30, and that more traffic never lowers it. The exact times for a street's length and its queue are only tested.
2. **Traffic wear comes only from vehicles that used the street.**
   - It's proved that a street's traffic wear in a week is the sum of what each vehicle that drove down it did, so an unused or closed street takes none. New potholes come only from that wear and the weather's.
   - It's proved that a truck does at least six times a car's wear, and 40 times on a lane, and that narrower streets wear faster. The exact amounts are only tested.
3. **A closure that would cut off a house is refused.**
   - It's proved that every house and landmark can always be reached from the town's main crossroads, that a closure is never refused for this reason unless it would cut one off, and that the refusal counts those buildings correctly.
   - That a new town is in one piece is checked whenever a year starts, and a test starts all 9,999.
4. **Tiles are spent in whole numbers.**
   - It's proved that a fill takes four tiles of its glaze for each pothole. A mosaic takes just the tiles that it lays: as many whole columns as fit, in the chosen glazes. Their pattern is only tested.
   - It's proved that nothing else takes a tile, and that no glaze goes below zero. The kiln fires 90 of each glaze at the start of each season, and at no other time.

These are proved too, except where they say otherwise:

- **Orders.** An order is accepted just when the year isn't over, the street has no work on it, there's something to do, no building would be cut off, a crew is free and there are enough tiles. There's something to do if the street has a pothole, or if the order is for its first mosaic. A refusal gives a true reason and changes nothing. An accepted order mends all of its street's potholes, and leaves every other street just as it was. Nothing else removes a pothole.
- **Work.** A fill takes a crew one week and leaves the street open. A mosaic takes a crew two weeks and closes the street for three. No crew is on two streets at once.
- **Surfaces.** A mosaic is eight times as strong as asphalt, and is still a mosaic after a fill. A fill turns asphalt into patched asphalt, which is weaker. No street has more than six potholes. How much wear a fill leaves is only tested.
- **Weather.** A year has 52 weeks, with a frost in midwinter and none in summer. A thaw comes just when a frost ends, and wears streets the most. The exact chances and amounts are only tested.
- **Ranks.** You get the highest rank that you've earned, and in the same town, losing fewer minutes never earns a lower one. Both assume that an unmended year would lose some time. Each rank asks for more than the one before, but the exact percentages are only tested.
- **The plan.** It has at most eight streets, none twice and none that has a mosaic. Planning is refused just for the reasons under "The owner's rules", with the first that applies. Adding, moving up and removing do just that, and change no street, crew, tile or news. A mosaic takes its own street off the plan. No other order changes it, and nor does Next week.
- **The foreman.**
  - A foreman's week does only what you could have done with orders and Next week, to the same effect on streets, tiles, lost time and the plan. A season is just such weeks, up to the season's end. Neither is refused until the year is over.
  - The foreman lays only planned mosaics, in their planned glazes and pattern.
  - Today's foreman fills only streets that had two or more potholes when the week began.
  - A fill never takes a tile that the plan needs. That's proved of the step that picks a fill. That the crew is then given that very fill is only tested.
  - That the foreman begins every mosaic that it can, fills whenever it can, and picks the right street and glaze, is only tested, against a separate model of its three steps.
- **The projection.** It's the score that the year would end on if the foreman ran the rest, and leaving a week or a season to the foreman doesn't change it. The minutes on Lay a mosaic and Plan it are only tested, as is that an old figure never shows.
- **Loading.** A save is cut short only at a move that isn't allowed. The same town and moves give the same year, news and all, whether you got there by playing, loading, Undo or Redo. That a save from an earlier version still plays as it did is only tested.
- **Undo and Redo.** Undo takes back just the last move, and Redo makes just the one that was last taken back. Undo and then Redo gives back exactly the same year. An accepted move leaves nothing to redo, and a refused one changes nothing. That a change of year or another tab's move leaves nothing to redo is only tested.
- **News.** Every week but the first has news, and only a week's passing changes it. What it says is only tested.
- **Past years.** The list has at most twelve years, each with a move and none twice. A replaced year that has a move goes on top, unless it's the very year that's opened, and the rest keep their order. A year leaves only by being opened, or as the oldest when twelve later ones are listed. Opening a listed year pushes none out. This is about the list alone. That it and the year are saved safely, through a crash, full storage or a sleeping tab, is only tested.

All the rest is only tested: the towns' streets, buildings and drivers, which street Worst street chooses, and the figures in the ledger and the detour's preview.

The tests replay one whole saved year, site/src/rules/town_42.json, years in eight other towns, and three that have a plan and the foreman, under both the old rule and today's, against figures that were recorded from the game. If they fail after a change to the rules, the foreman or the generator, that change alters the years that players have saved, and mustn't be made.

## Where the brief was silent

- A turn is a week, in which each driver makes one trip. Drivers set out in a fixed order, and the "current delay" is the queue that those before them have made. The moving vehicles repeat those trips, for show.
- A building is reached by its corner, and a closure leaves the corners open. So a dead end where someone lives can be filled, but can't have a mosaic.
- "A kiln's worth" is 90 tiles in each of six glazes. The kiln fires at the start of each season, so that a year can't run dry by summer.
- Weather wears every street, used or not, apart from what traffic does. A street has six potholes at most.
- Lost time is measured against the same trips on perfect streets, and a pothole counts as 20 seconds. The rank compares it with the same year left unmended.
- The news is always that of the last finished week, so week 1 has none, and week 52's shows with the report.
- A street that's being filled can be planned. One whose mosaic is still being laid counts as having a mosaic. The first row can't be moved up, and a row's reason is the one that Lay a mosaic would give now, whatever the rows above it would take.
- Undoing or redoing a change to the plan chooses its street, as it does for an order. After a foreman's season, the news is that of its last week. Holding Enter on a foreman's button or a row's doesn't repeat it either.
- A press from before the foreman's rule changed is a different move from the same press today. So Past years lists two years that differ only in that, even if they came out alike.
- A projection that's worse than no repairs has a negative percentage. It's worked out in a worker, or by the page itself if none can be loaded, and says "Working it out…" meanwhile. Page tests have no real worker, so both of those were tried by hand.
- Undo goes back as far as the start of the year. A save is the town's number and the moves, which are played again on loading. A damaged save is cut short at any move that isn't allowed. The page warns of a save that was cut short or couldn't be read, and leaves it alone until the next move.
- A row counts a losing year's percentage as negative. If the year being played has the same town and moves as a row that's opened, they're one year, and it leaves the list. "Bring it back" is offered only while its year is listed.
- A list of past years that can't be read is left alone until a year is next put on it.
- If a move can't be saved, the page says so and play goes on. A change of year needs room for the save that grows before the other shrinks. It's never refused while nothing at all is saved, and both years are then saved at the first move that has room.
- A press that's made after a crash, before the lost play is back, is dropped. A tab that wakes may show its press for a moment before it's dropped. A row that another tab has meanwhile taken off the list doesn't open.
- The page warns once if it can't make a save safe from a crash. If there's no room to put back what a crash took, it says so, and tries again at each reload until a move is saved.

## The code

Beside rules/, site/src has play.stet for the page's state, saves.stet and backup.stet for keeping it safe, outlook.stet for working out the projection, map/ for the drawing, and desk/ for the panels next to it. The scripts in test/ drive Chromium themselves, since a page test can't kill the browser, freeze a tab, fill storage to the last character or force colors. Phones and high contrast have only been tried in its emulation.

The page uses Stet's look, icons, zoomable, data_table, dialog, toasts, tooltips and shortcuts. It leaves out extra/undo, since the saved moves already give an undo that outlasts a reload, and Redo needs only the moves that were taken back. Past years is a plain list and not a data_table, since each row is one button and the order is fixed. So is the plan, which also leaves out extra/sortable: its rows move up one place by a button, and each such step is a saved move. The saves leave out storage's area `:unsent`, which also outlasts a crash: moving there would need room for a second copy of an old save, and would part a tab that runs an earlier version from the rest.
