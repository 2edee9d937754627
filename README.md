# The Mosaic Road Crew

A game in a web page. You patch a town's potholes with bright tiles, while drivers dodge both holes and roadwork and wear out the side streets. After 52 weeks the town is a patchwork of your repairs, and it ranks you by the time that you saved its drivers.

It's HTML and SVG, written in Stet, whose pages are experimental. It has only been tried in Chromium.

    stet run --watch    # serves the page, and needs Node 22.15 or later
    stet test           # needs Chromium too
    stet prove

## How to play

Click a street, choose glazes and a pattern, and give each of your two crews a job. Then press **Next week**.

- A **quick fill** takes a crew one week, and four tiles for each pothole. The street stays open, but patched asphalt breaks sooner.
- A **mosaic** takes a crew two weeks, closes the street for three, and is eight times as strong as asphalt. The map shows the detour first, and warns you if trucks would take a lane.

The keys are W for the worst street, F to fill, M for a mosaic, N for the next week and U to undo. The year is saved in the browser. A town's number always gives the same streets and weather, so friends can compare their years.

## The rules, and what's proved

The rules are in site/src/rules/, which has no vars or views. The proofs cover every call that returns. That calls end, and don't panic, is only tested.

1. **Each driver takes the cheapest open route.** It's proved that every trip follows open streets from its start to its end, that no open route costs less after the trips before it, and that a driver who has any open route makes a trip. The formula for a street's cost, from its length, queue, roadwork and potholes, is only tested.
2. **Traffic wear comes only from vehicles that used the street.** It's proved that a week's traffic wear is worked out from just the cars and trucks whose routes went down the street, that an unused street takes none, and that a week's new potholes come only from that wear and the weather's. A truck's rate on a lane is proved to be 40 times a car's. Turning the counts and rates into wear is only tested.
3. **A closure that would cut off a house is refused.** It's proved that every house and landmark can always be reached from the town's main crossroads, that a closure is never refused for this reason unless it would cut one off, and that a refused order changes nothing. The number of buildings in the refusal is only tested. That a new town is in one piece is checked whenever a year starts.
4. **Tiles are spent in whole numbers.** A repair is paid for with a list of tiles. It's proved that an order takes just that list from the kiln, that a passing week takes none, and that no glaze goes below zero. Which tiles are on a repair's list is only tested.

It's also proved that no crew is on two streets at once.

All the rest is only tested: that a good order is accepted, how long work takes, the towns, the weather, the score, saving and undo, and all that the page shows.

## Where the brief was silent

- A turn is a week, in which each driver makes one trip. Drivers set out in a fixed order, and the "current delay" is the queue that those before them have made. The moving vehicles repeat those trips, for show.
- A building is reached by its corner, and a closure leaves the corners open. So a dead end where someone lives can be filled, but can't have a mosaic.
- "A kiln's worth" is 90 tiles in each of six glazes. The kiln fires at the start of each season, so that a year can't run dry by summer.
- Weather wears every street, used or not, apart from what traffic does. A street has six potholes at most.
- Lost time is measured against the same trips on perfect streets, and a pothole counts as 20 seconds. The rank compares it with the same year left unmended.
- Undo goes back as far as you like. A save is the town's number and the moves, which are played again on loading. So a change to the rules or the generator changes saved years, and cuts one short at any move that's no longer allowed.

## The code

Beside rules/, site/src has play.stet for the page's state, map/ for the drawing, and desk/ for the panels next to it.

The page uses Stet's look, icons, zoomable, data_table, dialog, toasts, tooltips and shortcuts. It leaves out extra/undo, since the saved moves already give an undo that outlasts a reload.
