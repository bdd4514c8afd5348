# Floor Exit Check

Paint a floor's walls, exits and room uses, and see its long escape walks, its overloaded doors and gaps, and the places where everyone depends on one passage. It also says how many people the floor may hold. It's for a building inspector to use before a visit. It shows where to look, and doesn't certify a building.

It's a web page with no server, written in Stet. Stet's pages are experimental, and this one has only been tried in Chromium.

    stet run --watch    # serves it at http://127.0.0.1:8080
    stet test           # runs the tests
    stet prove          # proves the claims
    stet release        # writes the site to site/dist

## Using it

1. **Paint.** It opens on a sample. Choose New for a blank floor, drag out rooms, and put doors and exits in their walls. Trace lays a picture of the architect's drawing over the paper.
2. **Enter the local figures** under Limits. The starting ones are only examples, and "Walks in" chooses meters or feet. Under Doors you can enter widths that you've measured, and under Rooms, names and head counts.
3. **Read the findings.** Each is numbered on the drawing. The tabs above it show the check with each exit blocked, and "Walk them out" plays it.
4. **See how many it may hold** under Capacity. Choose a room that's cut to see what holds it back. "Use these figures" enters them as counts.
5. **Print the sheet.** The browser keeps the plan and the one that it replaced, and "Save a copy" gives you a file.

On a touch screen, one finger paints and a pinch zooms, whichever tool is in hand. Press `?` for the keys. When you're zoomed in, the view follows the arrow keys' cursor, and moves only if it would be out of the frame or under the zoom's buttons.

## The rules that it keeps

"Every run" means with all exits open, and with each one blocked in turn. A *gap* is a line of up to 3 m from wall to wall, and a *straight* one lies along a row or a column. A *passage* is a door, an exit or a gap.

**Each occupant is counted at exactly one exit, or is listed as trapped,** whatever counts you enter. That's proved for every run. So is that a person is only trapped if no allowed steps lead to an exit, and otherwise is counted where their shortest route ends.

**Routes never squeeze diagonally between touching walls.** It's proved that each step goes to one of the eight squares around it, and never into a wall or diagonally past one.

**Every warning names the measured value and the user's limit that it exceeds.** It's proved that the value was measured at that place in that run, that it's over your limit, and that the text gives both with the right digits and unit. For a count, the limit is what the room's area holds. In either unit, a long walk reads as more than its limit, and each figure is within 1 ft or 0.1 m of its exact length.

**Nothing that's over a limit goes without a warning.** It's proved that each of these has one:

- An overloaded door or exit, or a long walk from a room with people in it, in any run. The warning isn't repeated for a blocked exit that leaves its value the same, which for a walk means to 0.1 m.
- A count above what the room's area holds.
- Too many people who depend on a door, an exit, or a straight gap. The warning may be at another passage that they all depend on.

It's also proved that the floor is called clear just when it has people, there's no warning, and nobody is trapped with all exits open. A blocked exit can still trap people on a clear floor, but no more than may depend on one passage.

**A floor is never called clear while a gap is overloaded, whichever exit is blocked.** That's proved for every straight gap, and for each slanting one that's found. The warning may be at another place with at least as many people per meter in that run. That it takes the same people is only tested.

**Nor is it called clear while too many people must cross one gap.** That's proved for every straight gap, and only tested for slanting ones. It's also only tested that slanting gaps are found right beside a door or an exit.

**The same gaps are judged, at the same widths, however the floor is flipped or turned.** That's only tested, on generated floors in all eight positions. People are spread and tied routes are chosen by their place on the paper, so the counts can differ.

**A touch with more than one finger never changes the floor.** Once a second finger is down, anywhere on the page, no tool paints until every finger has been lifted. That's only tested, with emulated touch.

**Switching between Meters and Feet never adds or removes a warning.** It's proved that walks are judged by their exact lengths, and that the same measurements raise the same warnings in either unit. That the whole list of findings comes out the same is only tested.

**A limit reads as you typed it whenever its unit is chosen.** It's proved that each allowed number of feet, or of tenths of a meter, becomes exactly that length, and is shown in that unit as the same number, in a warning too. Reading what you typed, and keeping it through a switch, a save or a reload, are only tested.

**The figures come from the plan.** These are proved:

- Every square of floor, door or exit is in exactly one room, door or exit. Each of those is in one piece, and leaves out nothing that's joined to it.
- A room has the count that you entered, or else its area divided by your area for each person, rounded up. Its people stand on its floor, and a corridor has nobody. No two rooms have the same name.
- A door or an exit has its measured width if there is one, and otherwise its painted width.
- The load on a door or a gap is the number of people whose routes start in it or cross it, each counted once. Rounding it to whole people per meter never hides an excess or invents one.
- A room's walk is the route from its farthest square.
- Blocking an exit walls up all of it and nothing else, so it takes nobody.
- The people who depend on a door or an exit are just those who'd lose their last route if it were closed. Those who depend on a gap are just those who must cross it, apart from any who stand in it. That a reported gap runs from wall to wall, and so where its two sides are, is only tested.

**Painting never drops a measured width or a count without saying so.** It's proved that a notice is due for just those that a stroke takes out of the plan, and that a count that's kept has the same number and stays in its own room. It's only tested that a stroke takes out each one that no longer applies, and shows the notices.

**After "Use these figures", only long walks and rooms with no way out need attention, and one more person in any room that it changed would break a limit.** These are proved:

- With Capacity's figure in each room, everyone has a way out, and no room is above its area's figure. No door, exit or gap that was found is overloaded in any run, and not too many depend on a door, an exit, or a straight gap.
- A room is only cut if its next person has no way out, or would go over the limit that's named, by the value that's given.
- Using the figures makes them the counts of the rooms that a limit holds back, and changes nothing else.

It's only tested that a fresh check of the new counts agrees, that rooms fill in the order given under "Capacity" below, and that the right passage is named as an only way out.

**One New or Open never loses a floor that you've worked on, even after a reload.** It's proved that such a floor becomes the previous one, whole, that no other floor does, and that a swap loses neither. Telling which floors you've worked on, and keeping them in the browser, are only tested. Limits and areas alone don't count as work.

### Where the proofs stop

**A clear floor may still have a bottleneck.** The proofs only cover the gaps that are judged, and "Known limits" has those that aren't. Finding and measuring a slanting gap is only tested, and so is "Only way out" at one.

The proofs start from a plan, and end at the figures, the lists and a warning's text. That the check finishes, without a panic, is only tested, on floors up to the full size of the paper. A number that's typed in, or read from a file, is checked against its range at run time.

These are only tested too:

- Painting, zooming, undo, saving and opening files.
- Painted widths, spreading people evenly, and which name or letter each place gets.
- Which steps are allowed, beyond the rule on walls above, and that a blocked exit changes nobody else's route.
- Which overloaded gaps are left out.
- That adding a person moves nobody, which long walks would remain, and that Capacity is never shown or printed out of date.
- That a warning isn't repeated, that a corridor is reported at its mouth, and that a reported gap is at most 3 m wide.
- That each part of the page uses the unit that's chosen, and which entries are refused, apart from the range of a walk limit.
- The tables, each warning's heading and explanation, the verdict's wording and counts, and all that the page draws and prints.

Page tests read the figures and drawings back. On generated plans, with their own scales, areas, widths and limits, the loads, the gaps, who must cross them, the warnings and the capacity are compared with a slow model, and the tables and the sheet with the check's results.

## Known limits

These can leave a floor looking clearer than it is:

- The way past a stair isn't judged, even while the stair is blocked, since no gap ends at an exit or runs over one.
- For the same reason, a wall may not overrule an exit's measured width if it's on the exit's outer side, or if the exit slants or stands out into the room. Enter the width that's left clear.
- A stair that's painted as a block counts as wide as its long side. Paint just its top step, or enter its width.
- A corridor that's wider than 3 m isn't judged, and neither the findings nor the sheet say so.
- A slanting gap's width is rounded up to 50 mm, which can hide a small overload.

These can raise a needless warning:

- A corridor that's an only way out is reported again at each bend.
- In a narrow slanting corridor, people who only pass a door can be counted through it, which can cut the capacity too.

And in using the page:

- Limits and areas that you entered on a sample are lost, with no notice, when you open a file.
- When a stroke splits a room, its name may go to the smaller part, with no notice.
- A traced picture can't be moved or turned, and what falls off the paper is cut off.
- Trace shows nothing for an SVG or a PDF, and doesn't say why. Use a PNG or a JPEG.

## Where the brief was silent

- **Paper.** It's 72 by 48 squares of 0.25, 0.5 or 1 m, for one floor. Units are metric, unless you choose feet for walks. A stair is painted as an exit.
- **People.** A room is a joined patch of one use. It holds its area divided by the area for each person, rounded up, and they're spread evenly. A corridor holds nobody, and walks from it aren't judged.
- **Head counts.** Any room but a corridor can have one, which replaces its area's figure until it's blanked. It's a whole number from 0, and all of them together are at most 50,000. Adding a person never moves the others, and an empty room's walk isn't judged. A count above the area's figure raises "Too many for its area". Counts belong to the floor, in saves, Undo and the previous floor.
- **A count follows its room** through repainting, unless the stroke splits the room, joins it to another or replaces all of it. Then it's dropped, with a notice that names the room as it was called before the stroke. A room that takes in the whole of another, as when its neighbor is filled with the same use, has been joined to it. One that's only painted over part of its neighbor hasn't.
- **Capacity** starts empty, and lets in one person at a time. Rooms with counts fill first, and then the rest. The next person goes to the room with the smallest fraction of its people in, and a tie to the one that's listed first. A room stops when all its people are in, or when the next would exceed its area's figure, overload a door, exit or gap in any run, or put too many behind one passage. Gaps that the findings leave out count too. A room with no way out may hold nobody. Long walks change no figure, and Capacity names the rooms in which one would remain. It follows a change a moment later, and is never shown or printed out of date.
- **"Use these figures"** enters the figure of each room that's cut as its count, in one step of Undo, and leaves alone a room with no way out. Afterward only long walks and rooms with no way out need attention, and one more person in any room that it changed would break a limit. It's refused, with a notice, if the counts would then pass 50,000, which takes a huge count in a room with no way out.
- **What holds a room back** is what stopped it. If several things did at once, its area is named first, and then a door or an exit before a gap. A room with several long walks counts as one. Capacity lists corridors too, with nobody in them. Printing doesn't wait for the figures to follow, but works them out on the spot.
- **Walks.** Everyone takes the shortest walk, however crowded it is, and a tie goes to the exit that's nearer the top of the paper, and then the left. Blocking an exit changes nobody's route but those who were going there. Steps are straight or diagonal, doors are entered head on, and nobody walks on bare paper. So a walk across open floor can come out about 8% longer than a taut string. A room's walk is from its farthest square. Furniture, queues and smoke are left out.
- **"Walks in"** chooses meters or feet for every walk and both walk limits, and for nothing else. It's one of your limits, so it goes with them in saves, Undo, New and the previous floor, and an older save opens in meters. A walk is judged by its exact length against the exact length that you typed, so switching never adds or removes a warning, and a limit reads as you typed it whenever its unit is chosen. With Feet, both are shown to the nearest foot of 304.8 mm, a half going up, and a limit is a whole number from 1 to 32,805. With Meters, a walk is rounded up to 0.1 m, and a limit that was typed in feet is shown to the nearest 0.1 m. Typing over a limit with the figure that it already shows makes that its exact length.
- **Where that rounding would hide an excess or invent one,** the figures give way. A warning never reads "90 ft, over your limit of 90 ft". It has one more digit where it needs one, with the walk rounded up and the limit down, as in "90.5 ft, over your limit of 90 ft" or "22.9 m, over your limit of 22.86 m". A walk that's within its limit is never shown above it, so 27.42 m reads 27.4 m under a limit of 90 ft. Rooms and the line under the drawing give the same figure as a warning would. Limits and the sheet's list of limits always have the usual figures.
- **An entry that's refused** changes nothing, and a notice says what's allowed. That goes for every limit, width and area, and for a limit or an area that's left blank. A comma before three digits marks thousands, and one before fewer is a decimal mark.
- **Doors.** A load is in people per meter of width. Only the part of an opening that has floor beside it counts as its width. It's never wider than its narrowest point between two walls. So one that juts into a room is as wide as its hole, and one that runs past a partition or a pillar is as wide as its narrowest part. Paint that as two openings, or enter its measured width. A measured width stands, even if it's more than was painted, but what a wall across the opening leaves clear is judged as a gap too. Repainting an opening to another size drops its measured width, with a notice that names it as it was called before the stroke. Undo brings the width back. Exits that touch, even at a corner, are one exit. Doors that touch at a corner, as in a slanting wall, are one door unless a wall meets them there.
- **Gaps** are judged by the limits for doors, in every run. A gap is a line of up to 3 m from wall to wall, at any angle, even if there's another way round, as beside a pillar. **The load on a corridor that's wider than 3 m isn't judged.** A door may fill part of a gap, and then counts as it's painted. A line that ends at a door or an exit isn't a gap, even while that exit is blocked, and nor is one between an opening's own jambs. A gap may run along the face of either. A slanting gap is measured where its walls come closest, and rounded up to 50 mm. Where it passes midway between two squares, it has both. Its load is the people whose routes set foot on it or step diagonally through it, each counted once.
- **A gap is left out** of a run if another overloaded place takes all the same people, with at least as many per meter, as those figures are shown. Between equals, a door or an exit is kept, and else the gap nearest an exit. So a corridor is reported once, at its worst point, unless more people join it further on. A gap takes the number of any "Only way out" gap with which it shares a square.
- **Blocked exits** have their own limits for walks and loads. The list doesn't repeat a warning for a blocked exit that leaves its value the same. For a walk that means the same when rounded up to 0.1 m, whichever unit is chosen.
- **One passage.** That's a door, an exit, or a gap of up to 3 m from wall to wall. A gap may lie at any angle, and a door may fill part of it. People depend on a door or an exit if closing it leaves them no way out. They depend on a gap only if they must cross it, by stepping onto it from one side and off it on the other. So someone who comes out of a door beside it, and can leave on that side, doesn't. Where a gap has two squares abreast, people on the near one have yet to cross it. A straight corridor is reported once, and not at all if the door or exit at its end already speaks for the same people. A gap that slants, or is partly a door, is left out if any other passage speaks for them.
- **Trapped people** are always listed, apart from the warnings, since no limit makes them acceptable. If they're only trapped when an exit is blocked, that raises a warning when they're more than may depend on one passage.
- **A new floor or a sample** keeps your limits and areas, and an opened file brings its own. Undo takes back any of these, until the page is reloaded or another tab changes the plan.
- **The previous floor** is the last one that New or Open replaced. The browser keeps it whole, and New offers it. A floor with nothing painted, or a sample that's unchanged but for limits and areas, never takes its place. Choosing it swaps it with the floor in hand, so if that's such a floor, none is kept afterward. Undo puts both floors back as they were. If the browser can't save, the page says so, and then a reload may lose either.

## The code

In site/src, rules/ has no vars or views, and holds every claim. Start at rules/inspection.stet, and then rules/capacity.stet, which the page runs in a worker. rules/gaps.stet and rules/pinches.stet find the gaps, and rules/dependence.stet finds who must cross one. The longer lemmas are in rules/proofs/, and the slow models are in rules/model.tests and rules/capacity.tests. state/ is what the page remembers, drawing/ is the floor plan, panels/ is the rest of the screen, and sheet/ is the printout.

It uses Stet's look, data_table, zoomable, gestures, undo, uploads, icons, tabs, menus, dialog, toasts, tooltips and shortcuts. It leaves out panes, since the drawing has a fixed shape and zooms, and on a phone the side panel goes below it.
