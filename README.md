# Floor Exit Check

This page is for a building inspector to use before a visit. You paint a floor's walls, exits and room uses, and it shows the long escape walks, the overloaded doors and gaps, and the places where everyone depends on one passage. It also says how many people the floor may hold. It shows where to look, and doesn't certify a building.

## Run it

It's a web page with no server, written in Stet. Stet's pages are experimental, and this one has only been tried in Chromium.

    stet run --watch    # serves it at http://127.0.0.1:8080
    stet test           # runs the tests
    stet prove          # proves the claims
    stet release        # writes the site to site/dist

## Check a floor

The page opens on a sample. This example starts from a blank floor, and uses the limits that the page starts with.

1. Choose **New**, and then **Blank floor**. The Room tool is now in hand, and paints a standing crowd.
2. Drag a box until the line under the drawing reads "Room: 10 m × 5 m". At 0.5 m² each, the room has 100 people, and Findings says "This floor has no exit".
3. Choose **Exit**, and drag down the middle of the left wall until that line reads "Exit: 1,000 mm wide". Findings says "1 place needs attention". It lists Exit A as the "Only way out", with "100 people, over your limit of 60 people".
4. Choose **Capacity**. It says "This floor may hold 60 of its 100 people".
5. Paint another such exit in the right wall. Capacity now says "This floor may hold 100 of its 100 people", and **Findings** says "Nothing is over your limits".

For a real floor, enter your local limits and areas under **Limits**, since the starting ones are only examples. Enter measured widths under **Doors**, and names and head counts under **Rooms**. **Trace** lays a picture of the architect's drawing over the paper.

Each finding is numbered on the drawing. The tabs above it show the check with each exit blocked, and **Walk them out** plays it. Under Capacity, choose a room that's cut to see what holds it back. **Printed sheet** gives you the sheet for your visit, and **Save a copy** gives you a file. Press `?` for the keys.

## What is proved

The check has one *run* with all exits open, and one with each exit blocked in turn. A *gap* is a line of up to 3 m from wall to wall. It's *straight* if it lies along a row or a column, and otherwise *slanting*. A *passage* is a door, an exit or a gap.

The proofs start from a plan, and end at the numbers, the lists and a warning's text.

**Each occupant is counted at exactly one exit, or is listed as trapped,** in every run and whatever counts you enter. A person is only trapped if no allowed steps lead to an exit, and otherwise is counted where their shortest route ends.

**Routes never squeeze diagonally between touching walls.** Each step goes to one of the eight squares around it, and never into a wall or diagonally past one.

**Every warning names the measured value and your limit that it exceeds.** The value was measured at that place in that run, and the text gives both with the right digits and unit.

**Nothing that's over a limit goes without a warning.** Each of these has one:

- An overloaded door or exit has one in any run, and so does a long walk from a room with people in it. A blocked exit that leaves the value the same, which for a walk means when rounded up to 0.1 m, needs no second warning.
- An overloaded gap has one in any run, if it's straight or is a slanting one that was found. The warning may be at another place with at least as many people per meter.
- A door, an exit or a straight gap has one if too many people depend on it. The warning may be at another passage that they all depend on.
- A count has one if it's more than the room's area holds.

**The floor is called clear just when it has people, there's no warning, and nobody is trapped with all exits open.** A blocked exit can still trap people on a clear floor, but no more than may depend on one passage.

**The numbers come from the plan.**

- Every square of floor, door or exit is in exactly one room, door or exit. Each of those is in one piece, and leaves out nothing that's joined to it. No two rooms have the same name.
- A room has the count that you entered, or else its area divided by your area for each person, rounded up. Its people stand on its floor, and a corridor has nobody.
- A room's walk is the route from its farthest square.
- A door or an exit has its measured width if there is one, and otherwise its painted width.
- The load on a door or a gap is the people whose routes start in it or cross it, even by a diagonal step, each counted once. Rounding it to whole people per meter of width never hides an excess or invents one.
- Blocking an exit walls up all of it and nothing else, so it takes nobody.
- The people who depend on a door or an exit are just those who'd lose their last route if it were closed. Those who depend on a gap are just those who must step onto it from one side and off it on the other, apart from any who stand in it.

**The choice of Meters or Feet plays no part in judging a walk.** Its exact length is set against the exact limit, so the same measurements raise the same warnings in either unit. A long walk reads as more than its limit, and each is shown within 1 ft or 0.1 m of the truth. Any allowed number of feet, or of tenths of a meter, becomes exactly that length, and is shown in that unit as the same number, in a warning too.

**Capacity's figures keep within your limits, apart from those on walks.** With its figure in each room, everyone has a way out, and no room has more than its area holds. No door, exit or gap that was found is overloaded in any run, and not too many depend on a door, an exit or a straight gap. A room is only cut if its next person has no way out, or would go over the limit that's named, by the value that's given. "Use these figures" makes them the counts of the rooms that a limit holds back, and changes nothing else.

**A notice is due for just the measured widths and counts that a stroke takes out of the plan.** A count that's kept has the same number, and stays in its own room.

**One New or Open never loses a floor that you've worked on.** Such a floor becomes the previous one, whole. No other floor does, and swapping the two loses neither.

## What is only tested

Everything under "The rules" below is only tested, except where it follows from the proofs above. So are these jobs, on which those proofs rely:

- Finding and measuring slanting gaps is only tested, even right beside a door or an exit, and so is "Only way out" at one. So is that a reported gap runs from wall to wall, within 3 m, which decides where its two sides are.
- It's only tested that a warning that stands in for an overloaded gap takes the same people, and that Capacity names the right passage as an only way out.
- Reading what you type is only tested, and so is keeping it through a switch of unit, a save or a reload. A number that's typed, or read from a file, is checked against its range as the page runs.
- Painting, zooming, undo, saving and opening are only tested, and touch was emulated. That includes which widths and counts a stroke drops, and which floors count as your work.
- All that the page draws and prints is only tested, with its tables, headings, notices and units, and which name or letter each place gets.
- That the check finishes without a panic is only tested, on floors up to the full size of the paper.

Page tests read the numbers and drawings back. On generated plans, with their own scales, areas, widths and limits, the loads, the gaps, who must cross them, the warnings and the capacity are compared with a slow model, and the tables and the sheet with the check's results.

## The rules

### Rooms and people

- The paper has one floor, on 72 by 48 squares of 0.25, 0.5 or 1 m. A stair is painted as an exit.
- A room is a joined patch of one use. Its people are spread evenly, and adding one never moves the others.
- Any room but a corridor can have a head count, until it's blanked. It's a whole number from 0, and all of them together are at most 50,000. One that's more than the area holds raises "Too many for its area". Counts go with their floor, in saves and in Undo.
- A count follows its room through repainting, unless the stroke splits the room, joins it to another or replaces all of it. A room that takes in the whole of another, as when its neighbor is filled with the same use, has been joined to it. One that's only painted over part of its neighbor hasn't.
- Trapped people are always listed, apart from the warnings, since no limit makes them acceptable.

### Walks

- Everyone takes the shortest walk, however crowded it is. A tie goes to the exit that's nearer the top of the paper, and then the left. Furniture, queues and smoke are left out.
- Steps are straight or diagonal, doors are entered head on, and nobody walks on bare paper. So a walk across open floor can come out about 8% longer than a taut string.
- A walk from a corridor or an empty room isn't judged.
- Runs with a blocked exit have their own limits for walks and loads. Blocking one changes nobody's route but those who were going there, and a warning that it leaves the same isn't repeated.

### Meters and feet

- "Walks in" chooses the unit of every walk and both walk limits, and the rest stays metric. Switching it never changes the list of findings. It's kept as one of your limits, and a save that lacks it opens in meters.
- With Feet, walks and limits are shown to the nearest foot of 304.8 mm, with a half going up, and a limit is a whole number from 1 to 32,805. With Meters, a walk is rounded up to 0.1 m, and a limit that was typed in feet is shown to the nearest 0.1 m. Typing the number that a limit already shows makes that its exact length.
- Where that rounding would hide an excess, a warning has one more digit, with the walk rounded up and the limit down. So it reads "90.5 ft, over your limit of 90 ft", or "22.9 m, over your limit of 22.86 m". A walk that's within its limit is never shown above it, so 27.42 m reads 27.4 m under a limit of 90 ft.
- Rooms and the line under the drawing show a walk as a warning would. Limits and the sheet's list of limits always have the usual rounding.

### Doors and exits

- Only the part of an opening that has floor beside it counts as its painted width, which is never more than its narrowest point between two walls. So one that juts into a room is as wide as its hole, and one that runs past a partition or a pillar is as wide as its narrowest part. Paint that as two openings, or measure it.
- A measured width stands even if it's more than was painted, but what a wall across the opening leaves clear is judged as a gap too. Repainting an opening to another size drops its measured width.
- Exits that touch, even at a corner, are one exit. Doors that touch at a corner, as in a slanting wall, are one door unless a wall meets them there.

### Gaps

- A gap's load is judged by the limits for doors, even if there's another way round, as beside a pillar.
- A door may fill part of a gap, and then counts as it's painted. A line that ends at a door or an exit isn't a gap, even while that exit is blocked, and nor is one between an opening's own jambs. A gap may run along the face of either.
- A slanting gap is measured where its walls come closest. Where it passes midway between two squares it has both, and people on the near one have yet to cross it.
- The same gaps are judged, at the same widths, however the floor is flipped or turned. People are spread and ties are broken by their place on the paper, so the counts can differ.
- An overloaded gap is left out of a run if another overloaded place takes all the same people, with at least as many per meter, as those are shown. Between equals, a door or an exit is kept, and otherwise the gap nearest an exit. So a corridor is overloaded once, at its worst point, unless more people join it further on.
- Someone who comes out of a door beside a gap, and can leave on that side, doesn't depend on it.
- A straight corridor is listed once as an "Only way out", at its mouth, and not at all if the door or exit at its end speaks for the same people. A gap that slants, or is partly a door, is left out if any other passage speaks for them, unless its squares happen to be a corridor's whole cross section.
- An overloaded gap takes the number of any "Only way out" gap with which it shares a square.

### Capacity

- Capacity starts empty, and lets in one person at a time. Rooms with counts fill first, and then the rest. The next person goes to the room with the smallest fraction of its people in, and a tie goes to the one that's listed first.
- A room stops when all its people are in, or when one more would be too many for its area, overload a passage in any run, or put too many behind one. Gaps that the findings leave out count too. If several things stop it at once, its area is named first, and then a door or an exit before a gap. A room with no way out may hold nobody, and corridors are listed with nobody in them.
- Long walks change no figure. Capacity names each room in which one would remain, and a room with several counts as one.
- Capacity follows a change a moment later, and is never shown or printed out of date. Printing works it out on the spot.
- "Use these figures" is one step of Undo, and leaves alone a room with no way out. Afterward only long walks and such rooms need attention, and one more person in any room that it changed would break a limit. It's refused, with a notice, if the counts would then pass 50,000, which takes a huge count in a room with no way out.

### Painting and typing

- A stroke that drops a width or a count shows a notice, which names the place as it was called before. Undo brings it back.
- On a touch screen, one finger paints, or with Inspect moves the paper. A pinch zooms with any tool. Once a second finger is down, anywhere on the page, nothing is painted until every finger has been lifted.
- When you're zoomed in, the view follows the arrow keys' cursor, and moves only if that would be out of the frame or under the zoom's buttons.
- A limit, an area, a width or a count that's refused changes nothing, and a notice says what's allowed. A blank limit or area is refused too.
- A comma before three digits marks thousands, and one before fewer is a decimal mark. A count takes only the digits 0 to 9, and commas for the thousands.

### Saving, and the previous floor

- The browser keeps the floor in hand and the previous one through a reload, each whole. If it can't save, the page says so, and then a reload may lose either.
- A new floor or a sample keeps your limits and areas, and an opened file brings its own.
- New offers the previous floor, and choosing it swaps it with the floor in hand. A floor with nothing painted isn't your work, and nor is a sample that's unchanged but for limits and areas. So if you swap from one of those, no floor is kept afterward.
- Undo takes back New, Open or a swap, and puts both floors as they were, until the page is reloaded or another tab changes the plan.

## Known limits

A clear floor may still have a bottleneck, since these can leave it looking clearer than it is:

- The way past a stair isn't judged, even while the stair is blocked, since no gap ends at an exit or runs over one.
- For the same reason, a wall may not overrule an exit's measured width if it's on the exit's outer side, or if the exit slants or stands out into the room. Enter the width that's left clear.
- A stair that's painted as a block counts as wide as its long side. Paint just its top step, or enter its width.
- A corridor that's wider than 3 m isn't judged, and neither the findings nor the sheet say so.
- A slanting gap's width is rounded up to 50 mm, which can hide a small overload.

These can raise a needless warning:

- A corridor that's an only way out is reported again at each bend.
- In a narrow slanting corridor, people who only pass a door can be counted through it, which can cut the capacity too.

These can surprise you as you use the page:

- Limits and areas that you entered on a sample are lost, with no notice, when you open a file.
- When a stroke splits a room, its name may go to the smaller part, with no notice.
- A traced picture can't be moved or turned, and what falls off the paper is cut off.
- Trace shows nothing for an SVG or a PDF, and doesn't say why. Use a PNG or a JPEG.

## The code

The code is in site/src. Its folder rules/ has no vars or views, and holds every claim.

- Start at inspection.stet, which makes the whole check. verdict.stet and trapped.stet say what it comes to, and wording.stet puts it into words.
- gaps.stet says what a gap is, and straight_gaps.stet and slanting_gaps.stet find them. overloads.stet judges their loads.
- passages.stet finds the only ways out. It learns who must cross a gap from dependence.stet, and how far a corridor runs from corridors.stet.
- capacity.stet works out what each room may hold, and capacity_counts.stet enters that in a plan.
- The longer lemmas are in proofs/, the slow models are in model.tests and capacity.tests, and the floors that tests share are in helpers/.

Beside it, state/ is what the page remembers, and runs the capacity in a worker. drawing/ is the floor plan, sheet/ is the printout, and panels/ is the rest of the screen. There, fingers.stet says what a touch does, number_field.stet has the field for every typed number, and schedule_table.stet draws every table. worked_example.tests follows the example above.

The page uses Stet's look, data_table, zoomable, gestures, undo, uploads, icons, tabs, menus, dialog, toasts, tooltips and shortcuts. It leaves out panes, since the drawing has a fixed shape and zooms, and on a phone the side panel goes below it.
