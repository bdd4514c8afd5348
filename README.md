# Floor Exit Check

Paint a floor's walls, exits and room uses, and see its long escape walks, its overloaded doors, and the places where everyone depends on one passage. It's for a building inspector to use before a visit. It shows where to look, and doesn't certify a building.

It's a web page with no server, written in Stet. Stet's pages are experimental, and this one has only been tried in Chromium.

    stet run --watch    # serves it at http://127.0.0.1:8080
    stet test           # runs the tests
    stet prove          # proves the claims
    stet release        # writes the site to site/dist

## Using it

1. **Paint.** It opens on a sample. Choose New for a blank floor, drag out rooms, and put doors and exits in their walls. Trace lays a picture of the architect's drawing over the paper.
2. **Enter the local figures** under Limits. The starting ones are only examples. Under Doors you can enter widths that you've measured, and under Rooms, names.
3. **Read the findings.** Each is numbered on the drawing. The tabs above it show the check with each exit blocked, and "Walk them out" plays it.
4. **Print the sheet.** The browser keeps the plan, and "Save a copy" gives you a file.

Press `?` for the keys.

## The rules that it keeps

**Each occupant is counted at exactly one exit, or is listed as trapped.** It's proved, with all exits open and with each one blocked, that a person is counted at the exit where their route ends, that the trapped are just those who have no route, and that together they come to all the people that the rooms hold. It's also proved that someone has a route whenever allowed steps could take them to an exit, and that it's the shortest. Gathering squares into rooms, doors and exits is only tested.

**Routes never squeeze diagonally between touching walls.** It's proved that each step of a route goes to one of the eight squares around it, and never into a wall or diagonally past one.

**Every warning names the measured value and the user's limit that it exceeds.** It's proved that a warning's value is over its limit, that the limit comes from the plan, and that its text has both. It's proved too that rounding a walk or a load never hides an excess or invents one, and that the floor is never called clear while there's a warning, or while someone is trapped with all exits open. Picking the right limit for each kind of warning, and writing out its numbers, are only tested.

These are also only tested: the loads on inner doors, painted widths, each room's longest walk, finding the single passages, that every measurement gets judged, painting, saving, and all that the page draws and prints. Page tests read its figures and drawings back, and generated floors compare the routes with a slow model, and the passages with the routes.

## Where the brief was silent

- **Paper.** It's 72 by 48 squares of 0.25, 0.5 or 1 m, for one floor. Units are metric. A stair is painted as an exit.
- **People.** A room is a joined patch of one use. It holds its area divided by the area for each person, rounded up, and they're spread evenly. A corridor holds nobody, and walks from it aren't judged.
- **Walks.** Everyone takes the shortest walk, however crowded it is, and a tie goes to whichever route is found first. Steps are straight or diagonal, doors are entered head on, and nobody walks on bare paper. So a walk across open floor can come out about 8% longer than a taut string. A room's walk is from its farthest square. Furniture, queues and smoke are left out.
- **Doors.** A load is in people per meter of width, and is only checked at doors and exits. Only the part of an opening that has floor beside it counts as its width. Repainting an opening to another size forgets its measured width. Exits that touch, even at a corner, are one exit.
- **Blocked exits** have their own limits for walks and loads. The list doesn't repeat a warning for a blocked exit that leaves its value the same.
- **One passage.** That's a door, an exit, or a line of floor along a row or a column, up to 3 m from wall to wall. People depend on it if closing it leaves them no way out. A corridor is reported once, and not at all if the door or exit at its end already speaks for the same people.
- **Trapped people** are always listed, apart from the warnings, since no limit makes them acceptable. If they're only trapped when an exit is blocked, that raises a warning when they're more than may depend on one passage.
- **A new floor or a sample** keeps your limits and areas, and an opened file brings its own. Undo takes back any of these, until the page is reloaded or another tab changes the plan.

## The code

In site/src, rules/ has no vars or views, and holds every claim. Start at rules/inspection.stet. state/ is what the page remembers, drawing/ is the floor plan, panels/ is the rest of the screen, and sheet/ is the printout.

It uses Stet's look, data_table, zoomable, undo, uploads, icons, tabs, menus, dialog, toasts, tooltips and shortcuts. It leaves out panes, since the drawing has a fixed shape and zooms, and on a phone the side panel goes below it.
