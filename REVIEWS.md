# Reviews

These are records of what was found at the time. Five of the bugs have since been fixed: 1 and 2 of the first review, and 1, 2 and 4 of the second. The other three, and the seven questions, are under "Known limits" in README.md.

## 2027-01-09, at cfdef54

Three bugs were found, all in "Only way out". Each was seen in the built page, in Chromium.

In the cases, columns and rows count from 0, and walls surround all the floor that's named. Squares are 0.5 m and the limits are the starting ones, unless a case says otherwise.

### Bugs, worst first

**1. A floor is called clear though 124 people depend on one gap beside an exit.**

- **Input.** A standing crowd fills columns 4–17, rows 4–21 (126 people). A corridor on rows 4–5, columns 18–30, leads to an exit in column 31, rows 4–5. Another exit is in row 3, columns 14–17.
- **Right answer.** An "Only way out" at the gap of 2.25 m between the walls at column 13, row 3 and column 18, row 6, and a capacity of about 60. Both exits lie beyond it, and README.md counts a gap of up to 3 m at any angle as a passage.
- **What it did.** It says "Nothing is over your limits" and "This floor may hold 126 of its 126 people".
- **To compare.** With that exit on columns 15–17, it warns of 124 people and allows 61. The page does take the 2.25 m line for a gap: enter 4,000 mm for Exit A and 50 for the door load, and it reports "124 people through 2,250 mm" there, still with no "Only way out".

**2. Two doors that face each other across a corridor raise a false "Only way out", and cut the capacity.**

- **Input.** Squares are 1 m. Classrooms fill columns 10–19, on rows 4–11 and rows 16–23 (40 people each). A corridor on rows 13–14, columns 4–25, has an exit across each end. The doors are in column 14, at rows 12 and 15.
- **Right answer.** Nothing is over the limits, and it may hold 80. Each door serves 40, and the corridor leads out both ways. README.md says that a gap runs from wall to wall, and that "a line that ends at a door or an exit isn't a gap".
- **What it did.** It reports "Passage in Corridor, 2 m wide" between the two doors, with "Only way out: 80 people, over your limit of 60 people". Capacity cuts each classroom to 30.
- **To compare.** With the lower door in column 16, the floor is clear. In column 15 the warning stays, at a slanting gap of 2.85 m.
- **Exits do it too.** On squares of 1 m, a standing crowd on columns 4–18, rows 4–6, with exits in column 11 at rows 3 and 7, gets an "Only way out" for 84 people on the line between its two exits. It's cut from 90 to 64.

**3. A corridor gets another "Only way out" for each right-angled bend.**

- **Input.** A standing crowd fills columns 4–17, rows 4–13 (70 people). A corridor runs along rows 8–10, columns 18–27, and then down columns 25–27 to row 20. The only exit is across its end, in row 21.
- **Right answer.** One place, Exit A. README.md says that a corridor "is reported once, and not at all if the door or exit at its end already speaks for the same people". The owner let a slanting corridor keep several numbers, but this one doesn't slant.
- **What it did.** It says "2 places need attention": Exit A and "Passage in Corridor, 1.5 m wide", for the same 70 people.
- **To compare.** A straight corridor gives one place, and one with two bends gives three. One that bends once and opens into a lobby with two exits is reported twice.

### For the owner to decide

These follow README.md, but each could hurt a user.

1. **The way past a blocked stair isn't judged,** since a line that ends at an exit isn't a gap. A standing crowd on columns 4–33, rows 4–23, opens into a corridor on columns 34–50, rows 10–16, with an exit across its end. A stair is painted as exit on columns 38–39, rows 10–15. With the stair blocked, all 300 people pass it through 0.5 m, which is 600 per meter against 250. The floor is called clear.
2. **A stair that's painted as a block is as wide as its long side.** One of 1 m by 4 m, along a room's wall, counts as an exit of 4,000 mm. The page's hints say to paint where a stair begins, but README.md only says that "a stair is painted as an exit".
3. **Nothing says that a corridor wider than 3 m went unjudged,** in the findings or on the sheet. 800 people whose only way out is 3.5 m wide, at 229 per meter, get "Nothing is over your limits". At 3 m they get both warnings. The limit of 3 m is already settled, so the question is only whether the sheet should mention it.
4. **A slanting gap's width is rounded up, which can hide an overload.** A gap of 707 mm counts as 750 mm. So 150 people through it are called clear, though that's 213 per meter against 200.
5. **Open can lose the local figures.** On the first sample, enter 150 for the door load, open a saved floor that has 200, and reload. No previous floor is offered, and a new floor has 200. No notice says that the limits changed.

### What was tried, and held

- On 40 random floors, the page's tallies and walks matched a separate model in every run, and choosing Feet changed no finding.
- On 3,000 random floors with slanting walls, "Use these figures" left no warning but long walks. Closing every gap on them is what found bug 1.
- 900 random strokes, entries, Undos and changes of floor gave no panic, and the tally always added up.
- Limits in feet at both ends of their range, through reloads; refused entries; and entries left unfinished before a stroke, New or the sheet.
- The same file opened twice, one cut short, one with a byte order mark, and one with the older limits; the previous floor after a reload; two tabs; and full storage.
- Printing straight after a change, which gave the new capacity.
- Full-paper floors with 50,000 people, 140 rooms or 68 exits. Each loaded, with its capacity, in under 2 seconds.

Touch, Trace and other browsers weren't tried.

## 2027-01-09, at 8bb72cd

A second review of the same code, which looked where the first didn't. It found five more bugs, each seen in the built page, in Chromium. The first review's three are still open. Cases are given as they are above.

### Bugs, worst first

**1. A floor is called clear while a slanting gap in front of an exit is overloaded.**

- **Input.** A standing crowd fills columns 4–33, rows 4–33 (450 people). One exit is in column 3, rows 16–21. The other is in row 34, columns 31–36, so half of it is behind a recess of corridor on row 33, columns 34–36.
- **Right answer.** With exit A blocked, the crowd passes through 1.6 m, between the walls at column 30, row 34 and column 34, row 32. That's about 281 per meter against 250, so the floor may hold about 400. README.md counts a line of up to 3 m from wall to wall as a gap, at any angle, and says that a floor is never called clear while one is overloaded.
- **What it did.** It says "Nothing is over your limits" and "This floor may hold 450 of its 450 people".
- **To compare.** Upside down, with that exit in row 3 and the recess on row 4, it warns of "449 people through 1,600 mm" and allows 401.
- **A wider gap is missed either way up.** Put the exits on rows 15–22 and columns 30–37, run the recess to column 37, and allow 0.4 m² each. Then 563 people through 2.1 m, about 268 per meter, are called clear.

**2. A wall across most of a measured exit or door goes unnoticed, depending on which side it's on.**

- **Input.** A standing crowd fills columns 4–23, rows 4–23, with exits in columns 3 and 24, on rows 12–15. Enter 1,900 mm for Exit B. Then paint a wall on column 23, rows 12–14, which leaves 0.5 m of that exit clear.
- **Right answer.** With exit A blocked, 199 people pass through 500 mm. That's 398 per meter against 250, and the floor may hold 125. Failing that, the width should be dropped with a notice, as one that no longer applies.
- **What it did.** It keeps 1,900 mm with no notice, says "Nothing is over your limits", and allows all 199.
- **To compare.** The mirror image, with Exit A measured and the wall on column 4, gives the right answer, at a gap of 0.5 m.
- **Doors do it too.** Give the same crowd one door of 1,900 mm, in column 24, rows 12–15. It opens on a corridor on columns 25–34, rows 4–23, with exits in column 35, on rows 4–9 and 18–23. Let 300 depend on one passage. With the wall on column 23 the floor is clear, and with it on column 25 it's cut to 100.

**3. People who only walk past a door in a narrow slanting corridor are counted through it.**

- **Input.** Squares are 1 m, the longest walk is 45 m, and 300 may depend on one passage. A standing crowd fills columns 4–18, rows 4–9 (180 people). On each row from 10 to 17, a corridor has the column of that number and the next. The exit is in row 18, columns 17–18. A storeroom on columns 11–12, rows 14–15, has its only door at column 13, row 14. Enter 800 mm for that door.
- **Right answer.** The door takes the storeroom's one person, since it leads nowhere else. Nothing is over the limits, and the floor may hold 181.
- **What it did.** It calls Door 1 overloaded, with "181 people through 800 mm. It needs 905 mm", and cuts the floor to 160.
- **To compare.** With the storeroom across the corridor, on columns 17–18, rows 13–14, and its door at column 16, row 14, the door takes 1 and the floor is clear. A door on such a corridor that's three squares wide takes 1 too.

**4. Two or three fingers can paint or erase the floor.**

- **Input.** On a touch screen, open the community hall and pick Erase. Put fingers on column 15, row 12 and column 30, row 20, as if to pinch. Lift the second and put it back, move the first to column 12, row 10, and lift both.
- **Right answer.** Nothing changes, as when both fingers stay down. The page's own test says that a touch that's joined by a second finger paints nothing.
- **What it did.** It erased columns 12–30, rows 10–20, which is the box between the two fingers, and the total fell from 458 to 378. A swipe with three fingers erases too. Undo takes it back.

**5. Trace shows nothing for an SVG or a PDF, and doesn't say so.**

- **Input.** Under Trace, choose a drawing that's saved as SVG, which the picker offers and Chromium can show. A PDF does the same, if it's picked past the filter.
- **Right answer.** The picture, or else "That couldn't be shown as a picture. Try a PNG or a JPEG.", as a broken PNG or TIFF gets.
- **What it did.** There's no picture and no notice, yet it asks for the picture's width and offers "Remove the picture".

### For the owner to decide

1. **A traced picture can't be moved or turned.** It's fixed at the paper's top left corner, and what doesn't fit is cut off without a word. An upright A4 scan shows only its top 47% at first. Entering a smaller width brings the rest in, but a floor that's traced at that size has too few people and walks that are too short.
2. **A split room's name can go to a scrap of it.** On the community hall, paint a wall from column 7, row 33 to column 5, row 35. "Dance studio" is now a corner of 0.8 m², and the other 46 m² become "Standing crowd", with no notice.

### What was tried, and held

- Emulated touch on a phone's screen: a tap to inspect, a stroke, two fingers held down, a pinch to zoom, painting while zoomed, and each side panel's fit.
- Trace with a PNG: its width in meters, with a decimal comma, through a change of scale and New. Broken pictures are refused.
- The sample's sheet, printed to PDF in dark mode, was light and whole on four pages. On 1,100 random floors, no finding's number was drawn on top of another.
- On 500 floors with a storeroom behind a slanting wall of an open hall, its door never took the hall's crowd.
- Full-paper floors with up to 693 pillars, or with slanting rows of walls, on squares of 0.25 and 0.5 m. Each loaded, with its capacity, in under half a second.
- Blocking an exit, erasing one and choosing New during "Walk them out"; entering a count in a sorted table; keys with nothing focused, in a drop-down list and behind Help; and a stored plan that can't be read.

A real touch screen, a pen and other browsers weren't tried.
