# Reviews

## 2027-01-09, at cfdef54

Three bugs were found, all in "Only way out". Each was seen in the built page, in Chromium.

In the cases, columns and rows count from 0, and walls surround all the floor that's named. Squares are 0.5 m and the limits are the starting ones, unless a case says otherwise.

### Bugs, worst first

**1. A floor is called clear though 124 people depend on one gap beside an exit.**

- **Input.** A standing crowd fills columns 4–17, rows 4–21 (126 people). A corridor on rows 4–5, columns 18–30, leads to an exit in column 31, rows 4–5. Another exit is in row 3, columns 14–17.
- **Right answer.** An "Only way out" at the gap of 2.25 m between the walls at column 13, row 3 and column 18, row 6, and a capacity of about 60. Both exits lie beyond it, and README.md counts a gap of up to 3 m at any angle as a passage.
- **What it did.** It says "Nothing is over your limits" and "This floor may hold 126 of its 126 people".
- **To compare.** With that exit on columns 15–17, it warns of 124 people and allows 61. The page does take the 2.25 m line for a gap: enter 4,000 mm for Exit A and 50 for the door load, and it reports "124 people through 2,250 mm" there, still with no "Only way out".

**2. Two doors that face each other across a corridor raise a false "Only way out", and cut the capacity.**

- **Input.** Squares are 1 m. Classrooms fill columns 10–19, on rows 4–11 and rows 16–23 (40 people each). A corridor on rows 13–14, columns 4–25, has an exit across each end. The doors are in column 14, at rows 12 and 15.
- **Right answer.** Nothing is over the limits, and it may hold 80. Each door serves 40, and the corridor leads out both ways. README.md says that a gap runs from wall to wall, and that "a line that ends at a door or an exit isn't a gap".
- **What it did.** It reports "Passage in Corridor, 2 m wide" between the two doors, with "Only way out: 80 people, over your limit of 60 people". Capacity cuts each classroom to 30.
- **To compare.** With the lower door in column 16, the floor is clear. In column 15 the warning stays, at a slanting gap of 2.85 m.
- **Exits do it too.** On squares of 1 m, a standing crowd on columns 4–18, rows 4–6, with exits in column 11 at rows 3 and 7, gets an "Only way out" for 84 people on the line between its two exits. It's cut from 90 to 64.

**3. A corridor gets another "Only way out" for each right-angled bend.**

- **Input.** A standing crowd fills columns 4–17, rows 4–13 (70 people). A corridor runs along rows 8–10, columns 18–27, and then down columns 25–27 to row 20. The only exit is across its end, in row 21.
- **Right answer.** One place, Exit A. README.md says that a corridor "is reported once, and not at all if the door or exit at its end already speaks for the same people". The owner let a slanting corridor keep several numbers, but this one doesn't slant.
- **What it did.** It says "2 places need attention": Exit A and "Passage in Corridor, 1.5 m wide", for the same 70 people.
- **To compare.** A straight corridor gives one place, and one with two bends gives three. One that bends once and opens into a lobby with two exits is reported twice.

### For the owner to decide

These follow README.md, but each could hurt a user.

1. **The way past a blocked stair isn't judged,** since a line that ends at an exit isn't a gap. A standing crowd on columns 4–33, rows 4–23, opens into a corridor on columns 34–50, rows 10–16, with an exit across its end. A stair is painted as exit on columns 38–39, rows 10–15. With the stair blocked, all 300 people pass it through 0.5 m, which is 600 per meter against 250. The floor is called clear.
2. **A stair that's painted as a block is as wide as its long side.** One of 1 m by 4 m, along a room's wall, counts as an exit of 4,000 mm. The page's hints say to paint where a stair begins, but README.md only says that "a stair is painted as an exit".
3. **Nothing says that a corridor wider than 3 m went unjudged,** in the findings or on the sheet. 800 people whose only way out is 3.5 m wide, at 229 per meter, get "Nothing is over your limits". At 3 m they get both warnings. The limit of 3 m is already settled, so the question is only whether the sheet should mention it.
4. **A slanting gap's width is rounded up, which can hide an overload.** A gap of 707 mm counts as 750 mm. So 150 people through it are called clear, though that's 213 per meter against 200.
5. **Open can lose the local figures.** On the first sample, enter 150 for the door load, open a saved floor that has 200, and reload. No previous floor is offered, and a new floor has 200. No notice says that the limits changed.

### What was tried, and held

- On 40 random floors, the page's tallies and walks matched a separate model in every run, and choosing Feet changed no finding.
- On 3,000 random floors with slanting walls, "Use these figures" left no warning but long walks. Closing every gap on them is what found bug 1.
- 900 random strokes, entries, Undos and changes of floor gave no panic, and the tally always added up.
- Limits in feet at both ends of their range, through reloads; refused entries; and entries left unfinished before a stroke, New or the sheet.
- The same file opened twice, one cut short, one with a byte order mark, and one with the older limits; the previous floor after a reload; two tabs; and full storage.
- Printing straight after a change, which gave the new capacity.
- Full-paper floors with 50,000 people, 140 rooms or 68 exits. Each loaded, with its capacity, in under 2 seconds.

Touch, Trace and other browsers weren't tried.
