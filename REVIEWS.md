# Reviews

## 2027-01-09, at e8257af

One bug was found, in resizing a room. None was found in the closets or in the rules that price a plan. Positions are the plan's inches, and the rules are those that a new page starts with.

### Bug

**Shortening a room moves a doorway or a wet wall to where nobody drew it, with no notice.**

- **Input.** In a blank claim, draw a hardwood Hall from (0, 0) to (240, 48), and a hardwood Den from (0, 48) to (180, 168), with no opening between them. Give the Hall a doorway to the outside in its south wall, from x = 186 to 222. Wet the floor from (12, 12) to (36, 36). The total is $1,292.50. Now type 17 in the Hall's East–west, or drag its east handle to x = 204.
- **The right answer.** The Den has no lines, since nobody drew a way into it, and flooring spreads only through openings. README.md says that a room's new size trims the openings and wet walls that no longer fit, and that a notice names each. That leaves a doorway from 186 to 204, and a total of $1,113.25.
- **What it did.** It moved the doorway to 168–204, so that a foot of it opens into the Den, and gave no notice. The Den got $2,193.50 of flooring, baseboard and paint, and the total rose to **$3,297.00**. Typing 20 again leaves the doorway there, at $3,486.00. Only Undo puts it back.
- **A wet wall does the same.** Take a tile room from (0, 0) to (144, 120), with a base cabinet on its north wall from x = 60 to 84, and that wall wet 6" high from 108 to 144. The total is $157.00. Type 10 for East–west. Trimmed, the water would run from 108 to 120, for $110.40. It moved to 84–120, over two feet of dry wall, with no notice. The cabinet and its top are pulled, and the total is **$352.90**.

A test in editing/trims.tests expects no notice for what "only slides", so the sliding is meant. But README.md doesn't mention it, and here it charges for a dry room.

### For the owner to decide

Each of these was seen, and each looks deliberate.

1. **Water on the floor stays behind when a resized wall takes its cabinets along.** In a tile room of 12' by 10', a sink base on the south wall stands in a patch of its own size, for $1,080.00. Type 12 for North–south. The base moves out of the water, the new base and its countertop leave the estimate, and it's $238.00, with no notice.
2. **A closet past a threshold keeps its floor.** The ticket's case 1 is $540.00 with a threshold, and $675.00 without. The closet's panel says why. This is README.md's open question.
3. **Water in a closet can go out through its doorway,** though the ticket says that it's treated as before. In case 4, add case 2's Nursery and mark it, and $135.00 becomes $585.00. Or draw the Bedroom's east 3' as a part of its own, with No wall, and mark that part. Then F4 takes the whole Bedroom from the wet Walk-in, for $675.00.
4. **A narrow closet door where two parts of a room meet doesn't count.** A 20" doorway with 10" in each part of an L-shaped bedroom leaves the closet out, though all of it is between the bedroom and the closet. The panel says that less than a foot is.
5. **Drawing one room in two parts can lower its estimate.** A corner base that's boxed in from across a No wall opening comes out alone, for $296.00 where one room gives $456.00. In tile, with Corner to corner on, a patch that ends at the join gets 16 SF and 10 LF of baseboard, where one room gets 20 SF and 20 LF.
6. **Restore the example rules and prices asks nothing.** One click replaces the company's own, and after a reload Undo can't bring them back. Taking a file's rules does warn.

### What was tried

- **In Chromium, on the built page, with a mouse, keys and touch:** the ticket's seven cases, which give its figures, and case 1 drawn by hand; a closet moved away and back; typing that's interrupted by a switch, Undo or Report; keys under a dialog and in a list; shaky clicks; refused edits; and odd prices, margins and heights.
- **Saved work:** replacing a claim and undoing that; a file from before closets; files that are cut short, empty or doubled; full storage, which warns; two tabs editing one room; and Back to a tab that had missed a change.
- **Handing it on:** the browser's own Print from the plan, and a CSV with quotes, a formula and a line break in its names.
- **On 2,000 generated houses:** turning the plan, reordering what's on it and doubling every patch changed no total. Marking any room as a closet never lowered one or took flooring away, and each F4 line had its arrow and its panel.
- **Size:** two rooms that fill the plan are priced right at the highest price for flooring. One edit took 0.08 s for 12 rooms with 12 closets, and 0.4 s for 30 with 30. It took 4 s for 60 open rooms with 60 closets, 180 cabinets, 60 patches and the widest rules.

## 2027-01-09, a second review, at 49d1bfe

This one looked at how a drag becomes a patch, at the wall view and at the page's state. It found one more bug. The code hasn't changed since the review above, so that one's bug is still open. Positions and rules are as above.

### Bug

**A wet floor snaps to the line of a wall anywhere in the house, and so goes under cabinets that the drag never reached.**

- **Input.** Use a window of 1280 × 720, with the whole plan shown. A tile Kitchen from (0, 0) to (144, 120) has four 24" bases along its south wall, from x = 0 to 96, so their fronts are at y = 96. A carpeted Living room runs from (144, 0) to (420, 300), and a tile Bath from (420, 0) to (504, 102). There are no openings. Drag Wet floor from (24, 48) to (72, 94), which stops short of the bases.
- **The right answer.** The bases are dry, so there's only 30 SF of tile, for $420.00. The same drag gives that if the Bath ends at y = 120. The size of a dry room that's 23' from the Kitchen shouldn't decide whether its cabinets are replaced. README.md doesn't say that a floor patch snaps at all.
- **What it did.** It drew the patch to y = 102, in line with the Bath's south wall, and gave no notice. R1 and R2 replaced all four bases, and the total was **$2,824.00**. On a phone that's 390 pixels wide, a drag that stops at y = 90 does the same.
- **Moving a patch does it too,** even at 1440 × 900. Take one from (24, 48) to (72, 96), at $420.00, and drag it a foot due east. It also goes 6" south, for $2,824.00.
- **It can leave wet cabinets out.** End the Bath at y = 96, and drag to (72, 102), which is 6" under the bases. The patch stops at their fronts, for **$420.00** where $2,824.00 is right.

The plan shows where the patch went, and typing its size puts it right.

### For the owner to decide

Each of these was seen, and each looks deliberate.

1. **An inch of rounding can replace a run of cabinets.** Take that Kitchen alone, typed to 10' 2", so that the fronts are at y = 98. A drag from (24, 60) to (48, 98) is rounded to 99, and gives $2,583.62 where it would be $233.38. An inch into a room gets a warning, but an inch under a cabinet doesn't.
2. **Typing a room's exact size can cut it off from the next.** Two hardwood rooms of 12' by 10' are side by side with a 36" doorway, and the west one is wet, for $3,533.00. Type 11' 11" for the west one. The doorway stays with the east one, which leaves the estimate, and it's $1,774.53, with no notice.
3. **A moved room leaves its water behind if the patch passes under a wall.** A hardwood room of 12' by 10', with a patch from (-3, 48) to (36, 72), is $1,786.00. Drag the room 4' east, and it's $0.00, with no notice.
4. **On a phone, scrolling from the wall view wets the wall,** even with Select in hand. One swipe up from it in the sample didn't scroll, but added a patch that's wet to the ceiling, for $8,530.10 in place of $8,172.50. A mouse drag in the blank space beside the wall adds one too.
5. **Away from a corner, a wet wall goes on the side where the drag began.** In the sample, a drag from (20, 192) on the wall's line to (70, 186) in the Bath wets the Bedroom. README.md's limits allow that, but its "Using it" says that it goes on the side that most of the drag is on.
6. **No wall cabinet can hang over a refrigerator.** It's refused with "Cabinets can't overlap", so R2 at Whole room can't price that one. README.md says that a wall cabinet may hang over a lower one.
7. **Undo keeps 200 steps, and each press of an arrow is one.** After 200 nudges, a claim that was replaced can't be brought back. README.md gives no limit.

### What was tried

All of it was in Chromium, on the built page.

- **15 random sessions of 130 actions,** with drags, fields, switches, rules, deleting and Undo. After each action the rows, the rooms and the patches each added up to the total. Undoing everything gave the sample, and Redo and a reload each gave the last estimate and plan. Nothing threw an error.
- **200 generated houses, opened as files,** with closets, thresholds, built-ins and overlapping patches. Each room's flooring matched a separate count of square inches.
- **Doing it twice:** double clicks on each entry in the lists and on Replace, and opening one file again. None made a change that wasn't asked for.
- **The rest:** a German browser's numbers, a file with a byte order mark, storage turned off, which warns, and the report as a three-page PDF from dark mode. One room of 241 lines shows them all, in the report too. An edit took 0.2 s with 100 patches on the sample house.
