# Reviews

## 2027-01-09, at e8257af

One bug was found, in resizing a room. None was found in the closets or in the rules that price a plan. Positions are the plan's inches, and the rules are those that a new page starts with.

### Bug

**Shortening a room moves a doorway or a wet wall to where nobody drew it, with no notice.**

- **Input.** In a blank claim, draw a hardwood Hall from (0, 0) to (240, 48), and a hardwood Den from (0, 48) to (180, 168), with no opening between them. Give the Hall a doorway to the outside in its south wall, from x = 186 to 222. Wet the floor from (12, 12) to (36, 36). The total is $1,292.50. Now type 17 in the Hall's East–west, or drag its east handle to x = 204.
- **The right answer.** The Den has no lines, since nobody drew a way into it, and flooring spreads only through openings. README.md says that a room's new size trims the openings and wet walls that no longer fit, and that a notice names each. That leaves a doorway from 186 to 204, and a total of $1,113.25.
- **What it did.** It moved the doorway to 168–204, so that a foot of it opens into the Den, and gave no notice. The Den got $2,193.50 of flooring, baseboard and paint, and the total rose to **$3,297.00**. Typing 20 again leaves the doorway there, at $3,486.00. Only Undo puts it back.
- **A wet wall does the same.** Take a tile room from (0, 0) to (144, 120), with a base cabinet on its north wall from x = 60 to 84, and that wall wet 6" high from 108 to 144. The total is $157.00. Type 10 for East–west. Trimmed, the water would run from 108 to 120, for $110.40. It moved to 84–120, over two feet of dry wall, with no notice. The cabinet and its top are pulled, and the total is **$352.90**.

A test in editing/trims.tests expects no notice for what "only slides", so the sliding is meant. But README.md doesn't mention it, and here it charges for a dry room.

### For the owner to decide

Each of these was seen, and each looks deliberate.

1. **Water on the floor stays behind when a resized wall takes its cabinets along.** In a tile room of 12' by 10', a sink base on the south wall stands in a patch of its own size, for $1,080.00. Type 12 for North–south. The base moves out of the water, the new base and its countertop leave the estimate, and it's $238.00, with no notice.
2. **A closet past a threshold keeps its floor.** The ticket's case 1 is $540.00 with a threshold, and $675.00 without. The closet's panel says why. This is README.md's open question.
3. **Water in a closet can go out through its doorway,** though the ticket says that it's treated as before. In case 4, add case 2's Nursery and mark it, and $135.00 becomes $585.00. Or draw the Bedroom's east 3' as a part of its own, with No wall, and mark that part. Then F4 takes the whole Bedroom from the wet Walk-in, for $675.00.
4. **A narrow closet door where two parts of a room meet doesn't count.** A 20" doorway with 10" in each part of an L-shaped bedroom leaves the closet out, though all of it is between the bedroom and the closet. The panel says that less than a foot is.
5. **Drawing one room in two parts can lower its estimate.** A corner base that's boxed in from across a No wall opening comes out alone, for $296.00 where one room gives $456.00. In tile, with Corner to corner on, a patch that ends at the join gets 16 SF and 10 LF of baseboard, where one room gets 20 SF and 20 LF.
6. **Restore the example rules and prices asks nothing.** One click replaces the company's own, and after a reload Undo can't bring them back. Taking a file's rules does warn.

### What was tried

- **In Chromium, on the built page, with a mouse, keys and touch:** the ticket's seven cases, which give its figures, and case 1 drawn by hand; a closet moved away and back; typing that's interrupted by a switch, Undo or Report; keys under a dialog and in a list; shaky clicks; refused edits; and odd prices, margins and heights.
- **Saved work:** replacing a claim and undoing that; a file from before closets; files that are cut short, empty or doubled; full storage, which warns; two tabs editing one room; and Back to a tab that had missed a change.
- **Handing it on:** the browser's own Print from the plan, and a CSV with quotes, a formula and a line break in its names.
- **On 2,000 generated houses:** turning the plan, reordering what's on it and doubling every patch changed no total. Marking any room as a closet never lowered one or took flooring away, and each F4 line had its arrow and its panel.
- **Size:** two rooms that fill the plan are priced right at the highest price for flooring. One edit took 0.08 s for 12 rooms with 12 closets, and 0.4 s for 30 with 30. It took 4 s for 60 open rooms with 60 closets, 180 cabinets, 60 patches and the widest rules.
