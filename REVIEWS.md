# Reviews

Each review describes the page as it was then. All five bugs below have since been fixed, as has the first case for the owner. README.md gives the other cases as limits.

## 2027-01-08, at 83acdda

Two bugs were found, and neither is fixed. Places are (across, height) in feet. The *shed* has Floor, a 4,840 lb beam from (0, 8) to (24, 8), on 402 lb walls at 0 and 24 and a 60 lb Post at 12. Each of those rises from its own footing at height 0.

### What was tried

All of it was on the released site in Chromium. Printing was emulated.

- 600 generated houses with girders, overhangs, lopsided roofs and plans, against a model written for this review that doesn't round loads. Both agreed on which plans halt (58 did), and no load was 8 lb off. With Round figures on, their report and What if panel differed only by the rounding.
- The edges of rounding, a span one pound from tipping, and 100 members of up to a million pounds, where a change took under a second.
- Odd entries in the fields, dragging with an entry half typed, drawing while zoomed, and 1,300 random presses, drags and keys. Nothing panicked.
- Files that were cut short, foreign, over the limits or opened twice. Replacing a sketch and undoing that, two tabs, full storage and a phone's width.

### Bugs, worst first

**1. The engineer's diagram cuts digits off an outer wall's load.**

- Input: the shed, with Post and its footing at 6. Take out Post, and look at the diagram under For our engineer, on the screen or printed.
- Right: West wall reads "2,822 lb +1,815", since the table gives that load, and the caption says that a bold figure is all that the member carries.
- Seen: it reads "**,822 lb** +1,815", with the 2 past the diagram's edge. With a 24,000 lb floor and 600 lb walls, 12,600 lb reads "**,600 lb**". The drawing at the top of the page cuts it too, in a 1,400 by 900 window.
- It happens on the east as well. Make that heavier house 40 ft wide with Post at 20, and East wall's gain of +6,000 reads "+6,0".

**2. A typed weight is lost if it's the same as the stand-in.**

- Input: on a blank sheet, draw a beam from (0, 8) to (10, 8). Clear its weight, type 3000 and press Enter. Then press Make it a girder, or set Right end to 20.
- Right: it weighs 3,000 lb, and isn't flagged as a stand-in. README.md says that a beam made a girder keeps its entered weight, and 3001 is kept, there and when the beam is resized.
- Seen: it's still flagged, and becomes **300 lb** as a girder, or **6,000 lb** when lengthened. Stand-ins are round numbers, as guesses are: type 500 for a heavy thing, and the engineer is told "A stand-in weight is used for Heavy thing 1."

### For the owner to decide

These follow README.md, or it's silent on them, but each could mislead a family.

1. **A footing beside a cellar wall takes the house off that wall.** Put a 4,800 lb floor from (0, 0) to (24, 0), with a 4,600 lb wall on each end and a 3,000 lb cellar wall and footing under each. Each cellar wall carries 10,000 lb. Add a stoop's footing at (25, 0). It takes 7,000 lb, the east cellar wall drops to 3,000 lb, and the questions say that nothing rests on that wall. Should a wall that's right below win over a footing that's a foot away, or raise a question?
2. **A girder hides a load in one spot.** Put a 9,000 lb tank on the shed at (6, 8), and a question says that it has nothing right below. Add a girder under the whole floor, and that question goes. The engineer is asked to size a girder that "holds up Floor from 0 to 24 ft (13,840 lb)", and no question says that 9,000 lb of it is in the middle of a gap.
3. **Moving a member while planning changes today's house too.** Take out the shed's Post, press Draw a replacement, and move East wall to 23. Post now "passes down 2,370 lb today", where it was 2,480, and putting it back leaves the wall moved. Should the panel say so?
4. **A tall wall around a post is said to carry nothing.** Add a wall from (12, 0) to (12, 16) to the shed. Post keeps all of the floor's share, nobody is asked how the two share it, and the wall is listed with nothing resting on it.
5. **A new footing in an old one's place gets no load.** Replace the shed's Post with a new post on a new footing, and leave the old footing in. The questions ask what size is needed for "New footing, with a load of 0 lb".
6. **A span is worked with a pound to spare.** A 24 ft, 4,800 lb floor on posts at 0 and 12 is walked to the ground once a 1 lb box sits at 0. Its overhang is asked about, but nothing says that it all but tips.
7. **Two ways to lose work.** A reload drops a weight that's still being typed. A stored sketch that can't be read is announced, but the first change to the example then replaces it without asking.

## 2027-01-08, a second review, at 5d95010

Three more bugs were found, and none is fixed. The code is the same as above, so those two are still open. The *farmhouse* is the example that the page opens on.

### What was tried

All of it was on the released site in Chromium, with touch emulated.

- Printing to PDF, on Letter and A4 and from dark mode. A table of 98 rows printed to its end. Sorting the table, and putting a wall back while it's sorted by the change.
- 150 generated two-story houses, each against its mirror image west of 0 with its members shuffled. They raised the same kinds of question, and no figure in the table differed by more than 20 lb. None of them halted.
- Taking out each wall and post of the farmhouse, replacing its Kitchen wall down to new footings, and reading the questions for plans with overhangs and girders.
- Two fingers on a phone, double clicks, odd entries under Work it out from its area, and keys while a dialog is open.
- Leaving the page, changing the sketch in another tab, and coming back with Back. Nothing was lost, and nothing panicked in any of this.

### Bugs, worst first

**1. Pinching to zoom in Sketch moves a wall, and saves the move.**

- Input: the farmhouse on a 390 by 844 phone, in Sketch, with Select. Put one finger on Kitchen wall at (19, 5) and another at (24, 5). Spread them sideways by 20 pixels each, and lift both.
- Right: the house stays as it is. The same pinch zooms in Follow and What if, and a pinch on bare paper zooms in Sketch too.
- Seen: there's no zoom, and **Kitchen wall goes from 19 to 16.5 ft**, where it still is after a reload. Nothing halts or warns, and the table gives Cellar post **9,326 lb** today, where it was 7,860. Undo mends it, if it's noticed before a reload.
- The first finger needn't be right on the wall: it happens from (17, 5) too. With Wall or Heavy thing picked, a pinch on bare paper adds one of those.

**2. A new overhang isn't asked about if the span has a longer one at its other end.**

- Input: the shed, with Floor's right end at 30, and Post and its footing at 5. Take out West wall.
- Right: a question says that Floor now reaches 5 ft past Post. README.md says that an overhang is asked about if it's over 2 ft, and this one is what the plan makes. With the right end at 24, it's asked about.
- Seen: the question is the same before and after, "Floor reaches **6 ft** past its last support", which is the east end and doesn't say so. No question mentions the 5 ft at the west.

**3. The engineer's diagram loses loads off its bottom and its top.** Bug 1 of the first review is the same at the sides.

- Input: in the farmhouse, take out Kitchen wall and press Draw a replacement. Draw posts from (19, 1) to (19, 10) and from (19, −6) to (19, 1), and a footing at (19, −6).
- Right: under For our engineer, Footing 1 reads "7,120 lb +7,120", which is its load in the table.
- Seen: only the tips of the digits show, on the screen and in the PDF, so **the new footing's load can't be read**. The figure that's nearest to it is Cellar footing's 2,310 lb.
- At the top, put a heavy thing on the farmhouse's peak, at (16, 26). Neither its name nor its weight is in the diagram.

### For the owner to decide

1. **A stand-in weight isn't flagged in the report once its member is taken out.** Draw a wall from (10, 1) to (10, 10) in the farmhouse, and a question flags its stand-in. Take it out, and the flag goes, though the table still gives it 720 lb of its own, and that's part of the 4,703 lb that it "passes down today". Should the question cover today's house too?
2. **A floor that's replaced isn't compared with the old one.** In the shed, take out Floor and Post, and draw a new floor in Floor's place. The engineer is asked to size it, but no question says that it spans 24 ft, where the old one spanned 12. Should a new beam's longest gap be given, as a girder's is?
3. **A double click draws two heavy things in one spot.** They look like one box with two labels, and both weights count. Should the second be refused, or asked about?
