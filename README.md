# Following the Roof’s Weight

This web page carries a house’s weight down from the rafters to the footings, one member at a time. It’s for a family that is about to meet an engineer. You sketch a cross section of your house, enter estimated weights and try taking out a wall, and the page gives you a diagram of loads and a list of questions to ask.

The page knows nothing of how strong anything is, so it never says that anything is safe.

## Starting it

You need Stet, and Node 22.15 or later. Run this in the project’s folder, and then open http://127.0.0.1:8080.

    stet run --watch

The page has no server of its own, and your sketch stays in the browser. Stet’s pages are experimental, and this one has only been tried in Chromium.

## An example: taking out the kitchen wall

The first time that you open the page, it shows a farmhouse with made-up weights.

1. Press **Skip to the end** (⏭), under the drawing. The weight comes down, and 37,380 lb is at the footings.
2. Press **What if…**, and then **Take out** beside Kitchen wall. The panel lists what gains and what loses, including these three:

   | Member | Today | Without Kitchen wall |
   |-|-|-|
   | West wall | 7,965 lb | 9,900 lb |
   | East wall | 7,475 lb | 10,700 lb |
   | Cellar post | 7,860 lb | 3,660 lb |

   Now 36,940 lb is at the footings, since the wall’s own 440 lb has gone with it.
3. Scroll down to **For our engineer**. The first question reads, “We’d like to take out Kitchen wall, which passes down 5,600 lb today. What has to take its place, and how is the house propped during the work?”
4. Press **Put back** beside Kitchen wall, and the house is as it was.

## Your own house

Press **New** and then **A blank sheet**, or change the farmhouse to match your house.

- In **Sketch**, pick a kind of member and draw it on the grid, or type where it goes. Enter its weight, or work that out from its area. If you drag a wall after a walk, the loads follow it.
- In **Follow**, you can step, play, scrub or rewind. Each step shows how each load is divided, and leaves a band as wide as the weight that passed.
- In **What if…**, take out a wall, a post or a girder, and see what gains and loses. If you draw a replacement, it’s compared with today’s house too.
- **For our engineer** has the diagram, a table of loads and the questions, to print or copy.

A *member* is anything that you draw, and a *span* is a beam, a girder, a rafter or a rafter pair. The *walk* is the weight’s way down, step by step. The *plan* is the house with your changes. West is to the left.

### What could mislead you

The page doesn’t point these out, so keep them in mind.

- Moving a member that stays, while you’re planning, moves it in today’s house too.
- A load in one spot on a floor isn’t asked about where the floor lies on a girder. It’s only counted in that stretch’s total.
- A tall wall that’s drawn around a post gets none of the floor that sits on the post, and can be listed as having nothing resting on it.
- A new footing in an old one’s place gets no load while the old one is left in.
- A floor that’s replaced isn’t compared with the old one, so a longer span in the new one isn’t asked about.
- There’s no margin against tipping. A span with a pound to spare is worked, and no question says that it all but tips.
- A stand-in weight isn’t flagged in the questions once its member is taken out, though it still counts in today’s loads.
- A double click with Heavy thing picked draws two in one spot, and both weights count.
- You can lose work in three ways. A reload loses an entry that’s still being typed, and a crash of the browser can lose the last minute’s changes. A stored sketch that can’t be read is announced, but the first change to the example then replaces it without asking.

## What is proved, and what is only tested

### Proved

These hold for every sketch, at every step. The files are in site/src/rules.

- **No weight is lost or made up** (walk.stet). Weight at the footings plus weight still traveling equals the weight entered, to the pound. Each support receives just the shares that the steps show for it, at the places that they show.
- **Members are worked in order** (walk.stet). None is worked twice, or before everything that rests on it. No walk goes on forever, and one that ends without halting has worked every member but the footings, which only receive.
- **Members rest where they’re drawn** (touches.stet, frame.stet, walk.stet). A member is supported at just those places where the drawing has another holding it up, by the rules under [What rests on what](#what-rests-on-what) and [Girders](#girders). That covers taking the nearest footing, preferring a new wall, post or girder, sending no weight sideways from a wall’s top, and letting none skip a girder. It also covers which members are in today’s house and in the plan. The other choices between supports are only tested, as listed below.
- **Each step follows the rules under [Dividing the weight](#dividing-the-weight)** (lever.stet, own_weight.stet, division.stet). The last of them is only partly proved. With an overhang, even an ordinary eave, a span is proved only to press on its outermost two supports, whose share may be 0 lb.
- **A walk halts just for the reasons under [Halts](#halts)** (division.stet, walk.stet). A member that lacks support or would tip is never worked, so a walk that has one ends by halting. A halt at such a member gives a true reason, and any other halt comes only when every member that’s left has another waiting on it.
- **Rewinding retraces the walk** (walk.stet). A walk that’s taken to any step is the start of the whole walk, and one that’s taken to its end is the walk in the report.
- **The table never gives part of a load** (walk.stet, comparison.stet). A load is given only once all of it is known. A change is the planned load less today’s, and is given only once the load is known in each house that has the member.
- **Editing one member leaves the others as they were** (sketch.stet), whether it’s added, changed or erased. Making a beam a girder, or back, keeps its name, place, status and entered weight.
- **A figure is rounded by the first rule under [Round figures](#round-figures)** (precision.stet). Rounding never makes a weight 0 that isn’t, turns a gain into a loss or back, or puts a lighter load above a heavier one.

### Where the proofs stop

- They’re about the arithmetic, and not about how the page reads what’s entered or shows the answers.
- They don’t rule out a panic, such as an overflow. Tests walk a sketch with the most members and the heaviest weights, and tangles of random strokes.
- Where a rule says “but for rounding”, it allows half a pound to be moved from one end of the span to the other, several times over. That’s once for each load, once for each support, and twice more, or three times more for a rafter pair.
- A span with an overhang that’s within that allowance of tipping may halt though it wouldn’t quite tip. Tipping is judged by the loads that the span is handed. Those are rounded already, and a long overhang multiplies the difference.
- The rule that no weight skips a girder is about what a beam hands down. Something that’s drawn on the beam may rest elsewhere, as a wall at ground level does on a footing within a foot of it.

### Only tested

The tests use houses that were worked by hand, and most use generated houses too. Nothing but tests checks the following.

- Which kind of member takes the weight where several touch in one place. The proof takes that ranking from the code, except that a girder comes first under a beam, and that a footing to one side doesn’t count over the top of a wall or post.
- Which of several new walls, posts or girders takes the weight, or of several that are there today, and that all of them are asked about.
- That a span leaves a middle support only when it’s pried off.
- The ends and the total that are shown for a stretch, and how a girder’s step shows it divided. It’s proved only that gathering half feet into stretches loses no pound.
- Which reason a halt gives when several are true, and that a halt for a circle names a member of the circle.
- That today’s loads and the plan’s aren’t mixed up.
- Moving and stretching a member, which weights count as entered, and that a member can be added until the sketch is full.
- That a pinch zooms and never changes the sketch. The fingers are emulated, and it hasn’t been tried on a real phone.
- That a figure in the diagram is bold only once the load is all known, and is the one in the table.
- That labels lie inside the drawings. Their widths are estimated on the wide side, and the tests measure them in one font.
- That the table’s names and figures show whole, and so do the walk’s controls. The tests measure them in one font, at the browser’s usual size of text. Of a heading on a card, they see only its words and the room that’s left for it.
- Which figures the Round figures switch rounds, that it changes nothing else, and that the browser remembers it.
- That the page gives no verdict. verdicts.tests looks for a list of such words in every panel, at each kind of halt, in plans with members taken out and added, in the copied questions, and in the page’s source. A verdict in other words would get past it.
- The buttons and keys that step and rewind, which gains and losses are listed, the questions, the advice beside a halt, saving, and all that’s drawn or shown.

The limits on weights, places and members are **checked at run time**, as a weight or a place is entered, and as a sketch is read from the browser or a file. One that breaks them is refused.

## The rules

### Sketching

- Places are on a grid of half feet, and a sketch has up to 100 members. Dragging is sluggish near that limit. With that many long beams and girders in one place, a change takes about a second and a half.
- Footings have to be drawn, at or below the ground.
- Two rafters that lean on each other are drawn as one *rafter pair*.
- A pinch never changes the sketch. When a second finger lands anywhere on the page, a drag or a half-drawn member is dropped, and no finger moves, stretches or adds anything until all have lifted.
- A pinch zooms in Sketch as it does in Follow, anywhere on the drawing. It can’t be relied on to zoom if a finger is off the drawing or on one of its zoom buttons.
- The browser keeps one sketch. Save and Open keep others as files.

### Weights

- Weights are whole pounds, up to a million each.
- A member’s weight is spread evenly along it, and a rafter pair’s along its slopes. That suits roofing better than snow, which lies by the foot across. Use a *heavy thing* for weight in one spot.
- A new member has a stand-in weight, which is flagged until one is entered.
- A weight that’s typed counts as entered, whatever its value, on Enter or on leaving the field. Passing through the field without typing enters nothing.

### What rests on what

- Members touch if they’re within three inches in height, with a slope’s height rounded down to an inch.
- A footing reaches a foot to each side. Where several are in reach, the nearest takes the weight.
- A beam or a rafter may be fastened to the side of a wall or post, or partway along a rafter. Anything is fastened only where it has no seat.
- One beam holds up another only through a post, and so does one girder.
- Where several members touch in one place, one takes all the weight. A wall, a post or a heavy thing stands on a footing if it can. Otherwise it stands on a beam, a girder, the top of a wall or post, or a slope, in that order.
- No weight goes sideways from a wall’s top. Where the top of a wall or post is right under a place, a footing that’s off to one side takes no weight there, as though it were out of reach. A footing that’s right under the place still comes first. Today’s house and the plan are each judged by their own members.
- Walls and posts hold a member equally well if it sits on all of them at one place, or is fastened to all of them there. A new one takes the weight ahead of one that’s there today, then the one whose top is highest, and then the one that was drawn first.
- The sketch can’t tell a tie from a collar. So a beam that ends partway along a rafter doesn’t hold it up there, and is taken to hang from it unless something else holds that end.

### Girders

A girder carries a floor, as in place of a wall. It’s level, and is drawn, held up, worked and halted as a beam is. **A girder that runs front to back is drawn as the post under it.**

- A girder’s stand-in weight is 30 lb a foot. In its fields, a beam can be made a girder and back.
- A beam lies on a girder if they’re at the same height and share a *stretch* of half a foot or more. It rests on the girder at every half foot of that stretch, ends included, and each of those places is a support for sharing, tipping and prying.
- No weight skips a girder. All that a beam hands down within a stretch goes to a girder that it lies on at that place. A wall, post or footing there holds up the girder, and not the beam.
- Anything else rests on a girder as on a beam. Where it touches both, it rests on the beam.
- Where several girders are under one place, a new one takes the weight there, and then the one that was drawn first.
- Each half foot’s load is divided to the nearest pound, with a half going east. So loads below a girder can be a few pounds off, though they add up exactly.
- Steps, fields, halts and questions name a stretch once, with its ends and, where it’s known, its total. The girder’s step shows how that total divides between its supports.
- A stretch is named by the places whose weight its girder is given. So one that loses its last place to a neighbor reads “from 6 to 11.5 ft”.
- When two plain beams share a stretch, neither holds the other. A question says so, and their fields say to make the lower one a girder.

### Dividing the weight

- A step divides a member’s own weight and all that it ever receives.
- Each load is split by the *lever rule*, so that it balances, to the nearest pound, between the two neighboring supports that the span presses on. With three or more supports, each gap is worked by itself.
- A support’s share is the sum of those splits, and is never negative.
- Each side of a rafter pair has a part of its weight in proportion to its sloped length, to the nearest pound. The two parts add up to the weight entered, and each is spread evenly along its side.
- A span’s shares balance where its own weight and its other loads do, but for rounding.
- A span with no overhang presses on all of its supports. If an overhang only pries it off a middle support, it rests on the others.

### Halts

A walk halts at any of these, and says why.

- A member has no support, like a post on bare ground.
- A span has only one support, even one that it would balance on.
- A span’s overhang would tip it, or just balances the rest. For a rafter pair, that’s judged by its two parts before they’re rounded.
- A rafter pair lacks a support west of its peak, or one east of it. A fastened one counts. One right under the peak takes its share, but counts for neither side, so a real truss that overhangs to its peak is refused. The halt names the bare side, even if the pair would also tip, unless the pair has fewer than two supports.
- Members rest on one another in a circle.

Since a tie is taken for a collar, a roof whose eaves pass over a tie beam’s ends halts the walk, unless walls or posts reach the roof itself. When a rafter or a pair halts for too few supports or a bare side, the advice names each beam that hangs from it, and says to end the rafter on the beam if it really sits there. A pair that ends on the beam at one side and passes over it at the other halts as a circle.

### The plan

- Today’s house leaves out just what’s new, and the plan leaves out just what’s taken out.
- A wall that’s taken out takes its own weight out of the total.
- While anything is taken out, whatever is drawn counts as new.
- Girders are in What if, in the gains and losses, and in the table, as walls and posts are.

### The questions

- The outward push of rafters isn’t worked out, and is always asked about.
- A span with three or more supports is asked about, since a one-piece beam usually puts more on its middle supports than the lever rule gives them.
- A fastening is asked about. A sentence about a fastening, or about a load in one spot, gives its place across.
- On a span with two supports or more, each end that overhangs by more than 2 ft gets its own sentence, west first, which names the support that it passes.
- A span that would grow is asked about, and so is one that would open where a beam lies on a girder today.
- Where walls and posts hold a member equally well, or girders overlap under it, one question names them all, and none is said to have nothing resting on it. That question is about the plan, and is also asked of today’s house when one of them is taken out. Girders that meet end to end raise no question.
- For each girder in the plan, a question gives what rests on it, its load if that’s known, and its longest gap between the supports that are drawn. One with nothing on it is listed as having nothing resting on it, unless another girder was given that weight.
- A stretch isn’t called a load in one spot, its half feet aren’t called spans, and it counts as one support in the question about one-piece beams.

### The drawings

- Every name, load and change lies wholly inside the engineer’s diagram, on the screen and printed, and inside the top drawing when that isn’t zoomed.
- The view makes room for the labels, and holds its scale and place through a walk or a drag. So a dragged member’s label stops at the edge until it’s let go.
- In a crowded sketch, labels can still lie on one another. The table has each load by itself.
- A girder is drawn just under the height that it’s given, so that it and its beam can both be seen and picked. A stretch has one pile of waiting weight, at its middle, and a ▲ at each end.

### The table, and small screens

These hold in a window that’s 320 pixels wide or more.

- The table of loads shows each member’s whole name with all of its figures, and nothing slides sideways. A name may take several lines, but a figure never does.
- The columns’ headings stay in sight as the page scrolls, and pressing one sorts by it.
- In a window under 736 pixels, or under 416 when there’s no plan, each member is a card, with its figures and their headings under its name. Cards are sorted from a *Sort by* list. The printout always has columns.
- The walk’s five buttons and its slider show whole, with a touch screen or a mouse, and the slider is at least 150 pixels long. What doesn’t fit goes to another line, as the three figures beside them do, so nothing shrinks.

The What if panel’s list is cramped on a narrow phone with loads of a million pounds.

### Round figures

The weights are guesses, and “13,164 lb” looks measured. With the **Round figures** switch on, it reads “13,200 lb”.

- Weights are shown to the nearest 100 lb, and 50 goes away from zero. One under 100 lb, whichever its sign, is shown as it is.
- That goes for both diagrams and the figures under each, the What if panel, the table of loads and the questions, whether on the screen, printed or copied. The engineer’s part of the page and the copied questions each say once that the figures are rounded.
- The Sketch and Follow panels stay to the pound. Lengths, and numbers in names, never change.
- Everything is still worked out to the pound, and each figure is then rounded by itself, a gain or a loss too. So a post can read 2,500 lb both today and as planned, and be listed as gaining 30. Where the three figures under a diagram don’t add up as shown, ≈ stands in place of =.
- Only how weights read changes. The saved sketch, the steps, the halts, which gains and losses are listed and which questions are asked are the same. So are the bands’ widths and the order of a sorted table.
- The switch is in reach in Sketch, Follow and What if, and is off at first. Flipping it keeps the walk at its step.
- The browser remembers the switch for all its tabs. It isn’t part of the sketch, so Undo, New, Save and Open leave it as it is.

## Working on the code

    stet test       # runs the tests, of which the page's need Chromium
    stet prove      # proves the claims
    stet release    # writes the site to site/dist

The code is in site/src.

| Folder | What it holds |
|-|-|
| rules/ | The arithmetic and the questions, with no vars or views. Each claim stands beside the code that it’s about. |
| rules/specs/ | The spec functions for what touches and rests on what. They’re kept apart from the code that they check, so that one slip can’t change both. |
| rules/proofs/ | The lemmas. |
| drawing/ | The picture’s geometry and its labels, with no vars or views. |
| state/ | The vars, and what changes them. |
| views/ | The markup and its styles. |
| helpers/ | What the tests share: sample and random houses, edits to a sketch, walks, a model of a slope’s weight, browser tabs and pointers. |

A file’s tests are beside it under the same name, as walk.tests is beside walk.stet. Tests that span several files are named for their subject, such as rules/girders.tests and rounding.tests.

The page uses Stet’s look, tabs, menus, dialog, toasts, tooltips, shortcuts, icons, uploads, undo, data_table, zoomable and gestures. It leaves out extra/panes, because the side panel has one useful width, and has to drop below the drawing and grow with its text on a phone.
