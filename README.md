# Following the Roof’s Weight

A web page that carries a house’s weight down from the rafters to the footings, one member at a time. It’s for a family that is about to meet an engineer, and it ends with a diagram of loads and a list of questions. It knows nothing of how strong anything is, so it never says that anything is safe.

It’s written in Stet, whose pages are experimental, and it has only been tried in Chromium. There’s no server, and the sketch stays in the browser.

    stet run --watch    # serves it at http://127.0.0.1:8080 (needs Node 22.15 or later)
    stet test           # runs the tests, of which the page's need Chromium
    stet prove          # proves the claims
    stet release        # writes the site to site/dist

## Using it

- **Sketch.** Pick a kind of member and draw it on the grid, or type where it goes. Enter its weight, or work that out from its area. Drag a wall after a walk, and the loads follow it.
- **Follow.** Step, play, scrub or rewind. Each step shows the lever rule load by load, and leaves a band as wide as the weight that passed.
- **What if…** Take out a wall, a post or a girder and see what gains and loses. Draw a replacement, and it’s compared with today’s house too.
- **For our engineer,** lower on the page, has the diagram, a table of loads and the questions, to print or copy.
- **Round figures** is a switch that shows weights to the nearest 100 lb. It has its own section below.

The browser keeps one sketch. Save and Open keep others as files. A crash of the browser can lose the last minute’s changes, and a reload loses an entry that’s still being typed. A stored sketch that can’t be read is announced, but the first change to the example then replaces it without asking.

## The rules it keeps

These are **proved** for every sketch, at every step. The files are in site/src/rules. A *span* is a beam, a girder, a rafter or a rafter pair.

- **What rests on what** (frame.stet). A member is supported at just those places where the drawing has another holding it up, by the rules under Choices and Girders below. Where several footings are in reach, the nearest takes the weight. Where several walls, posts or girders could take it equally well, a new one does, if there is one. Today’s house leaves out just what’s new, and the plan just what’s taken out.
- **No weight goes sideways from a wall’s top** (frame.stet, walk.stet). Where the top of a wall or post is right under a place, no footing that’s off to one side takes weight there. Today’s house and the plan are each judged by their own members.
- **The account** (walk.stet). Weight at the footings plus weight still traveling equals the weight entered, to the pound.
- **The order** (walk.stet). No member is worked twice, or before everything that rests on it. No walk goes on forever, and one that ends without halting has worked every member but the footings, which only receive.
- **The lever rule** (lever.stet, division.stet). A step divides a member’s own weight, spread evenly, and all that it ever receives. Each load is split so that it balances, to the nearest pound, between the two neighboring supports that the span presses on. A support’s share is the sum of those splits, and is never negative. A span’s shares balance where its loads do, but for rounding.
- **Which supports a span presses on** (division.stet). With no overhang, it presses on all of them. With one, even an ordinary eave, it’s proved only to press on the outermost two, whose share may be 0 lb. That it leaves a middle support only when it’s pried off is tested.
- **A rafter pair’s weight** (own_weight.stet, division.stet). Each side has a part in proportion to its sloped length, to the nearest pound, and the two add up to the weight entered. Each part is spread evenly along its side, and the pair’s shares balance where those parts and its other loads do, but for rounding. The test of whether it tips or just balances uses the parts before they’re rounded.
- **Handing down** (walk.stet). Each support receives just the shares that the steps show for it, at the places that they show.
- **No weight skips a girder** (frame.stet, walk.stet). All that a beam hands down within a girder’s stretch goes to a girder that it lies on at that place, and none to a wall, post or footing.
- **Halting** (division.stet, walk.stet). These are never worked, so a walk that has one ends by halting:
  - a member with no support, or a span with only one;
  - a span whose overhang would tip it, or just balances the rest;
  - a rafter pair without a support on each side of its peak.

  A walk halts only at one of those, and gives the true reason, or else because every member that’s left has another waiting on it.
- **Rewinding** (walk.stet). A walk that’s taken to any step is the start of the whole walk, and one that’s taken to its end is the walk in the report.
- **The table’s loads** (walk.stet, comparison.stet). A load is given only once all of it is known. A change is the planned load less today’s, and is given only once the load is known in each house that has the member. That today’s loads and the plan’s aren’t mixed up is only tested.
- **Editing** (sketch.stet). Adding, changing or erasing a member leaves the others as they were. Making a beam a girder, or back, keeps its name, place, status and entered weight. Moving, stretching and which weights count as entered are only tested.
- **A round figure** (precision.stet). Rounding gives the nearest 100 lb, with 50 going away from zero, and leaves a weight under 100 lb as it is. It never makes a weight 0 that isn’t, turns a gain into a loss or back, or puts a lighter load above a heavier one.

**Where the proofs stop:**

- “But for rounding” allows half a pound to be moved from one end of the span to the other, several times over: once for each load, once for each support, and twice more (three times for a rafter pair).
- A span with an overhang that’s within that allowance of tipping may halt though it wouldn’t quite tip. Tipping is judged by the loads that the span is handed. Those are rounded already, and a long overhang multiplies the difference.
- The rule that no weight skips a girder is about what a beam hands down. Something that’s drawn on the beam may rest elsewhere, as a wall at ground level does on a footing within a foot of it.
- The proofs don’t rule out a panic, such as an overflow. Tests walk a sketch with the most members and the heaviest weights, and tangles of random strokes.
- They’re about the arithmetic, and not about how the page reads what’s entered or shows the answers.

These are **only tested**, by houses worked by hand, and most of them by generated houses too (rules/houses.tests):

- Which kind of member takes the weight where several touch in one place. The proof takes that ranking from the code, except that a girder comes first under a beam, and that a footing to one side doesn’t count over the top of a wall or post.
- Which of several new walls, posts or girders takes the weight, or of several that are there today, and that all of them are asked about.
- The ends and the total that are shown for a stretch, and how a girder’s step shows it divided. It’s proved only that gathering half feet into stretches loses no pound.
- That a halt for a circle names a member of the circle.
- That a member can be added until the sketch is full.
- That a pinch zooms and never changes the sketch. The fingers are emulated, and it hasn’t been tried on a real phone.
- That a figure in the diagram is bold only once the load is all known, and is the one in the table.
- That labels lie inside the drawings. Their widths are estimated on the wide side, and the tests measure them in one font.
- That the table’s names and figures show whole, and so do the walk’s controls. The tests measure them in one font, at the browser’s usual size of text. Of a heading on a card, they see only its words and the room that’s left for it.
- Which figures the Round figures switch rounds, that it changes nothing else, and that the browser remembers it.
- That the page gives no verdict. verdicts.tests looks for a list of such words in every panel, at each kind of halt, in plans with members taken out and added, in the copied questions, and in the source of app.stet and the four folders beside it. A verdict in other words would get past it.
- The buttons and keys that step and rewind, which gains and losses are listed, the questions, the advice beside a halt, saving, and all that’s drawn or shown.

These are **checked at run time**: a weight or a place as it’s entered, and a sketch as it’s read from the browser or a file. One that breaks the limits below is refused.

## Choices and limits

- Weights are whole pounds, up to a million each. Places are on a grid of half feet, and a sketch has up to 100 members. Dragging is sluggish near that limit, and with that many long beams and girders in one place a change takes about a second and a half.
- A pinch never changes the sketch. When a second finger lands anywhere on the page, a drag or a half-drawn member is dropped, and no finger moves, stretches or adds anything until all have lifted. A pinch zooms in Sketch as it does in Follow, anywhere on the drawing. It can’t be relied on to zoom if a finger is off the drawing or on one of its zoom buttons.
- Every name, load and change lies wholly inside the engineer’s diagram, on the screen and printed, and inside the top drawing when that isn’t zoomed. The view makes room for them, and holds its scale and place through a walk or a drag. So a dragged member’s label stops at the edge until it’s let go. In a crowded sketch, labels can still lie on one another, and the table has each load by itself.
- In a window that’s 320 pixels wide or more, the table of loads shows each member’s whole name with all of its figures, and nothing slides sideways. A name may take several lines, but a figure never does. The columns’ headings stay in sight as the page scrolls, and pressing one sorts by it. In a window under 736 pixels, or under 416 when there’s no plan, each member is a card, with its figures and their headings under its name. Cards are sorted from a *Sort by* list. The printout always has columns.
- In such a window, the walk’s five buttons and its slider show whole too, with a touch screen or a mouse, and the slider is at least 150 pixels long. What doesn’t fit goes to another line, as the three figures beside them do, so nothing shrinks.
- A member’s weight is spread evenly along it, and a rafter pair’s along its slopes. That suits roofing better than snow, which lies by the foot across. Use a *heavy thing* for weight in one spot. A new member has a stand-in weight, which is flagged until one is entered. A weight that’s typed counts as entered, whatever its value, on Enter or on leaving the field. Passing through the field without typing enters nothing.
- Footings are drawn, at or below the ground. A post on bare ground halts the walk.
- Members touch if they’re within three inches in height, with a slope’s height rounded down to an inch, and a footing reaches a foot to each side. Where two are in reach, the nearer takes the weight. A beam or rafter may be fastened to the side of a wall or post, or partway along a rafter, which raises a question. One beam holds up another only through a post.
- The sketch can’t tell a tie from a collar, so a beam that ends partway along a rafter doesn’t hold it up there, and is taken to hang from it unless something else holds that end. A roof whose eaves pass over a tie beam’s ends therefore halts the walk, unless walls or posts reach the roof itself. When a rafter or a pair halts for too few supports or a bare side, the advice names each beam that hangs from it, and says to end the rafter on the beam if it really sits there. A pair that ends on the beam at one side and passes over it at the other halts as a circle.
- Where several members touch in one place, one takes all the weight. A wall, a post or a heavy thing stands on a footing if it can, and otherwise on a beam, a girder, the top of a wall or post, or a slope, in that order. Anything is fastened only where it has no seat.
- A footing that’s off to one side of a place takes no weight there if the top of a wall or post is right under that place. The weight goes by the order above, as though that footing were out of reach. A footing that’s right under the place still comes first.
- Walls and posts hold a member equally well if it sits on all of them at one place, or is fastened to all of them there. A new one takes the weight ahead of one that’s there today, then the one whose top is highest, and then the one that was drawn first. A question names them all, and none is said to have nothing resting on it. That question is about the plan, and is also asked of today’s house when one of them is taken out.
- Two rafters that lean on each other are drawn as one *rafter pair*. Their outward push isn’t worked out, and is always asked about.
- A rafter pair needs a support west of its peak and another east of it, where west is to the left. A fastened one counts. One right under the peak takes its share, but counts for neither side. So a real truss that overhangs to its peak is refused. The halt names the bare side, even if the pair would also tip, unless the pair has fewer than two supports.
- With three or more supports, each gap is worked by itself. A one-piece beam usually puts more on its middle supports than that, which is asked about too.
- A span halts the walk if it has one support, even one that it would balance on, or if it would tip. One whose overhang just balances the rest counts as tipping. There’s no margin: one with a pound to spare is worked, and no question says that it all but tips. If an overhang only pries it off a middle support, it rests on the others. Members that rest on one another in a circle halt it as well.
- On a span with two supports or more, each end that overhangs by more than 2 ft gets its own sentence in the questions, west first, which names the support that it passes. A sentence about a load in one spot, or about a fastening, gives its place across.
- A wall that’s taken out takes its own weight out of the total. While anything is taken out, whatever is drawn counts as new, and not as part of today’s house.

These limits could mislead, and the page doesn’t point them out:

- A load in one spot on a floor isn’t asked about where the floor lies on a girder, and is only counted in that stretch’s total.
- Moving a member that stays, while planning, moves it in today’s house too.
- A tall wall that’s drawn around a post gets none of the floor that sits on the post, and can be listed as having nothing resting on it.
- A new footing in an old one’s place gets no load while the old one is left in.
- A stand-in weight isn’t flagged in the questions once its member is taken out, though it still counts in today’s loads.
- A floor that’s replaced isn’t compared with the old one, so a longer span in the new one isn’t asked about.
- A double click with Heavy thing picked draws two in one spot, and both weights count.

## Girders

A girder carries a floor, as in place of a wall. It’s level, and is drawn, held up, worked and halted as a beam is. Its stand-in weight is 30 lb a foot. In its fields, a beam can be made a girder and back, keeping its name, place, status and entered weight. **A girder that runs front to back is drawn as the post under it.**

- A beam lies on a girder if they’re at the same height and share a stretch of half a foot or more. It rests on the girder at every half foot of that stretch, ends included, and each of those places is a support for sharing, tipping and prying.
- Nothing else holds the beam in that stretch. A wall, post or footing there holds up the girder.
- Anything else rests on a girder as on a beam. Where it touches both, it rests on the beam. One girder holds up another only through a post.
- Where several girders are under one place, a new one takes the weight there, then the one drawn first. If they overlap there, one question names them all, and it’s also asked of today’s house when one of them is taken out. Meeting end to end raises no question. Each girder’s stretch is named by the places whose weight it’s given, so one that loses its last place to a neighbor reads “from 6 to 11.5 ft”.
- Steps, fields, halts and questions name a stretch once, with its ends and, where it’s known, its total. The girder’s step shows how that total divides between its supports. A stretch isn’t called a load in one spot, its half feet aren’t called spans, and it counts as one support in the question about one-piece beams.
- Girders are in the table, in the gains and losses, and in What if. For each one in the plan, a question gives what rests on it, its load if that’s known, and its longest gap between the supports that are drawn. One with nothing on it is listed as having nothing resting on it, unless another girder was given that weight.
- Each half foot’s load is divided to the nearest pound, with a half going east. So loads below a girder can be a few pounds off, though they add up exactly.
- A span that would open where a beam lies on a girder today is asked about, like any span that grows.
- When two plain beams share a stretch, neither holds the other. A question says so, and their fields say to make the lower one a girder.
- The drawing shows a girder just under the height that it’s given, so that it and its beam can both be seen and picked. A stretch has one pile of waiting weight, at its middle, and a ▲ at each end.

## Round figures

The weights are guesses, and “13,164 lb” looks measured. With this switch on, it reads “13,200 lb”. The switch is in reach in Sketch, Follow and What if, and is off at first. The browser remembers it for all its tabs, but it isn’t part of the sketch, so Undo, New, Save and Open leave it as it is. Flipping it keeps the walk at its step.

- Weights are shown to the nearest 100 lb, and 50 goes away from zero. One under 100 lb, whichever its sign, is shown as it is, so a weight that isn’t zero never reads as 0 lb.
- That goes for both diagrams and the figures under each, the What if panel, the table of loads and the questions, whether on the screen, printed or copied. The engineer’s part of the page and the copied questions each say once that the figures are rounded.
- The Sketch and Follow panels stay to the pound. Lengths, and numbers in names, never change.
- Everything is still worked out to the pound, and each figure is then rounded by itself, a gain or a loss too. So a post can read 2,500 lb both today and as planned, and be listed as gaining 30. Where the three figures under a diagram don’t add up as shown, ≈ stands in place of =.
- Only how weights read changes. The saved sketch, the steps, the halts, which gains and losses are listed and which questions are asked are the same. So are the bands’ widths and the order of a sorted table.

## The code

In site/src, rules/ has the arithmetic and the questions, drawing/ has the picture’s geometry, state/ has the vars, and views/ has the markup. The first two have no vars or views. The claims stand beside the code that they’re about, and their lemmas are in rules/proofs.

The page uses Stet’s look, tabs, menus, dialog, toasts, tooltips, shortcuts, icons, uploads, undo, data_table, zoomable and gestures. It leaves out extra/panes, because the side panel has one useful width, and has to drop below the drawing and grow with its text on a phone.
