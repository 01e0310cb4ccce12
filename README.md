# Following the Roof’s Weight

A web page that carries a house’s weight down from the rafters to the footings, one member at a time. It’s for a family that is about to meet an engineer, and it ends with a diagram of loads and a list of questions. It knows nothing of how strong anything is, so it never says that anything is safe.

It’s written in Stet, whose pages are experimental, and it has only been tried in Chromium. There’s no server, and the sketch stays in the browser.

    stet run --watch    # serves it at http://127.0.0.1:8080 (needs Node 22.15 or later)
    stet test           # runs the tests, of which the page's need Chromium
    stet prove          # proves the claims
    stet release        # writes the site to site/dist

## Using it

- **Sketch.** Pick a kind of member and draw it on the grid, or type where it goes. Enter its weight, or work that out from its area. Drag a wall after a walk, and the loads follow it.
- **Follow.** Step, play, scrub or rewind. Each step shows the lever rule load by load, and leaves a band as wide as the weight that passed.
- **What if…** Take out a wall or a post and see what gains and loses. Draw a replacement, and it’s compared with today’s house too.
- **For our engineer,** lower on the page, has the diagram, a table of loads and the questions, to print or copy.

The browser keeps one sketch. Save and Open keep others as files.

## The rules it keeps

These are **proved** for every sketch, at every step (site/src/rules, mainly walk.stet):

- Weight at the footings plus weight still traveling equals the weight entered, to the pound.
- No member is worked twice, or before everything that was found to rest on it. A walk that ends without halting has worked every member but the footings, which only receive.
- A beam or a rafter with fewer than two supports, or anything else with none, is never worked, so the walk can only end by halting. No support is given a negative share.
- One load is split between its two neighboring supports so that it balances, to the nearest pound.

The proofs don’t cover a panic, or show that a walk ends. These are **only tested**:

- Finding, from the drawing, what rests on what.
- That a member’s own weight is placed correctly along it, and that each share goes to the right support. Houses worked by hand check that, and so do generated ones, whose balance point mustn’t move on the way down.
- That a member which would tip halts the walk, and that one with enough support doesn’t.
- That the page gives no verdict. A test looks for such words at each step of the example, and with each of its walls and posts taken out.
- Rewinding, the comparison with today, the questions, saving, and all that’s drawn or shown.

## Choices where the brief was silent

- Weights are whole pounds, up to a million each. Places are on a grid of half feet, and a sketch has up to 100 members. Dragging is sluggish near that limit.
- A member’s weight is spread evenly along it. Use a *heavy thing* for weight in one spot. A new member has a stand-in weight, which is flagged until it’s replaced.
- Footings are drawn, at or below the ground. A post on bare ground halts the walk.
- Members touch if they’re within three inches in height, and a footing reaches a foot to each side. A beam or rafter may be fastened to the side of a wall or post, or partway along a rafter, which raises a question. One beam holds up another only through a post.
- Two rafters that lean on each other are drawn as one *rafter pair*. Their outward push isn’t worked out, and is always asked about.
- With three or more supports, each gap is worked by itself. A one-piece beam usually puts more on its middle supports than that, which is asked about too.
- A span halts the walk if it has one support, even one that it would balance on, or if it would tip. If an overhang only pries it off a middle support, it rests on the others. Members that rest on one another in a circle halt it as well.
- A wall that’s taken out takes its own weight out of the total. While anything is taken out, whatever is drawn counts as new, and not as part of today’s house.

## The code

In site/src, rules/ has the arithmetic and the questions, drawing/ has the picture’s geometry, state/ has the vars, and views/ has the markup. The first two have no vars or views.

The page uses Stet’s look, tabs, menus, dialog, toasts, tooltips, shortcuts, icons, uploads, undo, data_table and zoomable. It leaves out extra/panes, because the side panel has one useful width, and has to drop below the drawing and grow with its text on a phone.
