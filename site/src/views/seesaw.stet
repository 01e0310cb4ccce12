// Shows the lever rule at work on one load.
import ../rules/frame { Frame, Support }
import ../rules/lever { Split }
import ../rules/measures
import ../rules/phrases
import ../rules/shape { Shape }
import ../rules/walk { Step }
import ../rules/words
import ../rules/workings { Working }

pub view SplitWorking(frame: Frame, shape: Shape, supports: [Support], split: Split) {
  load = split.load
  left = supports[split.bay]
  right = supports[split.bay + 1]

  <li class="working">
    <p class="load">
      <span>
        match load.source {
          :piece(from, to) => {
            "{words.feet(to - from)} of its own weight "
            if measures.feet_of_slope(shape, from, to) is some(feet) { "({feet} ft of slope) " }
          }
          :part(upper) => "From {frame.name_of(upper)} "
        }
      </span>
      <b>{words.pounds(load.pounds)}</b>
    </p>
    if load.x == left.x or load.x == right.x {
      below = if load.x == left.x { left.on } else { right.on }
      <small>"Right over {frame.name_of(below)}, so it all goes there."</small>
    } else if left.joint == :lying and left.on == right.on {
      <small>
        "Its two nearest supports are both on {frame.name_of(left.on)}, so it all goes there."
      </small>
    } else {
      <Seesaw left={left.x} load={load.x} right={right.x}/>
      <p class="shares">
        <span><b>{words.number(split.to_left)}</b>" to {frame.name_of(left.on)}"</span>
        <span><b>{words.number(split.to_right)}</b>" to {frame.name_of(right.on)}"</span>
      </p>
      if split.to_left < 0 or split.to_right < 0 {
        <small>"It’s on an overhang, so it pries weight off the farther support."</small>
      }
    }
  </li>
}

pub view StretchWorking(frame: Frame, step: Step, working: Working) {
  supports = step.division.supports
  (first, last) = (working.splits[0], working.splits[working.splits.size - 1])

  <li class="working stretch">
    <p class="load">
      <span>
        if first.load.source is :part(upper) {
          along = phrases.location(frame.parts[upper].places_on(step.part))
          "From {frame.name_of(upper)}, {along} "
        } else {
          "{words.feet(supports[last.bay + 1].x - supports[first.bay].x)} of its own weight "
        }
      </span>
      <b>{words.pounds(working.pounds())}</b>
    </p>
    <p class="shares">
      for i, share in working.shares(supports) key i {
        <span><b>{words.number(share.pounds)}</b>" to {frame.name_of(share.bearing.on)}"</span>
      }
    </p>
    if working.splits.any(it => workings.is_on_overhang(it, supports)) {
      <small>"What’s on an overhang pries weight off the farther support."</small>
    }
  </li>
}

view Seesaw(left: Int, load: Int, right: Int) {
  (from, to) = (min(left, load), max(right, load))
  scaled = [left, load, right].map(x => 8 + 324 * (x - from) / (to - from))
  arms = [words.feet((load - left).abs()), words.feet((right - load).abs())]

  <svg
    viewBox="0 0 340 28"
    role="img"
    aria-label="{arms[0]} from the left support and {arms[1]} from the right"
  >
    <line x1="4" x2="336" y1="14" y2="14"/>
    <circle cx={scaled[1]} cy="6.5" r="5.5"/>
    <path d="M{scaled[0]} 16 l6 10 h-12 z"/>
    <path d="M{scaled[2]} 16 l6 10 h-12 z"/>
    <text x={min(scaled[0] + 11, 190)} y="26">"{arms[0]} away"</text>
    <text x={max(scaled[2] - 11, 150)} y="26" text-anchor="end">"{arms[1]} away"</text>
  </svg>
}
