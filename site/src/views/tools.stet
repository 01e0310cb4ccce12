// The choice of what to draw.
import ../rules/shape { Kind }
import ../state/pencil

table advice(tool: Kind) -> Str {
  :rafter        => "Drag from one end to the other, or click each end."
  :beam          => "Drag from end to end. One beam holds up another only through a post."
  :girder        => "Drag from end to end, at the height of the beam that it carries."
  :rafter_pair   => "Drag from an eave to the peak, and the other side is drawn to match."
  :post or :wall => "Drag from its foot to its top, or click each end."
  :heavy_thing   => "Click the floor where the tank, stove or piano stands."
  :footing       => "Click under a wall or a post, at or below the ground."
}

pub view Tools() {
  <div class="tools">
    <div class="choices" role="group" aria-label="Tool">
      <button class="ghost small" aria-pressed={pencil.tool is none} on.click={pencil.pick(none)}>
        "Select"
      </button>
      for kind in Kind.all {
        <button class="ghost small" aria-pressed={pencil.tool == kind} on.click={pencil.pick(kind)}>
          {kind.label}
        </button>
      }
    </div>
    <p>
      if pencil.tool is some(kind) {
        "{advice(kind)} "
        <button class="link" on.click={pencil.add_by_numbers(kind)}>"Or type where it goes"</button>
      } else {
        "Drag a member to move it, or one of its dots to stretch it. A ▲ marks where one rests on another."
      }
    </p>
  </div>
}
