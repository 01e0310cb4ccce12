// The load on each wall, post, girder and footing.
import fields
import viewport
import extra/data_table
import ../rules/comparison
import ../rules/precision { Precision }
import ../rules/sketch { Status }
import ../state/display
import ../state/house

data Line {
  id: Int,
  name: Text,
  status: Status,
  own: Int,
  today: Int?,
  planned: Int?,
  change: Int?,
}

pub Line is fields.Fields

live lines = comparison.compare_all(house.sketch, house.today, house.planned)
  .filter(each => each.member.kind().is_receiver())
  .map(each => Line {
    id: each.member.id,
    name: each.member.name,
    status: each.member.status,
    own: each.member.pounds,
    today: each.today,
    planned: each.planned,
    change: each.change(),
  })

fn columns_for(has_changes: Bool) -> List<data_table.Column> {
  var shown: List<data_table.Column> = [
    data_table.column("name", "Member"),
    data_table.column("own", "Own weight"),
    data_table.column("today", "Load today"),
  ]
  if has_changes {
    shown.extend([
      data_table.column("planned", "As planned"),
      data_table.column("change", "Change"),
    ])
  }

  shown
}

fn Line.cell(self, field: Str, precision: Precision) -> Text {
  match field {
    "own" => precision.pounds(@own)
    "today" if @status == :proposed => "not there"
    "today" => @today.map(it => precision.pounds(it)) else "not reached"
    "planned" if @status == :removed => "taken out"
    "planned" => @planned.map(it => precision.pounds(it)) else "not reached"
    "change" => @change.map(it => precision.signed(it)) else "unknown"
    else => @name
  }
}

pub view LoadTable() {
  live columns = columns_for(house.sketch.has_changes())
  live table = data_table.table(@lines, line => "{line.id}", @columns, is_paged: false)
  var is_cramped = false

  // Left to itself, the table would turn into cards in windows that still have room for its
  // columns. These widths hold the longest figures, and are in rems so as to grow with the
  // browser's text.
  task watch_width {
    restart on viewport.width, house.sketch.has_changes()

    least_rems = if house.sketch.has_changes() { 46 } else { 26 }
    @is_cramped = Window.matches_media("(width < {least_rems}rem)")
  }

  <data_table.Table
    table={@table}
    label="Loads"
    empty="There are no walls, posts, girders or footings yet."
    class="loads"
    cards={@is_cramped}
  >
    view cell(line, field) { <span>{line.cell(field, display.precision)}</span> }
  </data_table.Table>
}
