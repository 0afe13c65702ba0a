// Every turn of a draw on one screen, for looking someone up.
import fields { Fields }
import extra/data_table { DataTable }
import ../../share/draw { Draw, choice_taken }
import ../../share/wording

data Line { order: Int, growers: Text, kilos: Int, olives: Int, choices: Text, result: Text }

Line is Fields

pub view TurnsTable(draw: Draw) {
  live lines = List.filled_by(draw.turns.size, at => line(draw, at))
  live columns = [
    data_table.column("growers", "Entry", cell_class: "wrap"),
    data_table.column("order", "Came out"),
    data_table.column("kilos", "Kilos"),
    data_table.column("olives", "Olives", searchable: false),
    data_table.column("choices", "Choices", sortable: false),
    data_table.column("result", "Result"),
  ]
  live table = data_table.table(@lines, line => "{line.order}", @columns, default_sort: "order")

  <DataTable table={@table} label="Order of the draw">
    view cell(line, field) {
      match field {
        "order" => "{wording.ordinal(line.order)}"
        "kilos" => "{line.kilos.with_commas()}"
        "olives" => "{wording.olive_count(line.olives)}"
        else => "{@table.cell_text(line, field)}"
      }
    }
  </DataTable>
}

fn line(draw: Draw, at: Int) -> Line {
  turn = draw.turns[at]
  Line {
    order: at + 1,
    growers: wording.entry(turn.entry),
    kilos: turn.entry.kilos(),
    olives: turn.entry.olives(),
    choices: wording.days(turn.entry.choices()),
    result: match (turn.day, choice_taken(turn)) {
      (some(day), some(choice)) => "{day.label}, {wording.ordinal(choice)} choice"
      else => "Waits"
    },
  }
}
