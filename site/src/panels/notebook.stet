// The readings that have been taken.
import fields
import icons { Icon }
import extra/data_table
import ../play
import ../words

data Entry { number: Int, coins: Text, first: Text, second: Text, suspects: Int? }
Entry is fields.Fields

const columns: List<data_table.Column> = [
  data_table.column("number", "No.", sortable: false, width: 48),
  data_table.column("coins", "Coins", sortable: false, cell_class: "wrap"),
  data_table.column("first", "Gauge 1", sortable: false, width: 132),
  data_table.column("second", "Gauge 2", sortable: false, width: 132),
  data_table.column("suspects", "Suspects", sortable: false, width: 84),
  data_table.actions_column("Set up again"),
]

pub view Notebook() {
  live entries = List.filled_by(play.round.notes.size, index => entry_for(index))
  live shown = columns.filter(column => column.field != "suspects" or play.guidance is not none)
  live table = data_table.table(@entries, entry => "{entry.number}", @shown, is_paged: false)

  <section class="panel" aria-labelledby="notebook-title">
    <h2 id="notebook-title">"Notebook"</h2>
    if @entries.is_empty() {
      <p class="muted">"Each reading is written down here."</p>
    } else {
      <data_table.Table table={@table} label="Readings">
        view cell(entry, field) {
          if field == "actions" {
            <SetUpAgain number={entry.number}/>
          } else {
            {@table.cell_text(entry, field)}
          }
        }
      </data_table.Table>
    }
  </section>
}

view SetUpAgain(number: Int) {
  note = play.round.notes.get(number - 1) else return

  <button
    class="small ghost icon"
    data-tip="Set up again"
    aria-label="Set up reading {number} again"
    disabled={note.setup == play.setup or play.round.is_cart_sent}
    on.click={play.set_up_again(number - 1)}
  >
    <Icon name={icons.rotate_ccw}/>
  </button>
}

fn entry_for(index: Int) -> Entry {
  note = play.round.notes[index]
  Entry {
    number: index + 1,
    coins: words.coins_on(play.truss, note.setup.coins),
    first: words.figure_of(play.survey.value, note, :first),
    second: words.figure_of(play.survey.value, note, :second),
    suspects: play.guidance.map(guidance => guidance.suspects_after[index + 1].size),
  }
}
