// The readings that have been taken.
import fields
import icons { Icon }
import extra/data_table
import ../play
import ../rules/coins { Coins }
import ../rules/gauges { Gauge }
import ../rules/round { Note }
import ../words

data Entry { number: Int, coins: Text, first: Text, second: Text, suspects: Int }
Entry is fields.Fields

const columns: List<data_table.Column> = [
  data_table.column("number", "No.", sortable: false, width: 48),
  data_table.column("coins", "Coins", sortable: false, cell_class: "wrap"),
  data_table.column("first", "Gauge 1", sortable: false, width: 132),
  data_table.column("second", "Gauge 2", sortable: false, width: 132),
  data_table.column("suspects", "Suspects", sortable: false, width: 84),
  data_table.actions_column("Set up again"),
]

pub view Notebook() {
  live entries = List.filled_by(play.round.notes.size, index => entry_for(index))
  live table = data_table.table(@entries, entry => "{entry.number}", columns, is_paged: false)

  <section class="panel" aria-labelledby="notebook-title">
    <h2 id="notebook-title">"Notebook"</h2>
    if @entries.is_empty() {
      <p class="muted">"Each reading is written down here."</p>
    } else {
      <data_table.Table table={@table} label="Readings">
        view cell(entry, field) {
          if field == "actions" {
            <SetUpAgain number={entry.number}/>
          } else {
            {@table.cell_text(entry, field)}
          }
        }
      </data_table.Table>
    }
  </section>
}

view SetUpAgain(number: Int) {
  note = play.round.notes.get(number - 1) else return

  <button
    class="small ghost icon"
    data-tip="Set up again"
    aria-label="Set up reading {number} again"
    disabled={note.setup == play.setup or play.round.is_cart_sent}
    on.click={play.set_up_again(number - 1)}
  >
    <Icon name={icons.rotate_ccw}/>
  </button>
}

fn entry_for(index: Int) -> Entry {
  note = play.round.notes[index]
  Entry {
    number: index + 1,
    coins: describe_coins(note.setup.coins),
    first: describe_gauge(note, :first),
    second: describe_gauge(note, :second),
    suspects: play.round.suspects_after(index + 1).size,
  }
}

// Such as "4 on C, 2 on E".
fn describe_coins(coins: Coins) -> Text {
  var stacks = List<Text>()
  for joint, count in coins.stacks {
    if count > 0 { stacks.push("{count} on {play.truss.joints[joint].name}") }
  }

  stacks.join(", ")
}

// Such as "36 at C (+8)", where the last number is the extra sag.
fn describe_gauge(note: Note, gauge: Gauge) -> Text {
  joint = play.truss.joints[note.setup.gauges.joint_of(gauge)]
  extra = note.reading.minus(play.survey.sound.reading(note.setup))
  "{words.plain(note.reading.on(gauge))} at {joint.name} ({words.signed(extra.on(gauge))})"
}
