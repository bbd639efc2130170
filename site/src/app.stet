import widgets/dialog
import widgets/shortcuts
import widgets/toasts
import widgets/tooltips
import ./honors
import ./panels/coach { Coach }
import ./panels/forecast { Forecast }
import ./panels/header { Header }
import ./panels/instruments { Instruments }
import ./panels/notebook { Notebook }
import ./panels/purse { Purse }
import ./panels/repair { Repair }
import ./panels/result { Result }
import ./panels/theories { Theories }
import ./panels/ways { Ways }
import ./play
import ./preference
import ./saves
import ./scene/pointer { Surroundings }
import ./scene/scene { Scene }

// Nothing else saves, and saves.tests checks that what these save outlasts a browser that's killed.
claim never uses Storage.set except [saves.keep, honors.record, preference.record]

type Shortcut = undo

const commands = [shortcuts.Command { id: Shortcut.undo, label: "Undo", keys: "mod+z" }]

view Page() {
  var listener = shortcuts.Listener()

  <Surroundings
    class="page"
    on.keydown={if @listener.press(event, commands) == :undo { play.undo() }}
  >
    <Header/>
    <main>
      <div class="column">
        <section class="panel model" aria-label="The model">
          <Ways/>
          <Coach/>
          <Scene/>
          <Purse/>
        </section>
        if play.verdict is some(verdict) {
          <Result verdict={verdict}/>
        } else {
          <Instruments/>
        }
        <div class="notebook"><Notebook/></div>
      </div>
      <div class="column">
        <div class="forecast"><Forecast/></div>
        if play.round.way == :solo { <div class="theories"><Theories/></div> }
        <div class="repair"><Repair/></div>
      </div>
    </main>
    <dialog.ConfirmDialog/>
    <tooltips.Tooltips/>
    <toasts.ToastList/>
  </Surroundings>
}
