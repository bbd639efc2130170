import widgets/toasts
import ./play
import ./scene/scene { Scene }

view Page() {
  <main>
    <h1>"Find the Soft Strut"</h1>
    <Scene/>
    <button on.click={play.lift_all_coins()}>"Lift all"</button>
    <toasts.ToastList/>
  </main>
}
