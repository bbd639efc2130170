import widgets/toasts
import ./panels/header { Header }
import ./panels/instruments { Instruments }
import ./panels/purse { Purse }
import ./play
import ./scene/scene { Scene }

view Page() {
  <div class="page" on.keydown.escape={play.put_back()}>
    <Header/>
    <main>
      <section class="panel model" aria-label="The model">
        <Scene/>
        <Purse/>
      </section>
      <Instruments/>
    </main>
    <toasts.ToastList/>
  </div>
}
