import ./views/chart { Chart }
import ./views/figures { Figures }
import ./views/helm { Helm }
import ./views/scene { Scene }

view Page() {
  <div class="page">
    <header><h1>"Why a Hull Rights Itself"</h1></header>
    <main>
      <article></article>
      <section class="stage" aria-label="The experiment">
        <Scene/>
        <Helm/>
        <Figures/>
        <Chart/>
      </section>
    </main>
  </div>
}
