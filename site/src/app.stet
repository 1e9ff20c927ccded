// A lesson on a ship's stability, as a row of passages beside one experiment.
import icons { Icon }
import widgets/tabs
import ./lab
import ./lesson/passage { Passage }
import ./views/chart { Chart }
import ./views/figures { Figures }
import ./views/helm { Helm }
import ./views/prose { Prose }
import ./views/scene { Scene }

view Page() {
  <div class="page">
    <header>
      <h1>"Why a Hull Rights Itself"</h1>
      <tabs.Tabs
        id="passages"
        class="passages"
        aria-label="Passages"
        items={Passage.all}
        selected={lab.passage}
        on.select={lab.open(value)}
      >
        view label(passage) {
          {passage.tab}
          if lab.is_finished(passage) { <Icon name={icons.check} class="finished"/> }
        }
      </tabs.Tabs>
    </header>
    <main>
      <tabs.Panel id="passages" class="reading">
        <Article key={lab.passage} passage={lab.passage}/>
      </tabs.Panel>
      <section class="stage" aria-label="The experiment">
        <Scene/>
        <Helm/>
        <Figures/>
        <Chart/>
      </section>
    </main>
  </div>
}

view Article(passage: Passage) {
  <article>
    <hgroup>
      <p>"Passage {Int(passage) + 1} of {Passage.all.size}"</p>
      <h2 id="title" tabindex="-1">{passage.title}</h2>
    </hgroup>
    <Prose passage={passage}/>
    <footer>
      <button class="ghost" on.click={lab.start_over()}>"Start over"</button>
      if passage.next() is some(next) {
        <button
          class.primary={lab.is_finished(passage)}
          on.click={
            lab.open(next)
            Window.focus("title")
          }
        >
          "Next: {next.tab}" <Icon name={icons.arrow_right}/>
        </button>
      }
    </footer>
  </article>
}
