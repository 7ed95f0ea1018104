import ./plan_view { Plan }
import ./samples

view Page() {
  <main class="form light">
    <header class="masthead">
      <hgroup>
        <h1>"Step Sequence Wrist Cards"</h1>
        <p>
          "Draw the footwork, divide it into phrases, and print a folding strip to wear on a glove."
        </p>
      </hgroup>
    </header>
    <Part letter="A" title="Tracing"><Plan sequence={samples.serpentine()}/></Part>
  </main>
}

view Part(letter: Str, title: Str, children: view()) {
  <section class="part" aria-label={title}>
    <h2><span>{letter}</span>{title}</h2>
    children()
  </section>
}
