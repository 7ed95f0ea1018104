import ./desk
import ./form_view { Part }
import ./heading_view { Masthead, Particulars }
import ./plan_view { Plan }

view Page() {
  <main class="form light">
    <Masthead/>
    <Particulars/>
    <Part letter="A" title="Tracing"><Plan sequence={desk.current}/></Part>
  </main>
}
