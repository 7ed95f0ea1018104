import widgets/toasts
import ./card_view { Card }
import ./drawing_view { Drawing }
import ./form_view { Part }
import ./heading_view { Masthead, Particulars }
import ./list_view { Phrasing }

view Page() {
  <main class="form light">
    <Masthead/>
    <Particulars/>
    <Part letter="A" title="Tracing"><Drawing/></Part>
    <Part letter="B" title="Phrases, counts and reminders"><Phrasing/></Part>
    <Part letter="C" title="Wrist card"><Card/></Part>
    <toasts.ToastList/>
  </main>
}
