import widgets/toasts
import ./drawing_view { Drawing }
import ./form_view { Part }
import ./heading_view { Masthead, Particulars }

view Page() {
  <main class="form light">
    <Masthead/>
    <Particulars/>
    <Part letter="A" title="Tracing"><Drawing/></Part>
    <toasts.ToastList/>
  </main>
}
