import widgets/dialog
import widgets/toasts
import ./binder { Binder }
import ./binder_view { UnreadableNotice }
import ./card_view { Card }
import ./drawing_view { Drawing }
import ./form_view { Part }
import ./heading_view { Masthead, Particulars }
import ./keys
import ./list_view { Phrasing }
import ./printing

// The page never prints a turn that can't be skated, unless the coach is told and says to.
claim before Window.print() {
  printing.do_all_turns_join returned true or dialog.confirm returned true
}

// No sequence is deleted unless the coach is asked, and says to.
claim before Binder.remove(_, _) { dialog.confirm returned true }

view Page() {
  <main class="form light" on.keydown={keys.press(event)}>
    <Masthead/>
    <UnreadableNotice/>
    <Particulars/>
    <Part letter="A" title="Tracing"><Drawing/></Part>
    <Part letter="B" title="Phrases, counts and reminders"><Phrasing/></Part>
    <Part letter="C" title="Wrist card"><Card/></Part>
    <dialog.ConfirmDialog/>
    <toasts.ToastList/>
  </main>
}
