// The one way that the page prints.
import widgets/dialog
import ./desk

pub fn do_all_turns_join() -> Bool {
  spec lobes = desk.current.tracing.lobes
  claim result == every i in 1..lobes.size { lobes[i].turn.joins(lobes[i - 1].edge, lobes[i].edge) }

  desk.current.tracing.broken_turns().is_empty()
}

pub action print_card() {
  skip if running

  await check_and_print()
}

fn check_and_print() {
  // It prints, unless a turn is broken and the coach goes back. app.stet says when it mustn't.
  claim if succeeds {
    Window.print called or (do_all_turns_join returned false and dialog.confirm returned false)
  }

  if not do_all_turns_join() {
    count = desk.current.tracing.broken_turns().size
    is_agreed = await dialog.confirm(
      "Print with {count.with_noun("turn", "turns")} that can't be skated?",
      detail: "Each one is marked with ✗ on the card.",
      accept: "Print anyway",
      decline: "Go back",
    )
    if not is_agreed { return }

    // The dialog has to be gone, or it would be printed in place of the card.
    await next_draw()
  }

  Window.print()
}
