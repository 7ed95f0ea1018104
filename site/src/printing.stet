// The one way that the page prints.
import widgets/dialog
import ./desk

pub fn do_all_turns_join() -> Bool { desk.current.tracing.broken_turns().is_empty() }

pub action print_card() {
  skip if running

  if not do_all_turns_join() {
    count = desk.current.tracing.broken_turns().size
    is_agreed = await dialog.confirm(
      "Print with {count.with_noun("turn", "turns")} that can't be skated?",
      detail: "Each one is marked with ✗ on the card.",
      accept: "Print anyway",
      decline: "Go back",
    )
    if not is_agreed { return }

    // The dialog has to be gone, or it would be printed in place of the card.
    await next_draw()
  }

  Window.print()
}
