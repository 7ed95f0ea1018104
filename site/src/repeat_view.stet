// The boxes for repeating a phrase, or the whole sequence.
import widgets/toasts
import ./desk
import ./form_view { Amount, Ticks }
import ./pen
import ./phrases { Stretch, phrase_at }
import ./repeating { Copies, Feet, Repeat, repeated }

table Extent | label: Str {
  phrase     | "This step's phrase"
  sequence   | "Whole sequence"
}

var extent = Extent.phrase
var feet = Feet.same

// This is none on a blank rink.
live footwork: Stretch? = pen.selected.map(index => match @extent {
  :phrase => phrase_at(desk.current.tracing, index)
  :sequence => Stretch.whole(desk.current.tracing)
})

fn add_copies(typed: Str) {
  original = @footwork else return
  copies = copies_in(typed)
    else return desk.refuse("Nothing was added. Give a whole number of copies, from 1 up.")
  repeat = Repeat { original, copies, feet: @feet }
  longer = repeated(desk.current.tracing, repeat) catch no_room {
    return desk.refuse(no_room.in_words())
  }

  toasts.show(repeating.report(longer, repeat), duration: 10s)
  desk.redraw(longer)
}

fn copies_in(typed: Str) -> Copies? { Copies.of(try typed.to_int()) }

fn caption_for(original: Stretch?) -> Text {
  Stretch { first, end } = original else return "Repeat"
  if end - first == 1 { "Repeat step {end}" } else { "Repeat steps {first + 1} to {end}" }
}

pub view Repeating() {
  <fieldset class="boxes" aria-label="Repeating" disabled={@footwork is none}>
    <Ticks
      caption={caption_for(@footwork)}
      choices={Extent.all}
      chosen={@extent}
      name={choice => choice.label}
      on.choose={@extent = value}
    />
    <Ticks
      caption="Skate the copies on"
      choices={Feet.all}
      chosen={@feet}
      name={choice => choice.label}
      on.choose={@feet = value}
    />
    <Amount
      caption="Copies to add at the end"
      label="Copies"
      inputmode="numeric"
      first="1"
      verb="Repeat"
      on.send={add_copies(value)}
    />
  </fieldset>
}
