// The top of the form: its name, its tools, and who the sequence is for.
import icons { Icon }
import ./binder_view { BinderMenus }
import ./card_view { PrintButton }
import ./desk
import ./form_view { TextBox, Ticks }
import ./keys { KeysButton }
import ./plan
import ./rink { Judges }

pub view Masthead() {
  <header class="masthead">
    <hgroup>
      <h1>"Step Sequence Wrist Cards"</h1>
      <p>
        "Draw the footwork, divide it into phrases, and print a folding strip to wear on a glove."
      </p>
    </hgroup>
    <div class="tools">
      <BinderMenus/>
      <button class="ghost" disabled={not desk.can_undo} on.click={desk.undo_change()}>
        <Icon name={icons.undo_2}/>"Undo"
      </button>
      <button class="ghost" disabled={not desk.can_redo} on.click={desk.redo_change()}>
        <Icon name={icons.redo_2}/>"Redo"
      </button>
      <KeysButton/>
      <PrintButton label="Print"/>
    </div>
  </header>
}

pub view Particulars() {
  <div class="boxes particulars">
    <TextBox
      caption="Sequence"
      text={desk.current.title}
      on.write={desk.change(it => it.title = value, field: "title")}
    />
    <TextBox
      caption="Skater"
      text={desk.current.skater}
      on.write={desk.change(it => it.skater = value, field: "skater")}
    />
    <TextBox
      caption="Coach"
      text={desk.current.coach}
      on.write={desk.change(it => it.coach = value, field: "coach")}
    />
    <Ticks
      caption="Judges sit on the"
      choices={Judges.all}
      chosen={desk.current.judges}
      name={side => side.label(plan.is_upright)}
      on.choose={desk.change(it => it.judges = value)}
    />
    <div class="box">
      <span class="caption">"Pupil turns the other way"</span>
      <label>
        <input
          type="checkbox"
          role="switch"
          checked={desk.current.is_mirrored}
          on.change={desk.mirror()}
        />
        "Mirror everything"
      </label>
    </div>
  </div>
}
