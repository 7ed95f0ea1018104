// One filled-in form: a tracing, and who it's for.
import json { Json }
import ./rink { Judges, Spot }
import ./tracing { Tracing }

// The distance round a gloved wrist, in millimeters.
pub const least_wrist = 120
pub const most_wrist = 235
pub type Wrist = Int where least_wrist <= it <= most_wrist

pub data Sequence {
  title: Text = "",
  skater: Text = "",
  coach: Text = "",
  judges: Judges = :bottom,
  wrist: Wrist = 170,
  // The tracing is always kept as it's shown. This only says where the switch stands.
  is_mirrored: Bool = false,
  tracing: Tracing,
}

Sequence is Json { is_saved = true }

pub fn Sequence.blank() -> Sequence { Sequence { tracing: Tracing(Spot { x: -250, y: 0 }) } }

// What it's called in the menu, and as a file.
pub fn Sequence.name(self) -> Text {
  title = if @title.is_blank() { "Untitled" } else { @title.trim() }
  if @skater.is_blank() { title } else { "{title} for {@skater.trim()}" }
}

pub fn Sequence.mirrored(self) -> Sequence {
  claim result.tracing == @tracing.mirrored() and result.judges == @judges

  // The switch moves, and nothing else changes, such as the size of the cuff.
  claim result == Sequence { ..self, is_mirrored: not @is_mirrored, tracing: result.tracing }

  Sequence { ..self, is_mirrored: not @is_mirrored, tracing: @tracing.mirrored() }
}

pub proof fn mirroring_twice_restores(sequence: Sequence) {
  claim sequence.mirrored().mirrored() == sequence
}
