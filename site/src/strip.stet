// The accordion strip and its cuff. As on a panel, lengths are in tenths of a millimeter.
import ./cover { cover_panel }
import ./faces { notes_panel, phrase_panel }
import ./panel { Panel, panel_width }
import ./phrases { panel_stretches }
import ./sequence { Sequence, Wrist }

pub const units_per_mm = 10

// This fits both A4 and US Letter on their sides, with margins of 10 mm.
pub const sheet_width = 2590
pub const sheet_height = 1880

pub const panels_per_piece = 5
pub const tab_width = 80
pub const cuff_overlap = 200

// When the strip is folded, its panels face up and down by turns. With an odd number of them, the
// bottom of the stack is a blank back, so nothing is hidden by taping it to the cuff.
pub fn panels_of(sequence: Sequence) -> List<Panel> {
  claim result.size % 2 == 1

  // After the cover, each stretch has its panel, in order.
  spec all = panel_stretches(sequence.tracing)
  claim all.size + 1 <= result.size <= all.size + 2
  claim every at, stretch in all {
    identical(result[at + 1], phrase_panel(sequence, stretch, at + 1))
  }

  found = panel_stretches(sequence.tracing)
  var panels: List<Panel> = [cover_panel(sequence, found)]
  for at, stretch in found { panels.push(phrase_panel(sequence, stretch, at + 1)) }
  if panels.size % 2 == 0 { panels.push(notes_panel()) }
  panels
}

// As much of the strip as fits across a sheet. If there's another piece, this one's tab goes under
// it.
pub data Piece { key index: Size, panels: List<Panel>, has_tab: Bool }

pub fn pieces_of(panels: [Panel]) -> List<Piece> {
  // No panel is lost, repeated or moved, and every piece but the last has a tab.
  claim identical(result.flat_map(piece => piece.panels), panels)
  claim every at, piece in result {
    piece.index == at and 1 <= piece.panels.size <= 5 and piece.has_tab == (at + 1 < result.size)
  }

  var pieces = List<Piece>()
  for first in 0..panels.size by panels_per_piece {
    end = min(first + panels_per_piece, panels.size)
    pieces.push(Piece {
      index: pieces.size,
      panels: panels[first..end],
      has_tab: end < panels.size,
    })
  }

  pieces
}

// Where a piece's nth panel begins.
pub fn left_of(slot: Int) -> Int { slot * panel_width }

pub data Fold { key x: Int, is_mountain: Bool }

// There's a fold after each panel but the strip's last. They alternate, even from piece to piece.
pub fn Piece.folds(self) -> List<Fold> {
  claim result.size == max(@panels.size - if @has_tab { 0 } else { 1 }, 0)
  claim every slot, fold in result { fold.x == 500 * (slot + 1) }

  count = if @has_tab { @panels.size } else { max(@panels.size - 1, 0) }
  List.filled_by(count, slot => Fold {
    x: left_of(slot + 1),
    is_mountain: (@index * panels_per_piece + slot) % 2 == 0,
  })
}

// Every label is at least 2 mm from every fold.
pub proof fn no_fold_crosses_a_label(piece: Piece) {
  claim every fold in piece.folds() {
    every slot, panel in piece.panels {
      every label in panel.labels {
        fold.x + 20 <= left_of(slot) + label.frame.left
          or left_of(slot) + label.frame.left + label.frame.width <= fold.x - 20
      }
    }
  }
}

// The cuff's square end wraps round to `meets`, and the rest of its length is overlap.
pub data Cuff { meets: Int, length: Int }

pub fn cuff_for(wrist: Wrist) -> Cuff {
  claim result.meets == 10 * wrist

  // Even the longest cuff fits the sheet, so none is ever shrunk.
  claim result.meets < result.length <= sheet_width - 10

  Cuff { meets: wrist * units_per_mm, length: wrist * units_per_mm + cuff_overlap }
}
