// Where the strip's pieces and the cuff go on paper, in tenths of a millimeter.
import ./panel { panel_height, panel_width }
import ./sequence { Sequence }
import ./strip { Piece, left_of, panels_of, pieces_of, sheet_height, sheet_width, tab_width }

// The drawing starts a little way in from the sheet's edge, so that its outermost lines are whole.
pub const sheet_margin = 5
pub const full_width = sheet_width - 2 * sheet_margin

// Only the first sheet has these.
pub const cuff_top = 1070
pub const directions_top = 1620

// Where a sheet's nth piece begins.
pub fn top_of(row: Int) -> Int { 280 + row * 800 }

pub fn sheets_for(sequence: Sequence) -> List<List<Piece>> {
  // The sheets hold the whole strip, in order, and have room for it.
  spec printed = result.flat_map(sheet => sheet).flat_map(piece => piece.panels)
  claim identical(printed, panels_of(sequence))
  claim every at, pieces in result {
    every row, piece in pieces { has_room(piece, row, at == 0) }
  }

  sheets_of(pieces_of(panels_of(sequence)))
}

// A piece and its tab are all on the sheet, and above the cuff if there is one.
spec fn has_room(piece: Piece, row: Int, has_cuff: Bool) -> Bool {
  left_of(piece.panels.size) + tab_width <= full_width
    and 0 <= top_of(row)
    and top_of(row) + panel_height
      < if has_cuff { cuff_top } else { sheet_height - 2 * sheet_margin }
}

claim cuff_top + panel_width < directions_top < sheet_height

// The pieces on each sheet. The first sheet has the cuff, and so has room for only one.
pub fn sheets_of(pieces: [Piece]) -> List<List<Piece>> {
  claim identical(result.flat_map(sheet => sheet), pieces)
  claim every at, sheet in result {
    sheet.size <= if at == 0 { 1 } else { 2 }
  }

  var sheets: List<List<Piece>> = [pieces[..min(1, pieces.size)]]
  for first in 1..pieces.size by 2 { sheets.push(pieces[first..min(first + 2, pieces.size)]) }
  sheets
}

// strip.stet keeps a label 2 mm from its own piece's folds. This keeps it as far from any other's.
pub proof fn no_other_piece_crosses_a_label(shown: panel.Panel, row: u8, other_row: u8) {
  claim every label in shown.labels {
    row == other_row
      or top_of(other_row) + panel_height + 20 <= top_of(row) + label.frame.top
      or top_of(row) + label.frame.top + label.frame.height <= top_of(other_row) - 20
  }
}
