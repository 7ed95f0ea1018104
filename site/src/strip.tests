import ./helpers
import ./samples
import ./sheets { sheets_of }

fn name_of(panel: Panel) -> Text { panel.labels[min(1, panel.labels.size - 1)].text }

test "a strip has a cover and its phrases, and a page for notes if that keeps them face up" {
  expect panels_of(samples.serpentine()).map(name_of)
    == ["Serpentine steps", "Opening", "Center ice", "To the judges", "Finish"]
  expect panels_of(Sequence { tracing: helpers.straight([(:step, "LFO")]) }).map(name_of)
    == ["", "Phrase 1", "LESSON NOTES"]
}

test "a long strip is cut into pieces, whose folds still alternate" {
  pieces = pieces_of(List.filled(17, notes_panel()))
  expect pieces.map(piece => (piece.panels.size, piece.has_tab))
    == [(5, true), (5, true), (5, true), (2, false)]
  expect sheets_of(pieces).map(sheet => sheet.size) == [1, 2, 1]
  expect pieces[0].folds().map(fold => fold.x) == [500, 1000, 1500, 2000, 2500]
  folds = pieces.flat_map(piece => piece.folds())
  expect folds.map(fold => fold.is_mountain) == List.filled_by(16, i => i % 2 == 0)
}
