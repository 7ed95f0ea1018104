// What a coach writes, which is mirrored along with the tracing: "left arm up" becomes "right arm
// up". What she typed is kept, so mirroring twice gives back her very words.
import diff

pub data Words {
  typed: Text = "",
  is_flipped: Bool = false,
  // If she typed over mirrored words, this is how those read before they were mirrored.
  original: Text? = none,
  // She has ticked "Keep as typed".
  is_kept: Bool = false,
}

pub fn Words.new(typed: Str) -> Words { Words { typed } }

pub fn Words.mirrored(self) -> Words {
  claim result.typed == @typed and result.is_kept == @is_kept

  Words { ..self, is_flipped: not @is_flipped }
}

// The words once she has changed what's shown to `written`.
pub fn Words.rewritten(self, written: Str) -> Words {
  claim result.shown() == written and result.typed == written
  claim result.is_kept == (@is_kept and written != "")

  is_kept = @is_kept and not written.is_empty()

  // She has cleared the field, or typed over all of it.
  if written.char_count() <= 1 { return Words { typed: written, is_kept } }
  Words { typed: written, original: if @is_swapped() { @typed } else { @original }, is_kept }
}

fn Words.is_swapped(self) -> Bool { @is_flipped and not @is_kept }

pub fn Words.shown(self) -> Text {
  claim if @is_kept { result == @typed }

  if not @is_swapped() { return @typed }
  var pieces = pieces_of(@typed)
  if @original is some(original) { restore_untouched(edit pieces, original) }
  pieces.map(piece => piece.swapped).join("")
}

// A word, or the gap between two words, and how it reads in the mirror.
data Piece { text: Text, swapped: Text }

// Swapping a word twice doesn't always give it back, as when "anticlockwise" has become
// "clockwise". So each word that came from mirroring `original` goes back to what it was there.
fn restore_untouched(edit pieces: [Piece], original: Str) {
  words = pieces_of(original).filter(piece => begins_with_letter(piece.text))
  for change in diff.items(words.map(word => word.swapped), pieces.map(piece => piece.text)) {
    if change is :same(before, after) and words[before].swapped != words[before].text {
      pieces[after].swapped = words[before].text
    }
  }
}

const opposites = [
  ("left", "right"),
  ("leftward", "rightward"),
  ("leftwards", "rightwards"),
  ("clockwise", "counterclockwise"),
  ("clockwise", "anticlockwise"),
  ("clockwise", "counter-clockwise"),
  ("clockwise", "anti-clockwise"),
  ("clockwise", "counter clockwise"),
  ("clockwise", "anti clockwise"),
  ("cw", "ccw"),
  ("cw", "acw"),
]

// What follows L or R in the shorthand for a side, a hand, a foot, an edge or a change of edge.
const shorthand = ["", "h", "f", "b", "fo", "fi", "bo", "bi", "foi", "fio", "boi", "bio"]

// Whatever begins like this isn't a side. The last two are French for "the".
const look_alikes = [
  "right angle", "right-angle", "l position", "l-position", "l shape", "l-shape", "l'", "l’",
]

fn pieces_of(whole: Str) -> List<Piece> {
  var pieces = List<Piece>(), at = 0
  while at < whole.size {
    rest = whole[at..]
    text = rest[..piece_size(rest)]
    is_spared = look_alikes.any(start => rest.lower_ascii().starts_with(start))
    swapped: Text = if is_spared { text } else { opposite(text) else text }
    pieces.push(Piece { text, swapped })
    at += text.size
  }

  pieces
}

// A word that has an opposite may be in two parts, as "counter clockwise" is.
fn piece_size(text: Str) -> Int {
  for (_, word) in opposites {
    if begins_with_word(text, word) { return word.size }
  }

  var piece = ""
  for char in text.chars {
    if is_letter(char) != begins_with_letter(text) { break }
    piece.push_char(char)
  }

  piece.size
}

fn begins_with_word(text: Str, word: Str) -> Bool {
  text.lower_ascii().starts_with(word) and not begins_with_letter(text[word.size..])
}

fn begins_with_letter(text: Str) -> Bool {
  for char in text.chars { return is_letter(char) }
  false
}

fn is_letter(char: Char) -> Bool {
  char is 'a'..='z' | 'A'..='Z' | 'À'..='Ö' | 'Ø'..='ö' | 'ø'..='ž'
}

fn opposite(word: Str) -> Text? {
  lower = word.lower_ascii()
  for (one, other) in opposites {
    if lower == one { return in_case_of(word, other) }
    if lower == other { return in_case_of(word, one) }
  }

  for ending in shorthand {
    if lower == "l{ending}" { return in_case_of(word, "r{ending}") }
    if lower == "r{ending}" { return in_case_of(word, "l{ending}") }
  }

  none
}

fn in_case_of(model: Str, word: Str) -> Text {
  if model == model.upper_ascii() { return word.upper_ascii() }
  if model[0] is 'A'..='Z' { word[..1].upper_ascii() + word[1..] } else { word }
}
