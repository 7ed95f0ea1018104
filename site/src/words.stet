// What a coach writes, which is mirrored along with the tracing: "left arm up" becomes "right arm
// up". What she typed is kept, so mirroring twice gives back her very words.

pub data Words { typed: Text = "", is_flipped: Bool = false }

pub fn Words.new(typed: Str) -> Words { Words { typed } }

pub fn Words.mirrored(self) -> Words { Words { ..self, is_flipped: not @is_flipped } }

// The words once she has changed what's shown to `written`.
pub fn Words.rewritten(self, written: Str) -> Words {
  claim result.shown() == written

  Words(written)
}

pub fn Words.shown(self) -> Text {
  if @is_flipped { swap_sides(@typed) } else { @typed }
}

const opposites = [
  ("left", "right"),
  ("leftward", "rightward"),
  ("leftwards", "rightwards"),
  ("clockwise", "counterclockwise"),
  ("clockwise", "anticlockwise"),
  ("clockwise", "counter-clockwise"),
  ("clockwise", "anti-clockwise"),
  ("clockwise", "counter clockwise"),
  ("clockwise", "anti clockwise"),
  ("cw", "ccw"),
  ("cw", "acw"),
]

// What follows L or R in the shorthand for a side, a hand, a foot, an edge or a change of edge.
const shorthand = ["", "h", "f", "b", "fo", "fi", "bo", "bi", "foi", "fio", "boi", "bio"]

// Whatever begins like this isn't a side. The last two are French for "the".
const look_alikes = [
  "right angle", "right-angle", "l position", "l-position", "l shape", "l-shape", "l'", "l’",
]

// In an idiom, "right" isn't a side, unless it follows a word that points somewhere.
const idioms = ["right away", "right after", "right before", "right on the beat", "right on time"]
const pointing_words = ["look", "lean", "face", "head", "eyes", "the"]

fn swap_sides(text: Str) -> Text {
  var swapped = List<Text>(), at = 0
  while at < text.size {
    rest = text[at..]
    piece = rest[..piece_size(rest)]
    swapped.push(if is_spared(swapped, rest) { piece } else { opposite(piece) else piece })
    at += piece.size
  }

  swapped.join("")
}

// Whether the first word of `rest` stays as it is, when it follows these pieces.
fn is_spared(before: [Text], rest: Str) -> Bool {
  is_pointing = before is [.., word, " "] and pointing_words.has(word.lower_ascii())
  look_alikes.any(start => rest.lower_ascii().starts_with(start))
    or (not is_pointing and idioms.any(idiom => begins_with_word(rest, idiom)))
}

// A piece is a word, which may be in two parts if it has an opposite, or the gap between two words.
fn piece_size(text: Str) -> Int {
  for (_, word) in opposites {
    if begins_with_word(text, word) { return word.size }
  }

  var piece = ""
  for char in text.chars {
    if is_letter(char) != begins_with_letter(text) { break }
    piece.push_char(char)
  }

  piece.size
}

fn begins_with_word(text: Str, word: Str) -> Bool {
  text.lower_ascii().starts_with(word) and not begins_with_letter(text[word.size..])
}

fn begins_with_letter(text: Str) -> Bool {
  for char in text.chars { return is_letter(char) }
  false
}

fn is_letter(char: Char) -> Bool {
  char is 'a'..='z' | 'A'..='Z' | 'À'..='ž' and char is not '×' | '÷'
}

fn opposite(word: Str) -> Text? {
  lower = word.lower_ascii()
  for (one, other) in opposites {
    if lower == one { return in_case_of(word, other) }
    if lower == other { return in_case_of(word, one) }
  }

  for ending in shorthand {
    if lower == "l{ending}" { return in_case_of(word, "r{ending}") }
    if lower == "r{ending}" { return in_case_of(word, "l{ending}") }
  }

  none
}

fn in_case_of(model: Str, word: Str) -> Text {
  if model == model.upper_ascii() { return word.upper_ascii() }
  if model[0] is 'A'..='Z' { word[..1].upper_ascii() + word[1..] } else { word }
}
