// The ways that people type one name. This is the tests' own account, so it mustn't use names.stet.
import random

pub const apostrophes = "'\u{2018}\u{2019}\u{2bc}"
pub const quotes = "\"\u{201c}\u{201d}"
pub const hyphens = "-\u{2010}\u{2011}\u{2012}\u{2013}\u{2014}\u{2015}\u{2212}"
pub const letters_i = "iI\u{130}\u{131}"
pub const spaces = " \t\n\u{b}\u{c}\r\u{85}\u{a0}\u{1680}\u{2000}\u{2001}\u{2002}\u{2003}\u{2004}\u{2005}\u{2006}\u{2007}\u{2008}\u{2009}\u{200a}\u{2028}\u{2029}\u{202f}\u{205f}\u{3000}"

// The first and last of each range of Default_Ignorable_Code_Point, from Unicode's
// DerivedCoreProperties.txt.
const ignored_ranges: List<(Int, Int)> = [
  (0xad, 0xad),
  (0x34f, 0x34f),
  (0x61c, 0x61c),
  (0x115f, 0x1160),
  (0x17b4, 0x17b5),
  (0x180b, 0x180f),
  (0x200b, 0x200f),
  (0x202a, 0x202e),
  (0x2060, 0x206f),
  (0x3164, 0x3164),
  (0xfe00, 0xfe0f),
  (0xfeff, 0xfeff),
  (0xffa0, 0xffa0),
  (0xfff0, 0xfff8),
  (0x1bca0, 0x1bca3),
  (0x1d173, 0x1d17a),
  (0xe0000, 0xe0fff),
]

pub fn is_ignored(c: Char) -> Bool {
  ignored_ranges.any(((first, last)) => first <= Int(c) <= last)
}

// Spellings draw on both ends of each range, since the last range would drown out the others.
pub const ignored = ignored_ranges
  .flat_map(((first, last)) => [first, last])
  .map(code => "{Char.of(u32(code)) else panic("it's a character")}")
  .join("")

// What a reader sees. Two names are the same just if they have the same pieces.
pub type Piece =
  | e
  | accented_e
  | dotted_e
  | i
  | accented_i
  | i_with_dot_below
  | apostrophe
  | quote
  | hyphen
  | word_break

pub type Pieces = List<Piece> where it.size <= 6

// Returns one of the name's spellings, which is at most 200 bytes.
pub fn spell(pieces: Pieces, edit rng: random.Rng) -> Text {
  var typed = some_of(spaces + ignored, edit rng) + one_of("xX", edit rng)
  for piece in pieces {
    typed += some_of(ignored, edit rng)
    typed += match piece {
      :e => one_of("eE", edit rng)
      :accented_e if rng.below(2) == 0 => one_of("éÉ", edit rng)
      :accented_e => one_of("eE", edit rng) + some_of(ignored, edit rng) + "\u{301}"
      :dotted_e if rng.below(2) == 0 => one_of("ėĖ", edit rng)
      :dotted_e => one_of("eE", edit rng) + some_of(ignored, edit rng) + "\u{307}"
      :i => spell_i(edit rng)
      :accented_i if rng.below(2) == 0 => one_of("íÍ", edit rng)
      :accented_i => spell_i(edit rng) + "\u{301}"

      // To Unicode, it's all the same whether a mark below or the dot above was typed first.
      :i_with_dot_below if rng.below(2) == 0 =>
        one_of("ịỊ", edit rng) + some_of("\u{307}", edit rng)
      :i_with_dot_below => spell_i(edit rng) + "\u{323}"
      :apostrophe => one_of(apostrophes, edit rng)
      :quote => one_of(quotes, edit rng)
      :hyphen => one_of(hyphens, edit rng)
      :word_break => one_of(spaces, edit rng) + some_of(spaces + ignored, edit rng) + "x"
    }
  }

  typed + some_of(spaces + ignored, edit rng)
}

// An i with a dot added is the same letter, so adding another changes nothing either.
fn spell_i(edit rng: random.Rng) -> Text {
  one_of(letters_i, edit rng) + some_of(ignored, edit rng) + some_of("\u{307}", edit rng)
}

fn one_of(choices: Str, edit rng: random.Rng) -> Text {
  "{rng.choice(choices.char_list()) else panic("there are no choices")}"
}

fn some_of(choices: Str, edit rng: random.Rng) -> Text {
  List.filled_by(rng.below(3), _ => one_of(choices, edit rng)).join("")
}
