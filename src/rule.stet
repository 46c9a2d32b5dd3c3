// A rule as its author writes it, and what can be wrong with one. What's here about sounds holds
// for every table, whether it's given as a list or as text.

import unicode
import ./folding

// One way that a letter group might be said.
pub data Sound {
  // What it adds to a key. Each character is one sound, so "KS" is two. "" and "-" are silence.
  symbols: Text,
  // The languages in which it's said that way. With none, it suits every language.
  languages: List<Text> = [],
}

internal fn Sound.suits(self, language: Str) -> Bool {
  @languages.is_empty() or @languages.any(tag => tag == language)
}

// The sound as a rulebook keeps it, with no symbols for silence and no capitals in its tags.
internal fn Sound.normalized(self) -> Sound {
  Sound {
    symbols: if @symbols == "-" { "" } else { @symbols },
    languages: @languages.map(tag => folding.fold_tag(tag)),
  }
}

// Whether a character is neither white space nor invisible.
pub fn is_visible(c: Char) -> Bool {
  not (c.is_space() or unicode.is_default_ignorable(c) or unicode.category(c) is :control | :format)
}

// Whether a table may have a sound with these symbols.
pub fn is_sound(symbols: Str) -> Bool {
  chars = symbols.char_list()

  // A lone dash or minus sign was meant for silence, but only the hyphen is that.
  if chars is [c] and c != '-' and is_dash(c) { return false }
  chars.all(is_visible)
}

fn is_dash(c: Char) -> Bool { c == '\u{2212}' or unicode.category(c) is :dash_punctuation }

pub fn is_tag(tag: Str) -> Bool {
  not tag.is_blank() and not tag.char_list().any(c => c.is_space())
}

pub data Rule {
  letters: Text,
  // What has to stand on each side of the letters, such as "^ [aeiou]". Empty means anything.
  before: Text = "",
  after: Text = "",
  // The likeliest comes first.
  sounds: List<Sound>,
}

pub type Problem =
  | bad_columns
  | bad_letters
  | bad_before
  | bad_after
  | no_sounds
  | bad_sound
  | bad_language
  | never_used

Problem is Shown {
  fn text(self) -> Text {
    match self {
      :bad_columns => "there have to be four columns: letters | before | after | sounds"
      :bad_letters => "the letter group has to be letters, with no spaces or punctuation"
      :bad_before => "the context before has to be patterns such as ^mc or [aeiou], with no letter like ß in brackets"
      :bad_after => "the context after has to be patterns such as s$ or [aeiou], with no letter like ß in brackets"
      :no_sounds => "there has to be at least one sound, even if it's silence"
      :bad_sound => "the sounds have to be written like this: K, SH (french german), -"
      :bad_language => "each language tag has to be one word, with no white space"
      :never_used => "an earlier rule for the same letters fits wherever this one does"
    }
  }
}
