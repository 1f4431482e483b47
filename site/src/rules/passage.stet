// A place in the player's own text, kept as all of the text from there on.
import ./targets { Line }
import ./words { Cuts, ends_mid_word }
import ./wrap { joined }

pub data Passage {
  signs: List<Char> = [],
  // A word that's longer than a line may be broken across tablets, and its end mustn't be asked
  // about.
  starts_mid_word: Bool = false,
}

// It runs to the end of the text, so only its start can be cut.
pub fn Passage.cuts(self) -> Cuts { Cuts { at_start: @starts_mid_word } }

// What's left for later tablets, once these lines have been carved from its start.
pub fn Passage.after(self, lines: [Line]) -> Passage {
  require @signs.starts_with(lines.flatten())
  claim joined(lines) + result.signs == @signs

  carved = lines.flatten()
  if carved.size == @signs.size { return Passage {} }
  Passage { signs: @signs[carved.size..].list(), starts_mid_word: ends_mid_word(carved, @cuts()) }
}
