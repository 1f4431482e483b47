import random
import ./accept { to_text }

fn found_in(text: Str, cuts: Cuts = Cuts {}) -> List<Text> {
  whole_words(text.char_list(), cuts).map(word => to_text(word))
}

expect found_in(`"PLOW," (SAID THE KING)... OXEN`) == ["PLOW", "SAID", "KING", "OXEN"]
expect found_in("QUEEN'S WELL-KNOWN FIGS/JARS 4EVER ROOM101 WAIT...WHAT").is_empty()
expect found_in("SHARE AND PLOW", Cuts { at_start: true }) == ["PLOW"]
expect found_in("SHARE AND PLOW-", Cuts { at_end: true }) == ["SHARE"]
expect found_in(" SHARE AND PLOW ", Cuts { at_start: true, at_end: true }) == ["SHARE", "PLOW"]

// The forward words and the return words of some lines, which are parted by bars.
fn askable_in(text: Str) -> List<Text> {
  lines = text.split('|').list().map(line => line.char_list())
  Side.all.map(side => askable(lines, Cuts {}, side).map(word => to_text(word)).join(" "))
}

expect askable_in(
  "THE LAZY QUEEN BURIED |SIX JARS OF FIGS. THE |PROUD JUDGE SEIZED A |BRONZE PLOW."
) == ["LAZY QUEEN BURIED PROUD JUDGE SEIZED", "JARS FIGS BRONZE PLOW"]

expect askable_in("PLOW, |PLOWS") == ["", "PLOWS"]
expect askable_in("FIGS FIGS |JARS |FIGS PLOW |PLOW") == ["FIGS", "JARS"]
expect askable_in("BOUSTROP|HEDON |MASONS") == ["MASONS", ""]
expect askable_in("GAZELLES|, JARS |(((((((((|PLOW)") == ["GAZELLES", "JARS PLOW"]

// This goes by the ticket's words. Of the lines, the first and the last belong to other tablets.
fn askable_slowly(lines: [Text], side: Side) -> List<Text> {
  (text, ours) = (lines.join(""), lines[1..lines.size - 1])
  var words = List<Text>(), at = 0
  for between in text.split(' ') {
    word = between.trim_chars(ascii_set(","))
    start = at + between.size - between.trim_start_chars(ascii_set(",")).size
    at += between.size + 1
    if word.size < 4 or word.has(',') or word.has('1') { continue }
    var is_whole = false, is_elsewhere = false, line_start = lines[0].size
    for number, line in ours {
      if (number % 2 == 0) != (side == :forward) {
        if line.contains(word) { is_elsewhere = true }
      } else if line_start <= start and start + word.size <= line_start + line.size {
        is_whole = true
      }

      line_start += line.size
    }

    if is_whole and not is_elsewhere { words.push_unique("{word}") }
  }

  words
}

const pieces: List<Text> = ["AB", "BA", "ABBA", "BAAB", "ABBAB", " ", " ", " ", ",", "1"]

test "the words that can be asked are those of a slow reading, wherever the lines break" {
  var rng = random.new(each(0..10)), asked = 0
  for _ in 0..300 {
    texts = List.filled_by(3 + rng.below(5), _ => rng.sample(pieces, Size(rng.below(6))).join(""))
    lines = texts.map(text => text.char_list())
    cuts = Cuts {
      at_start: ends_mid_word(lines[0]),
      at_end: carries_on_word(lines[lines.size - 1]),
    }

    for side in Side.all {
      words = askable(lines[1..lines.size - 1], cuts, side).map(word => to_text(word))
      expect words == askable_slowly(texts, side)
      asked += words.size
    }
  }

  expect asked > 50
}
