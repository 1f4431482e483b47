part of tablet

proof fn signs_are_listed_once(tablet: Tablet, end: Int, side: Side) {
  require 0 <= end <= tablet.lines.size

  spec signs = tablet.signs_above(end, side)
  claim every spot: Spot {
    signs.has(spot) == (spot.is_on(tablet.lines) and spot.line < end and side.has_line(spot.line))
  }

  claim signs.all_distinct(spot => spot)

  if end > 0 { signs_are_listed_once(tablet, end - 1, side) }
}

proof fn same_spots(a: [Spot], b: [Spot]) {
  require a.all_distinct(spot => spot), b.all_distinct(spot => spot)
  require every spot: Spot { a.has(spot) == b.has(spot) }
  claim is_permutation(a, b)
}

proof fn targets_are_the_pairs(tablet: Tablet) {
  claim is_permutation(tablet.targets(:forward), tablet.pairs.map(pair => pair.forward))
  claim is_permutation(tablet.targets(:back), tablet.pairs.map(pair => pair.back))

  signs_are_listed_once(tablet, tablet.lines.size, :forward)
  signs_are_listed_once(tablet, tablet.lines.size, :back)
  same_spots(tablet.targets(:forward), tablet.pairs.map(pair => pair.forward))
  same_spots(tablet.targets(:back), tablet.pairs.map(pair => pair.back))
}

proof fn uses_in_pairs(tablet: Tablet, letter: Char) {
  claim uses(tablet.targets(:forward), letter)
    == tablet.pairs.count(pair => pair.forward.sign == letter)
  claim uses(tablet.targets(:back), letter) == tablet.pairs.count(pair => pair.back.sign == letter)

  targets_are_the_pairs(tablet)
}

proof fn letter_is_even(tablet: Tablet, letter: Char) {
  require every pair in tablet.pairs { pair.is_matched() }
  claim uses(tablet.targets(:forward), letter) == uses(tablet.targets(:back), letter)

  uses_in_pairs(tablet, letter)
}

spec fn matched_pairs(tablet: Tablet, letter: Char) -> [Pair] {
  tablet.pairs.filter(pair => pair.forward.sign == letter and pair.back.sign == letter)
}

proof fn match_is_taken(tablet: Tablet, other: Pair) {
  require other.fits(tablet.lines), other.is_matched()
  require any pair in tablet.pairs { not pair.is_matched() }

  spec matched = matched_pairs(tablet, other.forward.sign)
  claim matched.map(pair => pair.forward).has(other.forward)
    or matched.map(pair => pair.back).has(other.back)
}

// On one side or the other, every copy of the letter is in a matched pair.
proof fn one_side_is_all_matched(tablet: Tablet, letter: Char) {
  require lopsided_letters.has(letter), any pair in tablet.pairs { not pair.is_matched() }

  spec matched = matched_pairs(tablet, letter)
  claim min(uses(tablet.signs(:forward), letter), uses(tablet.signs(:back), letter)) <= matched.size

  signs_are_listed_once(tablet, tablet.lines.size, :forward)
  signs_are_listed_once(tablet, tablet.lines.size, :back)
  spec forward = tablet.signs(:forward).filter(spot => spot.sign == letter)
  spec back = tablet.signs(:back).filter(spot => spot.sign == letter)
  spec (firsts, seconds) = (matched.map(pair => pair.forward), matched.map(pair => pair.back))
  if forward.first_where(spot => not firsts.has(spot)) is some(spare) {
    prove every spot in back { seconds.has(spot) } by {
      match_is_taken(tablet, Pair { forward: spare, back: spot })
    }

    pigeonhole(back, spot => spot, seconds)
  } else {
    pigeonhole(forward, spot => spot, firsts)
  }
}

proof fn letter_is_used_up(tablet: Tablet, letter: Char) {
  require lopsided_letters.has(letter), any pair in tablet.pairs { not pair.is_matched() }
  claim min(uses(tablet.targets(:forward), letter), uses(tablet.targets(:back), letter))
    == min(uses(tablet.signs(:forward), letter), uses(tablet.signs(:back), letter))

  uses_in_pairs(tablet, letter)
  one_side_is_all_matched(tablet, letter)
  spec matches = matched_pairs(tablet, letter).size
  prove matches <= uses(tablet.targets(:forward), letter) <= uses(tablet.signs(:forward), letter)
  prove matches <= uses(tablet.targets(:back), letter) <= uses(tablet.signs(:back), letter)
}

proof fn flippable_letters_make_room(tablet: Tablet) {
  claim if tablet.can_flip_a_letter(:forward) and tablet.can_flip_a_letter(:back) {
    not leave_no_room([], tablet.lines)
  }

  signs_are_listed_once(tablet, tablet.lines.size, :forward)
  signs_are_listed_once(tablet, tablet.lines.size, :back)
  if tablet.signs(:forward).first_where(spot => lopsided_letters.has(spot.sign)) is some(forward) {
    if tablet.signs(:back).first_where(spot => lopsided_letters.has(spot.sign)) is some(back) {
      pair_is_room(Pair { forward, back }, tablet.lines)
    }
  }
}

proof fn pair_is_room(pair: Pair, lines: [Line]) {
  require pair.fits(lines)
  claim not leave_no_room([], lines)
}
