import ../rules/shapes { Direction, outline, shape }

pub view Glyph(sign: Char, direction: Direction = :forward, is_flipped: Bool = false) {
  <svg class="glyph" class.divider={sign == ' '} viewBox="-6 -9 12 18" aria-hidden="true">
    <path d={outline(shape(sign, direction, is_flipped))}/>
  </svg>
}

// A line that's only for show. The sign at `odd_one` is flipped, and ringed.
pub view Inscription(text: Str, direction: Direction = :forward, odd_one: Int? = none) {
  <span class="inscription" class.returning={direction != :forward} aria-hidden="true">
    for index, sign in text.char_list() key index {
      <span class.missed={odd_one == index}>
        <Glyph sign={sign} direction={direction} is_flipped={odd_one == index}/>
      </span>
    }
  </span>
}
