// The stroke alphabet. Each sign is a few straight chisel cuts on a grid whose origin is the sign's
// center, with x from -4 to 4 and y from -6 at the top to 6 on the baseline.

pub type Point = (Int, Int)

// The points that the chisel passes through without being lifted.
pub type Stroke = List<Point>

pub fn is_letter(sign: Char) -> Bool { sign is 'A'..='Z' }

// Whether the alphabet has this sign. A space is one too, and is carved as a dot between words.
pub fn is_sign(sign: Char) -> Bool { not strokes(sign).is_empty() }

// Whether this is a letter that faces one way. shapes.stet holds this list to the strokes below.
pub fn is_flippable(sign: Char) -> Bool { sign is 'B'..='G' | 'J'..='L' | 'N' | 'P'..='S' | 'Z' }

pub table strokes(sign: Char) -> List<Stroke> {
  'A'  => [[(-4, 6), (0, -6), (4, 6)], [(-3, 3), (3, 3)]]
  'B'  => [[(-3, 0), (0, 0), (3, -3), (0, -6), (-3, -6), (-3, 6), (1, 6), (4, 3), (0, 0)]]
  'C'  => [[(3, -5), (0, -6), (-4, -2), (-4, 2), (0, 6), (3, 5)]]
  'D'  => [[(-3, -6), (0, -6), (4, -2), (4, 2), (0, 6), (-3, 6), (-3, -6)]]
  'E'  => [[(3, -6), (-3, -6), (-3, 6), (3, 6)], [(-3, 0), (2, 0)]]
  'F'  => [[(3, -6), (-3, -6), (-3, 6)], [(-3, 0), (2, 0)]]
  'G'  => [[(3, -5), (0, -6), (-4, -2), (-4, 2), (0, 6), (4, 4), (4, 1), (1, 1)]]
  'H'  => [[(-3, -6), (-3, 6)], [(3, -6), (3, 6)], [(-3, 0), (3, 0)]]
  'I'  => [[(0, -6), (0, 6)], [(-2, -6), (2, -6)], [(-2, 6), (2, 6)]]
  'J'  => [[(3, -6), (3, 3), (0, 6), (-3, 3), (-3, 1)]]
  'K'  => [[(-3, -6), (-3, 6)], [(3, -6), (-3, 0), (3, 6)]]
  'L'  => [[(-3, -6), (-3, 6), (3, 6)]]
  'M'  => [[(-4, 6), (-4, -6), (0, 2), (4, -6), (4, 6)]]
  'N'  => [[(-3, 6), (-3, -6), (3, 6), (3, -6)]]
  'O'  => [[(0, -6), (4, -2), (4, 2), (0, 6), (-4, 2), (-4, -2), (0, -6)]]
  'P'  => [[(-3, 6), (-3, -6), (1, -6), (4, -3), (0, 1), (-3, 1)]]
  'Q'  => [[(0, -6), (4, -2), (4, 2), (0, 6), (-4, 2), (-4, -2), (0, -6)], [(0, 1), (4, 7)]]
  'R'  => [[(-3, 6), (-3, -6), (0, -6), (3, -3), (0, 0), (-3, 0)], [(0, 0), (3, 6)]]
  'S'  => [[(3, -4), (0, -6), (-3, -4), (-3, -2), (3, 2), (3, 4), (0, 6), (-3, 4)]]
  'T'  => [[(-4, -6), (4, -6)], [(0, -6), (0, 6)]]
  'U'  => [[(-3, -6), (-3, 4), (-1, 6), (1, 6), (3, 4), (3, -6)]]
  'V'  => [[(-4, -6), (0, 6), (4, -6)]]
  'W'  => [[(-4, -6), (-3, 6), (0, -1), (3, 6), (4, -6)]]
  'X'  => [[(-4, -6), (4, 6)], [(4, -6), (-4, 6)]]
  'Y'  => [[(-4, -6), (0, 0), (4, -6)], [(0, 0), (0, 6)]]
  'Z'  => [[(-4, -6), (4, -6), (-4, 6), (4, 6)]]
  '0'  => [[(0, -6), (2, -4), (2, 4), (0, 6), (-2, 4), (-2, -4), (0, -6)]]
  '1'  => [[(-2, -3), (1, -6), (1, 6)]]
  '2'  => [[(-3, -3), (0, -6), (3, -3), (-3, 6), (3, 6)]]
  '3'  => [[(-3, -6), (3, -6), (-1, -1), (3, 2), (0, 6), (-3, 5)]]
  '4'  => [[(2, 6), (2, -6), (-4, 3), (4, 3)]]
  '5'  => [[(3, -6), (-2, -6), (-3, -1), (1, -1), (3, 2), (0, 6), (-3, 5)]]
  '6'  => [[(1, -6), (-3, 2), (0, 6), (3, 2), (0, -1), (-3, 2)]]
  '7'  => [[(-3, -6), (3, -6), (-1, 6)]]
  '8'  => [[(0, -6), (3, -3), (-3, 3), (0, 6), (3, 3), (-3, -3), (0, -6)]]
  '9'  => [[(-1, 6), (3, -2), (0, -6), (-3, -2), (0, 1), (3, -2)]]
  ' '  => [[(0, 0), (0, 0)]]
  '.'  => [[(0, 5), (0, 6)]]
  ','  => [[(0, 5), (-1, 7)]]
  ':'  => [[(0, -2), (0, -1)], [(0, 5), (0, 6)]]
  ';'  => [[(0, -2), (0, -1)], [(0, 5), (-1, 7)]]
  '!'  => [[(0, -6), (0, 2)], [(0, 5), (0, 6)]]
  '?'  => [[(-3, -4), (0, -6), (3, -3), (0, 0), (0, 2)], [(0, 5), (0, 6)]]
  '\'' => [[(0, -6), (0, -3)]]
  '"'  => [[(-1, -6), (-1, -3)], [(1, -6), (1, -3)]]
  '-'  => [[(-2, 0), (2, 0)]]
  '/'  => [[(2, -6), (-2, 6)]]
  '('  => [[(1, -6), (-1, -2), (-1, 2), (1, 6)]]
  ')'  => [[(-1, -6), (1, -2), (1, 2), (-1, 6)]]
  else => []
}
