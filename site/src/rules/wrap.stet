import ./targets { Line }

pub type Columns = Int where it >= 1

pub spec fn joined(lines: [Line]) -> [Char] { lines.flat_map(line => line) }

// Breaks a text after a space where it can, and inside a word only if that fills a line. The space
// stays on its line, so nothing is lost at a turn.
pub fn wrap(text: [Char], columns: Columns) -> List<Line> {
  claim joined(result) == text
  claim every line in result { 1 <= line.size <= columns }
  claim terminates

  // Nobody is timed on a blank line. The last can be one only if the text ends in a space.
  claim columns == 1 or every i in 0..result.size - 1 { result[i] != [' '] }

  var lines = List<Line>(), start = 0
  while start < text.size {
    invariant columns == 1 or every i, line in lines {
      line != [' '] or (i == lines.size - 1 and start == text.size)
    }

    end = start + first_line_size(text[start..], columns)
    lines.push(text[start..end].list())
    start = end
  }

  lines
}

fn first_line_size(text: [Char], columns: Columns) -> Int {
  if text.size <= columns { return text.size }
  space = text[..columns].find_last(' ') else return columns

  // A line starts with a space if the word before it filled a line.
  if space == 0 { columns } else { space + 1 }
}
