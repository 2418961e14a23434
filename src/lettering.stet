// The capitals, digits and signs that a film's label is written in. The proof image has room
// only for a smaller font, which is in sheet.stet.

pub const height = 7

// Whether each pixel is black, from the top.
pub type Column = [Bool; height]

// There's a blank column between letters.
pub fn columns_of(text: Str) -> List<Column> {
  var columns = List<Column>()
  for letter in text.chars {
    if not columns.is_empty() { columns.push([false; height]) }

    for x in 0..advance_of(letter) - 1 {
      var column = [false; height]
      for y, row in glyph(letter).split(' ').list() { column[y] = row[x] == '#' }
      columns.push(column)
    }
  }

  columns
}

pub fn width_of(text: Str) -> Int { columns_of(text).size }

// Returns how many columns one more letter adds to a text.
pub fn advance_of(letter: Char) -> Int { glyph(letter).find_or_end(' ') + 1 }

fn glyph(letter: Char) -> Str { rows_of(letter.lower_ascii()) }

table rows_of(letter: Char) -> Str {
  '0'  => ".###. #...# #..## #.#.# ##..# #...# .###."
  '1'  => ".#. ##. .#. .#. .#. .#. ###"
  '2'  => ".###. #...# ....# ...#. ..#.. .#... #####"
  '3'  => ".###. #...# ....# ..##. ....# #...# .###."
  '4'  => "...#. ..##. .#.#. #..#. ##### ...#. ...#."
  '5'  => "##### #.... ####. ....# ....# #...# .###."
  '6'  => "..##. .#... #.... ####. #...# #...# .###."
  '7'  => "##### ....# ...#. ..#.. .#... .#... .#..."
  '8'  => ".###. #...# #...# .###. #...# #...# .###."
  '9'  => ".###. #...# #...# .#### ....# ...#. .##.."
  'a'  => ".###. #...# #...# ##### #...# #...# #...#"
  'b'  => "####. #...# #...# ####. #...# #...# ####."
  'c'  => ".###. #...# #.... #.... #.... #...# .###."
  'd'  => "####. #...# #...# #...# #...# #...# ####."
  'e'  => "##### #.... #.... ####. #.... #.... #####"
  'f'  => "##### #.... #.... ####. #.... #.... #...."
  'g'  => ".###. #...# #.... #.### #...# #...# .####"
  'h'  => "#...# #...# #...# ##### #...# #...# #...#"
  'i'  => "### .#. .#. .#. .#. .#. ###"
  'j'  => "..### ...#. ...#. ...#. ...#. #..#. .##.."
  'k'  => "#...# #..#. #.#.. ##... #.#.. #..#. #...#"
  'l'  => "#.... #.... #.... #.... #.... #.... #####"
  'm'  => "#...# ##.## #.#.# #.#.# #...# #...# #...#"
  'n'  => "#...# #...# ##..# #.#.# #..## #...# #...#"
  'o'  => ".###. #...# #...# #...# #...# #...# .###."
  'p'  => "####. #...# #...# ####. #.... #.... #...."
  'q'  => ".###. #...# #...# #...# #.#.# #..#. .##.#"
  'r'  => "####. #...# #...# ####. #.#.. #..#. #...#"
  's'  => ".#### #.... #.... .###. ....# ....# ####."
  't'  => "##### ..#.. ..#.. ..#.. ..#.. ..#.. ..#.."
  'u'  => "#...# #...# #...# #...# #...# #...# .###."
  'v'  => "#...# #...# #...# #...# #...# .#.#. ..#.."
  'w'  => "#...# #...# #...# #.#.# #.#.# ##.## #...#"
  'x'  => "#...# #...# .#.#. ..#.. .#.#. #...# #...#"
  'y'  => "#...# #...# .#.#. ..#.. ..#.. ..#.. ..#.."
  'z'  => "##### ....# ...#. ..#.. .#... #.... #####"
  ' '  => ".. .. .. .. .. .. .."
  '('  => "..# .#. #.. #.. #.. .#. ..#"
  ')'  => "#.. .#. ..# ..# ..# .#. #.."
  ','  => ".. .. .. .. ## .# #."
  '.'  => ".. .. .. .. .. ## ##"
  '\'' => "# # . . . . ."
  '-'  => ".... .... .... #### .... .... ...."
  '+'  => "..... ..#.. ..#.. ##### ..#.. ..#.. ....."
  '_'  => "..... ..... ..... ..... ..... ..... #####"
  '/'  => "....# ....# ...#. ..#.. .#... #.... #...."
  '#'  => ".#.#. .#.#. ##### .#.#. ##### .#.#. .#.#."
  '%'  => "##..# ##..# ...#. ..#.. .#... #..## #..##"
  '&'  => ".##.. #..#. #.#.. .#... #.#.# #..#. .##.#"
  else => ".###. #...# ....# ...#. ..#.. ..... ..#.."
}
