// Capitals and figures in cross stitch.
import ./floss { Floss }
import ./needle { Pen }
import ./point { Point }

const letter_pitch = 6
const middle_row = 3

// Sews a line of text, centred on a point. Each cross is `size` wide.
pub fn write(pen: Pen, text: Str, centre: Point, colour: Floss, size: F64) {
  spots = crosses(text).map(cross => centre.moved(cross.x * size, cross.y * size))
  arm = size * 0.33
  for lean in [arm, -arm] {
    strands = spots.map(spot => (spot.moved(-arm, lean), spot.moved(arm, -lean)))
    needle.sew(pen, strands, colour, size * 0.25 + 1.3)
  }
}

// Where the crosses go, counted in crosses from the middle of the line.
fn crosses(text: Str) -> List<Point> {
  left = -F64(text.size * letter_pitch - 2) / 2.0
  var found = List<Point>()
  for index, letter in text.upper_ascii().bytes {
    for row, marks in chart(letter).split(' ').list() {
      for column, mark in marks.bytes {
        if mark != '#' { continue }
        found.push(Point(left + F64(index * letter_pitch + column), F64(row - middle_row)))
      }
    }
  }

  found
}

// A letter's seven rows, from the top. An asterisk stands for a heart.
table chart(letter: u8) -> Str {
  'A'  => ".###. #...# #...# ##### #...# #...# #...#"
  'B'  => "####. #...# #...# ####. #...# #...# ####."
  'C'  => ".###. #...# #.... #.... #.... #...# .###."
  'D'  => "####. #...# #...# #...# #...# #...# ####."
  'E'  => "##### #.... #.... ####. #.... #.... #####"
  'F'  => "##### #.... #.... ####. #.... #.... #...."
  'G'  => ".###. #...# #.... #.### #...# #...# .###."
  'H'  => "#...# #...# #...# ##### #...# #...# #...#"
  'I'  => ".###. ..#.. ..#.. ..#.. ..#.. ..#.. .###."
  'J'  => "..### ...#. ...#. ...#. ...#. #..#. .##.."
  'K'  => "#...# #..#. #.#.. ##... #.#.. #..#. #...#"
  'L'  => "#.... #.... #.... #.... #.... #.... #####"
  'M'  => "#...# ##.## #.#.# #.#.# #...# #...# #...#"
  'N'  => "#...# ##..# ##..# #.#.# #..## #..## #...#"
  'O'  => ".###. #...# #...# #...# #...# #...# .###."
  'P'  => "####. #...# #...# ####. #.... #.... #...."
  'Q'  => ".###. #...# #...# #...# #.#.# #..#. .##.#"
  'R'  => "####. #...# #...# ####. #.#.. #..#. #...#"
  'S'  => ".#### #.... #.... .###. ....# ....# ####."
  'T'  => "##### ..#.. ..#.. ..#.. ..#.. ..#.. ..#.."
  'U'  => "#...# #...# #...# #...# #...# #...# .###."
  'V'  => "#...# #...# #...# #...# .#.#. .#.#. ..#.."
  'W'  => "#...# #...# #...# #.#.# #.#.# ##.## #...#"
  'X'  => "#...# #...# .#.#. ..#.. .#.#. #...# #...#"
  'Y'  => "#...# #...# .#.#. ..#.. ..#.. ..#.. ..#.."
  'Z'  => "##### ....# ...#. ..#.. .#... #.... #####"
  '0'  => ".###. #...# #...# #...# #...# #...# .###."
  '1'  => "..#.. .##.. ..#.. ..#.. ..#.. ..#.. .###."
  '2'  => ".###. #...# ....# ...#. ..#.. .#... #####"
  '3'  => ".###. #...# ....# ..##. ....# #...# .###."
  '4'  => "...#. ..##. .#.#. #..#. ##### ...#. ...#."
  '5'  => "##### #.... ####. ....# ....# #...# .###."
  '6'  => ".###. #.... #.... ####. #...# #...# .###."
  '7'  => "##### ....# ...#. ..#.. .#... .#... .#..."
  '8'  => ".###. #...# #...# .###. #...# #...# .###."
  '9'  => ".###. #...# #...# .#### ....# ....# .###."
  '+'  => "..... ..#.. ..#.. ##### ..#.. ..#.. ....."
  '-'  => "..... ..... ..... ##### ..... ..... ....."
  '!'  => "..#.. ..#.. ..#.. ..#.. ..#.. ..... ..#.."
  '*'  => "..... ##.## ##### ##### .###. ..#.. ....."
  else => ""
}

expect crosses("-") == point.shape([(-2, 0), (-1, 0), (0, 0), (1, 0), (2, 0)])
expect crosses(" -").first() == Point(1.0, 0.0)
