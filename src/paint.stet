// ZBrush saves a sculpt's paint in `#MRGB` comments, as eight hexadecimal digits for each position
// in turn. Left where they were, the colors would land on the wrong vertices.

pub type Color = [u8; color_size]

const color_size = 8
const colors_per_line = 64
const prefix = "#MRGB "

pub fn is_paint(comment: [u8]) -> Bool { comment.starts_with(prefix) }

// Returns false if the line isn't all whole colors.
pub fn read_line(comment: [u8], edit colors: List<Color>) -> Bool {
  require is_paint(comment)

  digits = comment[prefix.size..].trim_start()
  if digits.size % color_size != 0 or digits.any(digit => digit.to_digit(16) is none) {
    return false
  }

  for at in 0..digits.size by color_size {
    var color = [u8(0); color_size]
    color.copy_from(digits[at..at + color_size])
    colors.push(color)
  }

  true
}

pub fn write_lines<E>(colors: [Color], add_line: fn([u8]) fails E) {
  var line = List<u8>()
  for chunk in colors.chunks(colors_per_line) {
    line.clear()
    line.extend(prefix)
    for color in chunk { line.extend(color) }
    add_line(line)
  }
}
