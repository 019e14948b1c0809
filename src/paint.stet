// ZBrush saves a sculpt's paint in `#MRGB` comments, as eight hexadecimal digits for each position
// in turn. Left where they were, the colors would land on the wrong vertices.

pub const color_size = 8
pub const line_size = 64 * color_size
const prefix = "#MRGB "

pub fn is_paint(comment: [u8]) -> Bool {
  comment.starts_with(prefix) or comment.starts_with("#MRGB\t")
}

// Returns false if the line isn't all whole colors.
pub fn read_line(comment: [u8], edit colors: List<u8>) -> Bool {
  require is_paint(comment)

  digits = comment[prefix.size..].trim_start()
  if digits.size % color_size != 0 or digits.skip(0, hex_digits) < digits.size { return false }
  colors.extend(digits)
  true
}

const hex_digits = ascii_set("0123456789abcdefABCDEF")

pub fn write(colors: [u8], edit out: List<u8>) {
  for line in colors.chunks(line_size) {
    out.extend(prefix)
    out.extend(line)
    out.push('\n')
  }
}
