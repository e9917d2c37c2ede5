// A handwriting of single pen strokes, so that an envelope looks the same on every device. The
// baseline is at 0, small letters are 9 high, and capitals are 14.

pub data Glyph { width: F64, path: Str }

fn pen(width: F64, path: Str) -> Glyph? { Glyph { width, path } }

pub table glyph_for(char: Char) -> Glyph? {
  ' '  => pen(6.0, "")
  '.'  => pen(3.5, "M1 -.5l.3 .3")
  ','  => pen(3.5, "M2 -1L.5 2.5")
  '-'  => pen(7.0, "M.5 -5L6 -5.4")
  '\'' => pen(3.0, "M2 -15L1 -11")
  'a'  => pen(9.0, "M7 -8C3 -11 0 -6 .5 -2.5C1 1 5.5 0 7 -8.5Q6 -1 8.5 0")
  'b'  => pen(9.0, "M1.5 -15Q.5 -7 1 0M1 -5C4 -11 8.5 -9 7.5 -4C7 0 3 1 1 -1")
  'c'  => pen(8.0, "M6.5 -8C3 -11 0 -6 .5 -3C1 1 5 .5 7 -1.5")
  'd'  => pen(9.5, "M7 -8C3 -10 0 -6 .5 -2.5C1 1 5.5 0 7 -7M8 -15Q6 -2 8.5 0")
  'e'  => pen(8.0, "M1 -4C5 -4 7.5 -7 5.5 -8.5C3 -10 0 -6 .7 -2.5C1.5 1 5 .5 7.2 -1.5")
  'f'  => pen(6.5, "M7 -14C4 -17 2.5 -13 2.5 -8L2 2M0 -8L6 -8.5")
  'g'  => pen(9.0, "M7 -8C3 -11 0 -6 .5 -3C1 .5 5.5 -1 7 -8.5L6.5 2C6 7 1 7 .5 4")
  'h'  => pen(9.0, "M1.5 -15L1 0M1 -4C3 -10 7 -11 7 -6Q6.5 -1 8 0")
  'i'  => pen(4.2, "M1.5 -8.5Q.5 -1 2.5 0M1.8 -12.5l.3 -.4")
  'j'  => pen(5.0, "M3 -8.5L2.5 2C2 7 -1 6 -1.5 4M3.2 -12.5l.3 -.4")
  'k'  => pen(8.0, "M1.5 -15L1 0M7 -9Q4 -5 1.2 -4Q4 -4 7.5 0")
  'l'  => pen(4.5, "M2 -15Q0 -1 3 0")
  'm'  => pen(13.0, "M1 -9V0M1 -4.5C3 -10 6 -10 6 -6V0M6 -4.5C8 -10 11 -10 11 -6Q10.5 -1 12 0")
  'n'  => pen(9.0, "M1 -9V0M1 -4C3 -10 7 -11 7 -6Q6.5 -1 8 0")
  'o'  => pen(8.5, "M4.5 -9C0 -9 -1 0 3.5 0C8 0 8.5 -9 3.5 -8.7")
  'p'  => pen(9.0, "M1.3 -9L.8 6M1 -5C4 -11 8.5 -9 7.5 -4C7 0 3 1 1 -1")
  'q'  => pen(9.0, "M7 -8C3 -11 0 -6 .5 -3C1 .5 5.5 -1 7 -8.5L6.5 6L9 3.5")
  'r'  => pen(7.0, "M1 -9L1.2 0M1.2 -4.5Q3 -10 6.5 -8.3")
  's'  => pen(7.5, "M6 -8.5C2 -10.5 -1 -6.5 3.2 -4.7C8 -2.5 5 1.5 .5 -.8")
  't'  => pen(7.0, "M2.8 -13C2 -4 1 2 6 -1M0 -8.5L6 -9")
  'u'  => pen(9.0, "M1 -9C-.5 2 5 2 7 -9Q6 -1 8.5 0")
  'v'  => pen(8.0, "M.5 -9Q2 -3 3.5 0Q6 -4 7 -9")
  'w'  => pen(12.0, "M.5 -9Q1 -2 3 0Q5 -3 5.7 -7Q6.5 -2 8.3 0Q11 -4 11 -9")
  'x'  => pen(8.0, "M.5 -9L7 0M7 -9L.5 0")
  'y'  => pen(8.5, "M1 -9C0 1 5 1 7 -9L6.5 2C6 7 1 7 .5 4")
  'z'  => pen(8.0, "M1 -8.5L7 -9L.5 0L7.5 -.3")
  'A'  => pen(12.0, "M0 .5Q3 -7 6 -14.5Q8 -6 10.5 0M1.5 -4.5L10 -5.3")
  'B'  => pen(11.0, "M2 -14L1.5 0M0 -13C9 -17 11 -9 3.5 -7.7C13 -8 11 2 1 -.5")
  'C'  => pen(11.5, "M10 -12.5C6 -17 0 -11 .5 -5C1 1 7 1.5 10.5 -2.5")
  'D'  => pen(12.0, "M2 -14L1.5 0M0 -13.5C14 -16 14 1 .5 0")
  'E'  => pen(10.5, "M9.5 -14.3L2 -13.7L1.2 0L9.5 -.4M1.6 -7L7.5 -7.5")
  'F'  => pen(9.5, "M10 -14.3L2 -13.7L1.3 .5M1.6 -7L7.5 -7.5")
  'G'  => pen(12.5, "M10 -12.5C6 -17 0 -11 .5 -5C1 2 10 1 10.5 -6M6 -6L11.8 -6.3")
  'H'  => pen(12.0, "M1.7 -14L1 .5M10.2 -14.5L9.7 0M0 -6.5L11 -7.5")
  'I'  => pen(7.5, "M3.5 -14L3 0M.5 -13.8L6.5 -14.2M0 0L6 -.3")
  'J'  => pen(9.5, "M7 -14L6.7 -4C6.5 1.5 .5 1.5 .3 -3M3 -13.8L9.5 -14.2")
  'K'  => pen(11.0, "M1.7 -14L1 .5M9.5 -14Q6 -9 1.5 -6.5Q6 -6 10 .3")
  'L'  => pen(10.0, "M2.3 -14.5Q1.8 -6 1 0Q5 -.8 9.3 0")
  'M'  => pen(15.0, "M.5 .5L2.5 -14Q5 -7 7 -3.5Q9.5 -8 12 -14.3Q12 -6 13.3 0")
  'N'  => pen(12.5, "M1 .5L1.8 -14Q6 -5 10 0L10.8 -14.5")
  'O'  => pen(13.0, "M7 -14.3C0 -14 -2 0 5.5 0C13 0 13.5 -14.5 5 -13.7")
  'P'  => pen(10.0, "M2.2 -14L1.5 .5M0 -13C11 -18 13 -6 2 -6")
  'Q'  => pen(13.0, "M7 -14.3C0 -14 -2 0 5.5 0C13 0 13.5 -14.5 5 -13.7M6.5 -4Q9 1 12.5 2")
  'R'  => pen(11.5, "M2.2 -14L1.5 .5M0 -13C11 -18 12 -7 2.5 -6.7Q7 -5 10.3 .3")
  'S'  => pen(10.5, "M9 -13C4 -17 -2.5 -10.5 4.7 -7.3C13 -3.5 7 2.5 .3 -1.5")
  'T'  => pen(10.5, "M5.8 -14L5 .5M0 -13.5L11.5 -14.5")
  'U'  => pen(12.0, "M1.5 -14C-1.5 4.5 11 5 10.3 -14.3")
  'V'  => pen(11.0, "M.3 -14Q3 -5 5 0Q8 -7 10.5 -14.5")
  'W'  => pen(16.0, "M.3 -14Q1.5 -5 3.7 0Q6 -5 7.7 -10.5Q9 -4 11 0Q14 -7 15 -14.5")
  'X'  => pen(11.0, "M1 -14L10 0M10 -14.3L.5 .3")
  'Y'  => pen(10.5, "M.5 -14Q2.5 -9 5 -7M10 -14.3Q6 -8 4 .5")
  'Z'  => pen(11.0, "M1 -13.5L10 -14L.5 0L10.3 -.4")
  '0'  => pen(10.5, "M5.5 -14C0 -14 -1 0 4.5 0C10 0 11 -14 4.5 -13.7")
  '1'  => pen(8.0, "M1 -10.5L5 -14L4.5 .3")
  '2'  => pen(10.5, "M1 -11C3 -16 11 -14.5 7.5 -8Q5 -4 .7 0L9.3 -.4")
  '3'  => pen(10.5, "M1.2 -12.5C7 -17 12 -9.5 4 -7.7C12 -8 9.5 3 .5 -1.3")
  '4'  => pen(11.0, "M4.5 -14Q3 -9 .3 -4.3L10 -4.8M7.5 -10.5L7 .7")
  '5'  => pen(10.5, "M9 -14L2.7 -13.7L1.7 -7.8C11 -11.5 11 3.5 .5 -1")
  '6'  => pen(10.5, "M7.5 -14C1 -12 -1.5 0 4.7 0C10.5 0 10.5 -10.5 1.3 -5.3")
  '7'  => pen(10.0, "M.7 -13.5L9 -14Q5 -7 3.5 .5")
  '8'  => pen(10.5, "M8 -12.5C4 -17 -2 -11 4.7 -7.3C12 -3.5 7 1 3.5 0C-2 -2 2 -6 8.3 -11.5")
  '9'  => pen(10.5, "M8.3 -12.5C3 -17 -2.5 -7.5 3.3 -6.5Q7 -6.5 8.5 -13Q8 -5 6.5 .5")
  else => none
}
