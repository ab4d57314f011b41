// The clock's own stencil alphabet, as the lines that a pen follows. A letter is centered on x = 0,
// and runs from y = 0 down to y = 100. No stroke touches another or closes on itself, so when the
// letters are cut out, the middles of A, B and O stay attached.
import ./drawing { Step }

pub type Stroke = List<Step>

// Both of these are empty for a character that they don't have.
pub table letter(character: Char) -> List<Stroke> {
  'A'  => [[:to(-43, 100), :to(0, 0), :to(43, 100)], [:to(-9, 74), :to(9, 74)]]
  'B'  => [[:to(-31, 100), :to(-31, 0), :arc(4, 21, 24, 21, -90, 30)], [:to(-10, 50), :arc(7, 75, 26, 25, -90, 90), :to(-10, 100)]]
  'C'  => [[:arc(5, 50, 46, 51, 312, 48)]]
  'D'  => [[:to(-35, 100), :to(-35, 0), :arc(-6, 50, 45, 50, -90, 90), :to(-14, 100)]]
  'E'  => [[:to(30, 0), :to(-28, 0), :to(-28, 100), :to(30, 100)], [:to(-7, 49), :to(23, 49)]]
  'F'  => [[:to(30, 0), :to(-26, 0), :to(-26, 100)], [:to(-5, 50), :to(23, 50)]]
  'G'  => [[:arc(2, 50, 45, 51, 312, 90), :arc(2, 62, 39, 39, 90, 0), :to(41, 53), :to(8, 53)]]
  'H'  => [[:to(-35, 0), :to(-35, 100)], [:to(35, 0), :to(35, 100)], [:to(-14, 49), :to(14, 49)]]
  'I'  => [[:to(0, 0), :to(0, 100)]]
  'J'  => [[:to(24, 0), :arc(-3, 73, 27, 28, 0, 165)]]
  'K'  => [[:to(-30, 0), :to(-30, 100)], [:to(32, 0), :to(-9, 48), :to(35, 100)]]
  'L'  => [[:to(-25, 0), :to(-25, 100), :to(30, 100)]]
  'M'  => [[:to(-45, 100), :to(-45, 0), :to(0, 72), :to(45, 0), :to(45, 100)]]
  'N'  => [[:to(-35, 100), :to(-35, 0), :to(35, 100), :to(35, 0)]]
  'O'  => [[:arc(0, 50, 45, 52, 256, 104)], [:arc(0, 50, 45, 52, -76, 76)]]
  'P'  => [[:to(-29, 100), :to(-29, 0), :arc(4, 29, 29, 29, -90, 90), :to(-8, 58)]]
  'Q'  => [[:arc(0, 50, 45, 52, 256, 76)], [:arc(0, 50, 45, 52, -76, 19)], [:to(12, 66), :to(46, 104)]]
  'R'  => [[:to(-30, 100), :to(-30, 0), :arc(4, 27, 28, 27, -90, 90), :to(-9, 54)], [:to(16, 74), :to(33, 100)]]
  'S'  => [[:arc(0, 24, 29, 25, 325, 180), :curve(-29, 57, 31, 41, 31, 75), :arc(0, 75, 31, 26, 0, 155)]]
  'T'  => [[:to(-37, 0), :to(37, 0)], [:to(0, 21), :to(0, 100)]]
  'U'  => [[:to(-35, 0), :arc(0, 65, 35, 36, 180, 0), :to(35, 0)]]
  'V'  => [[:to(-40, 0), :to(0, 100), :to(40, 0)]]
  'W'  => [[:to(-56, 0), :to(-30, 100), :to(0, 14), :to(30, 100), :to(56, 0)]]
  'X'  => [[:to(-36, 0), :to(36, 100)], [:to(36, 0), :to(13, 32)], [:to(-13, 68), :to(-36, 100)]]
  'Y'  => [[:to(-37, 0), :to(0, 48), :to(37, 0)], [:to(0, 69), :to(0, 100)]]
  'Z'  => [[:to(-31, 0), :to(32, 0), :to(-33, 100), :to(33, 100)]]
  '0'  => [[:arc(0, 50, 32, 53, 251, 109)], [:arc(0, 50, 32, 53, -71, 71)]]
  '1'  => [[:to(-20, 20), :to(8, 0), :to(8, 100)]]
  '2'  => [[:arc(0, 27, 28, 28, 195, 405), :to(-29, 100), :to(30, 100)]]
  '3'  => [[:to(-26, 0), :to(26, 0), :to(9, 20)], [:arc(-1, 70, 31, 31, -105, 155)]]
  '4'  => [[:to(2, 0), :to(-36, 72), :to(3, 72)], [:to(24, 36), :to(24, 100)]]
  '5'  => [[:to(26, 0), :to(-21, 0), :to(-25, 40), :arc(-1, 70, 31, 30, -90, 150)]]
  '6'  => [[:to(12, 0), :arc(0, 70, 31, 31, 215, -72)]]
  '7'  => [[:to(-30, 0), :to(31, 0), :to(-11, 100)]]
  '8'  => [[:arc(0, 22, 26, 23, 154, 386)], [:arc(0, 75, 32, 26, 110, 430)]]
  '9'  => [[:to(-12, 100), :arc(0, 30, 31, 31, 35, -252)]]
  '&'  => [[:arc(-6, 20, 20, 20, 375, 140), :to(40, 100)], [:arc(-12, 76, 26, 25, 228, 60)], [:to(32, 62), :to(39, 48)]]
  else => []
}

// The accents, by their combining characters.
pub table mark(character: Char) -> List<Stroke> {
  '\u{300}' => [[:to(-11, -36), :to(6, -23)]]
  '\u{301}' => [[:to(11, -36), :to(-6, -23)]]
  '\u{302}' => [[:to(-17, -23), :to(0, -37), :to(17, -23)]]
  '\u{303}' => [[:to(-24, -24), :curve(-8, -47, 8, -13, 24, -36)]]
  '\u{304}' => [[:to(-20, -24), :to(20, -24)]]
  '\u{307}' => [[:to(0, -28), :to(0, -24)]]
  '\u{308}' => [[:to(-16, -28), :to(-16, -24)], [:to(16, -28), :to(16, -24)]]
  '\u{30a}' => [[:arc(0, -30, 13, 13, 142, 398)]]
  '\u{30c}' => [[:to(-17, -37), :to(0, -23), :to(17, -37)]]
  '\u{327}' => [[:to(5, 122), :to(-4, 136)]]
  else      => []
}
