// Case numbers in the national form, NNNNNNN-DD.AAAA.J.TR.OOOO (CNJ Resolution 65 of 2008).
import ./cursor { Cursor }

type Digit = u8 where '0' <= it <= '9'

// Only digits are kept, so a case number is always safe to print.
pub type CaseNumber { digits: [Digit; 20] }

// Each group's size, and the mark that's printed before it.
const groups: [(Str, Size)] = [("", 7), ("-", 2), (".", 4), (".", 1), (".", 2), (".", 4)]

const marks = ascii_set("-.")

// Reads a number with or without its marks. A line may break beside any mark.
pub fn read_at(edit cursor: Cursor) -> CaseNumber? {
  var ahead = cursor, digits: [Digit; 20] = ['0'; 20], count = 0
  for (mark, size) in groups {
    if count > 0 and not ahead.is_in_word() {
      ahead.skip_spaces()
      if not ahead.eat(mark) { return none }
      ahead.skip_spaces()
    }

    for _ in 0..size {
      digits[count] = try Digit.of(try ahead.peek())
      ahead.advance()
      count += 1
    }
  }

  if ahead.peek() is some('0'..='9') { return none }
  cursor = ahead
  CaseNumber { digits }
}

pub fn parse(text: Str) -> CaseNumber? {
  var cursor = Cursor(text)
  number = try read_at(edit cursor)
  if cursor.peek() is none { number } else { none }
}

// The check digits (DD) are right if the number, with them moved to its end, leaves 1 modulo 97.
pub fn CaseNumber.has_valid_check_digits(self) -> Bool {
  var remainder = 0
  for digits in [@digits[..7], @digits[9..], @digits[7..9]] {
    for digit in digits { remainder = (remainder * 10 + Int(digit - '0')) % 97 }
  }

  remainder == 1
}

// The digits between its marks.
pub fn CaseNumber.groups(self) -> List<Text> { "{self}".split_in(marks).map(group => copy group) }

pub CaseNumber is Shown {
  fn text(self) -> Text {
    var text = "", start = 0
    for (mark, size) in groups {
      text.add(mark)
      for digit in @digits[start..start + size] { text.push(digit) }
      start += size
    }

    text
  }
}
