// The common ways to get a reading's digits wrong.
import ./dials { Face }

// The likeliest come first.
pub table Slip | word: Str {
  swapped      | "swapped"  // 1243 for 1234.
  misread      | "misread"  // 1334 for 1234, from a dial that stands between two numbers.
  shifted      | "shifted"  // 2345 for 1234.5, by starting a dial late and ending on the tenths.
  wrong_digit  | "wrong-digit"  // 1834 for 1234.
}

// What the meter may have shown, and the slip that would have turned it into what was entered.
pub data Suggestion { face: Face, slip: Slip }

// Returns each face that's one slip away, once, under the likeliest slip that explains it.
pub fn possible_originals(entered: Face) -> List<Suggestion> {
  var seen = Set.of([entered.value]), suggestions = List<Suggestion>()
  for slip in Slip.all {
    for digits in digits_before_slip("{entered}".bytes, slip) {
      face = Face.parse(digits) else panic("a slip leaves a digit for each dial")
      if seen.add(face.value) { suggestions.push(Suggestion { face, slip }) }
    }
  }

  suggestions
}

fn digits_before_slip(digits: [u8], slip: Slip) -> List<List<u8>> {
  var found = List<List<u8>>()
  match slip {
    :swapped => for at in 1..digits.size {
      found.push(digits[..at - 1] + [digits[at], digits[at - 1]] + digits[at + 1..])
    }
    :misread => for at, digit in digits {
      found.push(with_digit(digits, at, if digit == '0' { '9' } else { digit - 1 }))
      found.push(with_digit(digits, at, if digit == '9' { '0' } else { digit + 1 }))
    }
    :shifted => for first in "0123456789".bytes { found.push([first] + digits[..digits.size - 1]) }
    :wrong_digit => for at in 0..digits.size {
      for digit in "0123456789".bytes { found.push(with_digit(digits, at, digit)) }
    }
  }

  found
}

fn with_digit(digits: [u8], at: Int, digit: u8) -> List<u8> {
  digits[..at] + [digit] + digits[at + 1..]
}
