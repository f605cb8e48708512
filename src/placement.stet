// Decides which constant holds each new text. A constant is rewritten in place if all of its uses
// want the same text. If they disagree, some of them get a constant that's added at the end.
import ./pool { Constant }
import ./reader { Reference, Role }

// One purpose that a text constant serves.
pub data Use { number: u16, role: Role }

pub fn use_of(reference: Reference) -> Use {
  Use { number: reference.number, role: reference.role }
}

pub data Placement {
  constants: List<Constant>,
  // The number that each use has to refer to now.
  numbers: Map<Use, u16>,
}

pub table Overflow   | message: LogLine {
  too_many_constants | "it would need more constants than a class file can hold"
  text_too_long      | "a renamed text would be longer than the 65,535 bytes that a constant can hold"
}

// Both are stored in two bytes. The count is one more than the highest number.
const max_constant_count = 65_535
const max_text_bytes = 65_535

pub spec fn holds(constants: [Constant], number: Int, text: [u8]) -> Bool {
  constants.get(number) is some(:text(held)) and held == text
}

pub spec fn serves(placement: Placement, use: Use, text: [u8]) -> Bool {
  placement.numbers.get(use) is some(number) and holds(placement.constants, number, text)
}

// No constant is removed or moved, and only text is rewritten or added.
pub spec fn keeps_numbers(before: [Constant], after: [Constant]) -> Bool {
  after.size >= before.size and every number, constant in after {
    match before.get(number) {
      some(:text(_)) | none => constant is :text(_)
      some(kept) => constant == kept
    }
  }
}

// Each count and size fits in its two bytes.
pub spec fn fits_format(constants: [Constant]) -> Bool {
  constants.size <= 0xffff and every constant in constants {
    if constant is :text(text) { text.size <= 0xffff }
  }
}

pub fn place(constants: [Constant], wanted: Map<Use, List<u8>>) -> Placement {
  require every use, _ in wanted { constants.get(use.number) is some(:text(_)) }
  claim if succeeds { keeps_numbers(constants, result.constants) }
  claim if succeeds and fits_format(constants) { fits_format(result.constants) }
  claim if succeeds {
    every use, text in wanted { serves(result, use, text) }
  }

  claim if succeeds {
    every use, _ in result.numbers { wanted.has(use) }
  }

  // A constant that has no use isn't touched.
  claim if succeeds {
    every number, constant in constants {
      result.constants[number] == constant or any use, _ in wanted { use.number == number }
    }
  }

  // A text that's still wanted stays where it is, since an unfamiliar attribute may refer to it.
  claim if succeeds {
    every use, text in wanted {
      if holds(constants, use.number, text) { holds(result.constants, use.number, text) }
    }
  }

  var is_settled = List.filled(constants.size, false)
  for use, text in wanted {
    if pool.text_at(constants, use.number) == text { is_settled[use.number] = true }
  }

  var placed = copy constants, numbers = Map<Use, u16>(), added = Map<List<u8>, u16>()
  for use, text in wanted {
    invariant every extra, number in added {
      number >= constants.size and holds(placed, number, extra)
    }

    invariant every other, its_text in wanted {
      if holds(constants, other.number, its_text) {
        is_settled[other.number] and holds(placed, other.number, its_text)
      }
    }

    invariant every done, its_text in wanted {
      _rest.has(done)
        or (numbers.get(done) is some(number)
          and holds(placed, number, its_text)
          and (number >= constants.size or is_settled[number]))
    }

    if text.size > max_text_bytes { fail Overflow.text_too_long }

    if not is_settled[use.number] {
      placed[use.number] = :text(text)
      is_settled[use.number] = true
    }

    if pool.text_at(placed, use.number) == text {
      numbers[use] = use.number
    } else if added.get(text) is some(number) {
      numbers[use] = number
    } else {
      if placed.size >= max_constant_count { fail Overflow.too_many_constants }
      added[text] = u16(placed.size)
      numbers[use] = u16(placed.size)
      placed.push(:text(text))
    }
  }

  Placement { constants: placed, numbers }
}
