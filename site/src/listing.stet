// What "My pictures" lists, and in which order.
import ./picture { Number }
import ./scores { Bests, Score }

pub data Begun { key number: Number, score: Score, brushed_at_ms: Int }
pub data Poured { key number: Number, best: Score }

pub fn last_brushed_first(sweeps: [Begun]) -> List<Begun> {
  claim is_permutation(result, sweeps)
  claim every i in 1..result.size { result[i - 1].brushed_at_ms >= result[i].brushed_at_ms }

  sweeps.sorted_by(sweep => sweep.brushed_at_ms).reversed()
}

pub fn poured_by_number(bests: Bests) -> List<Poured> {
  // Every picture that has a best is listed with it, and no other is.
  claim every number, best in bests.by_picture {
    not (1 <= number <= 99999)
      or any entry in result { entry.number == number and entry.best == best }
  }

  claim every entry in result { bests.by_picture.get(entry.number) == entry.best }
  claim every i in 1..result.size { result[i - 1].number <= result[i].number }

  var poured = List<Poured>()
  for number, best in bests.by_picture {
    poured.push(Poured { number: Number.of(number) else continue, best })
  }

  poured.sorted_by(entry => entry.number)
}

// The page itself writes "99,999", so a comma in its proper place is allowed.
pub fn typed_number(typed: Str) -> Number? {
  text = typed.trim()
  number = try Number.of(try text.replace(",", "").parse_digits(10))
  if text.has(',') and text != number.with_commas() { none } else { number }
}

expect ["1", "99999", "99,999", " 12 ", "007"].map(typed_number) == [1, 99999, 99999, 12, 7]

test "anything but a whole number from 1 to 99999 is refused" {
  typed = each("0", "100000", "7.5", "sand", "", "-7", "1e3", "7,5", "7 8", "99999999999999999999")
  expect typed_number(typed) is none
}
