// How much of its answer a checked row shows. Both commands' CSV has the full text, in which only a
// chance is rounded. Both reports have the listed text, which differs if the full one is long:
// - A whole number is rounded as a chance would be.
// - A chance that passes gets the usual digits. Only `compare`'s report lists rows that pass.
// - A chance that fails is left long, to show where the output went wrong.
import ./fraction { Fraction }
import ./grading { Accuracy }
import ./numeral { usual_digits }
import ./question { Answer }

// A text is long if it has more characters than this.
const short_size = 40

// Enough of the answer to see where the output leaves it.
pub fn digits_to_show(accuracy: Accuracy) -> Int {
  if accuracy is :digits(correct) { max(correct + 3, usual_digits) } else { usual_digits }
}

pub spec fn is_listed_text(
  text: [u8],
  answer: Answer,
  full: [u8],
  digits: Int,
  passes: Bool,
) -> Bool {
  opaque

  match answer {
    :ways(whole) | :inverse(whole) if full.size > max(40, digits) =>
      numeral.is_rounded_text(text, Fraction.whole(whole), digits)
    :chance(chance) if passes and full.size > 40 => numeral.is_rounded_text(text, chance, 17)
    else => text == full
  }
}

// `full` is the answer's full text, to `digits` digits if it's a chance.
pub fn listed_text(answer: Answer, full: Str, digits: Size, passes: Bool) -> Text {
  claim is_listed_text(result, answer, full, digits, passes)

  if full.size <= short_size { return full }
  match answer {
    :ways(whole) | :inverse(whole) if full.size > digits =>
      numeral.rounded_text(Fraction.whole(whole), digits)
    :chance(chance) if passes => numeral.rounded_text(chance, usual_digits)
    else => full
  }
}
