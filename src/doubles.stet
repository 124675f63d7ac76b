// What a spreadsheet's numbers, which are 64-bit floats, can hold.
import big { Integer }
import ./fraction { Fraction }
import ./storing

fn exact_value(double: F64) -> Fraction {
  (mantissa, exponent) = double.frexp()
  whole = Integer.from_float(mantissa.ldexp(53)) else panic("the double is finite")
  Fraction(whole.shl(max(exponent - 53, 0)), Integer.from_int(1).shl(max(53 - exponent, 0)))
}

// Returns none if the value is too large for a double.
pub fn nearest(value: Fraction) -> Fraction? {
  exact_value(try value.numerator.divide_to_float(value.denominator))
}

pub fn overflows(value: Fraction) -> Bool { nearest(value) is none }

// Whether a double would lose some or all of the value's digits, because it's so near to 0.
pub fn underflows(value: Fraction) -> Bool {
  value.sign() != 0 and value.abs().compare(exact_value(F64.smallest_normal())) < 0
}
