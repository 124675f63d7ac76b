import big { Integer }
import ./fraction { Fraction }

pub fn ratio(top: Int, bottom: Int) -> Fraction {
  Fraction(Integer.from_int(top), Integer.from_int(bottom))
}

pub fn integer(number: Int) -> Integer { Integer.from_int(number) }
