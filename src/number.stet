// The number that the assistant writes on a tub, and keys. Unlike a serial, it comes round again.

must only panic explicitly

const max_number = 999

pub type Number = Int where 1 <= it <= max_number

pub fn number_of(serial: Int) -> Number {
  claim 1 <= result <= 999 and (serial - result) % 999 == 0

  rest = serial.floor_mod(max_number)
  if rest == 0 { max_number } else { rest }
}
