// Arithmetic in GF(256), with the polynomial 0x11d. Adding and subtracting are both `^`.

// How many bytes aren't zero. Each of them is a power of 2.
pub const order = 255

// Zero has no logarithm. It's given one so large that any sum with it lands in the zeros at the end
// of `powers`, which saves `multiply` a branch.
const log_of_zero = 2 * order

type Logarithm = u16 where it <= log_of_zero

const powers = build_powers()
const logarithms = build_logarithms()

fn build_powers() -> [u8; 2 * log_of_zero + 1] {
  var built = [u8(0); 2 * log_of_zero + 1], value = u8(1)
  for exponent in 0..log_of_zero {
    built[exponent] = value
    value = (value <<% 1) ^ (if value >= 0x80 { u8(0x1d) } else { 0 })
  }

  built
}

fn build_logarithms() -> [Logarithm; 256] {
  var built: [Logarithm; 256] = [log_of_zero; 256]
  for exponent in 0..order { built[powers[exponent]] = u16(exponent) }
  built
}

// Returns 2 to the power of `exponent`.
pub fn power(exponent: Int) -> u8 { powers[exponent.floor_mod(order)] }

pub fn multiply(a: u8, b: u8) -> u8 { powers[logarithms[a] + logarithms[b]] }

// Returns none for zero, which has no inverse.
pub fn inverse(a: u8) -> u8? {
  if a == 0 { return none }
  power(-Int(logarithms[a]))
}

// Returns a polynomial's value at `x`. Its constant term comes first.
pub fn evaluate(coefficients: [u8], x: u8) -> u8 {
  var value = u8(0)
  for coefficient in reverse coefficients { value = multiply(value, x) ^ coefficient }
  value
}
