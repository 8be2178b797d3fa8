// A Reed-Solomon code over bytes. A codeword is its data and then its parity, read as a polynomial
// whose highest term comes first. With n bytes of parity, its roots are 2^0 to 2^(n-1).

import ./field { evaluate, inverse, multiply, power }

pub const max_codeword_size = 255
export const max_parity = 64

pub type ParitySize = Int where 1 <= it <= max_parity

// The constant term comes first.
type Polynomial = [u8; max_parity + 1]

// `generator` is the polynomial that has the code's roots, without its leading 1, highest term
// first.
pub type Encoder { pub readonly parity: ParitySize, generator: [u8; max_parity] }

pub fn Encoder.new(parity: ParitySize) -> Encoder {
  claim result.parity == parity

  var product = one(), generator = [u8(0); max_parity]
  for root in 0..parity { add_factor(edit product, power(root)) }
  generator[..parity].copy_from(product[1..parity + 1])
  Encoder { parity, generator }
}

// Fills in the parity at the end of a codeword, from the data before it.
pub fn Encoder.encode(self, edit codeword: [u8]) {
  require @parity <= codeword.size
  claim codeword[..codeword.size - @parity] == (old codeword)[..codeword.size - @parity]

  data_size = codeword.size - @parity
  var remainder = [u8(0); max_parity + 1]
  for byte in codeword[..data_size] {
    carry = byte ^ remainder[0]
    for i in 0..@parity {
      remainder[i] = remainder[i + 1] ^ multiply(carry, @generator[i])
    }
  }

  codeword[data_size..].copy_from(remainder[..@parity])
}

// Corrects a codeword, and returns whether it found one. `suspects` are the positions of bytes that
// are likely to be wrong. Each uses up one byte of parity, and any other wrong byte uses up two.
// With more damage than that it may find the wrong codeword, or leave the bytes worse, so its
// answer has to be verified. It gives up if it finds more than `most_others` of those other bytes.
pub fn correct(
  edit codeword: [u8],
  parity: ParitySize,
  suspects: [u8],
  most_others: Size = max_parity,
) -> Bool {
  require codeword.size <= max_codeword_size

  if suspects.size > parity { return false }

  var syndromes = [u8(0); max_parity]
  for byte in codeword {
    for i in 0..parity { syndromes[i] = multiply(syndromes[i], roots[i]) ^ byte }
  }

  var known = one()
  for at in suspects { add_factor(edit known, power(codeword.size - 1 - at)) }

  (locator, degree) = find_locator(syndromes[..parity], known, suspects.size)
  if 2 * degree - suspects.size > parity or degree - suspects.size > most_others { return false }
  apply_locator(edit codeword, syndromes[..parity], locator[..degree + 1])
}

const roots = build_roots()

fn build_roots() -> [u8; max_parity] {
  var built = [u8(0); max_parity]
  for i in 0..max_parity { built[i] = power(i) }
  built
}

// The Berlekamp-Massey algorithm. It returns the polynomial whose roots stand for the wrong bytes,
// and how many there are. It starts from `known`, which has a root for each suspect.
fn find_locator(syndromes: [u8], known: Polynomial, known_count: Size) -> (Polynomial, Size) {
  require known_count <= syndromes.size <= max_parity
  claim result.1 <= syndromes.size

  var locator = known, correction = known, degree = known_count
  for step in known_count..syndromes.size {
    correction.copy_items(0, 1, max_parity)
    correction[0] = 0
    discrepancy = product_term(locator, syndromes, step)
    scale = inverse(discrepancy) else continue

    before = locator
    for i in 0..=syndromes.size { locator[i] ^= multiply(discrepancy, correction[i]) }
    if 2 * degree <= step + known_count {
      degree = step + 1 + known_count - degree
      for i in 0..=syndromes.size { correction[i] = multiply(scale, before[i]) }
    }
  }

  (locator, degree)
}

// Tries each byte for a root of the locator, and mends it by Forney's formula. Returns whether all
// the roots were found.
fn apply_locator(edit codeword: [u8], syndromes: [u8], locator: [u8]) -> Bool {
  require codeword.size <= max_codeword_size, 1 <= locator.size <= max_parity + 1

  degree = locator.size - 1
  var evaluator = [u8(0); max_parity], derivative = [u8(0); max_parity]
  for i in 0..degree {
    evaluator[i] = product_term(locator, syndromes, i)
    if i % 2 == 0 { derivative[i] = locator[i + 1] }
  }

  var found = 0
  for at in 0..codeword.size {
    exponent = codeword.size - 1 - at
    x = power(-exponent)
    if evaluate(locator, x) != 0 { continue }

    scale = inverse(evaluate(derivative[..degree], x)) else return false
    codeword[at] ^= multiply(multiply(power(exponent), evaluate(evaluator[..degree], x)), scale)
    found += 1
  }

  found == degree
}

fn one() -> Polynomial {
  var polynomial = [u8(0); max_parity + 1]
  polynomial[0] = 1
  polynomial
}

// Multiplies a polynomial by 1 + `factor` x.
fn add_factor(edit polynomial: Polynomial, factor: u8) {
  for i in reverse 0..max_parity { polynomial[i + 1] ^= multiply(polynomial[i], factor) }
}

// Returns the coefficient of x^`exponent` in the product of two polynomials.
fn product_term(a: [u8], b: [u8], exponent: Size) -> u8 {
  var term = u8(0)
  for i in max(0, exponent + 1 - b.size)..min(a.size, exponent + 1) {
    term ^= multiply(a[i], b[exponent - i])
  }

  term
}
