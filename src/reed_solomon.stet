// A Reed-Solomon code, which repairs up to six wrong bytes in a word, wherever they are.
//
// A word is its data and then twelve bytes of parity. Read as a polynomial, with its first byte as
// the highest coefficient, it's 0 at each of 2⁰ to 2¹¹.

import ./field { divide, evaluate, power_of_two, times }

pub const max_errors = 6
pub const parity_size = 2 * max_errors

// In a longer word, errors in two different places would look the same.
pub const max_word_size = field.period

pub type Parity = [u8; parity_size]

// The coefficients start with the constant.
type Polynomial = [u8; parity_size + 1]

// For each byte, the parity of that byte alone.
const byte_parities: [Parity; 256] = all_byte_parities()

// Updates the parity of some data for one more byte. The parity of no data is all zeros.
pub inline fn add_to_parity(edit parity: Parity, byte: u8) {
  carried = byte_parities[parity[0] ^ byte]
  var next = carried
  for at in 1..parity_size { next[at - 1] ^= parity[at] }
  parity = next
}

// Returns false if the word is beyond repair, and may then have changed it. A word with too many
// errors can also be turned into a different valid one, so the caller needs a check of its own.
pub fn repair(edit word: [u8]) -> Bool {
  require word.size <= max_word_size

  claim if every byte in old word { byte == 0 } { word == old word }

  syndromes = syndromes_of(word)
  if syndromes.all(syndrome => syndrome == 0) { return true }
  (locator, errors) = find_locator(syndromes)
  if errors > max_errors { return false }

  // Forney's formula gives the size of each error, from these two polynomials.
  var evaluator = [u8(0); max_errors], odd_terms = [u8(0); max_errors + 1]
  for degree in 0..max_errors { evaluator[degree] = product_term(locator, syndromes, degree) }
  for degree in 1..=max_errors by 2 { odd_terms[degree] = locator[degree] }

  var found = 0
  for at in 0..word.size {
    x = power_of_two(field.period - (word.size - 1 - at))
    if evaluate(locator[..max_errors + 1], x) != 0 { continue }
    divisor = evaluate(odd_terms, x)
    if divisor == 0 { return false }
    word[at] ^= divide(evaluate(evaluator, x), divisor)
    found += 1
  }

  found == errors
}

// The word's values at 2⁰ to 2¹¹, which depend only on its errors.
type Syndromes = [u8; parity_size]

fn syndromes_of(word: [u8]) -> Syndromes {
  claim if every byte in word { byte == 0 } {
    every syndrome in result { syndrome == 0 }
  }

  var syndromes = [u8(0); parity_size]
  for byte in word {
    for k in 0..parity_size { syndromes[k] = times(syndromes[k], power_of_two(k)) ^ byte }
  }

  syndromes
}

// This is the Berlekamp-Massey algorithm. It returns the fewest errors that could explain the
// syndromes, and a polynomial with a root at 2⁻ᵏ for an error that's k bytes from the word's end.
fn find_locator(syndromes: Syndromes) -> (Polynomial, Int) {
  var locator = [u8(0); parity_size + 1], errors = 0
  locator[0] = 1

  // This is the locator from before `errors` last grew, scaled so that its discrepancy was 1.
  var correction = copy locator
  for step in 0..parity_size {
    for degree in reverse 0..parity_size { correction[degree + 1] = correction[degree] }
    correction[0] = 0

    discrepancy = product_term(locator, syndromes, step)
    if discrepancy == 0 { continue }
    before = locator
    for degree in 0..locator.size { locator[degree] ^= times(discrepancy, correction[degree]) }
    if 2 * errors <= step {
      errors = step + 1 - errors
      for degree in 0..before.size { correction[degree] = divide(before[degree], discrepancy) }
    }
  }

  (locator, errors)
}

// Returns one coefficient of the locator times the syndromes.
fn product_term(locator: Polynomial, syndromes: Syndromes, degree: Int) -> u8 {
  require 0 <= degree < parity_size

  var term = u8(0)
  for k in 0..=degree { term ^= times(locator[k], syndromes[degree - k]) }
  term
}

fn all_byte_parities() -> [Parity; 256] {
  // Every word is a multiple of the generator, which is the product of x - 2ᵏ for each k.
  var generator = [u8(0); parity_size + 1]
  generator[0] = 1
  for k in 0..parity_size {
    for degree in reverse 0..=parity_size {
      lower = if degree > 0 { generator[degree - 1] } else { 0 }
      generator[degree] = times(generator[degree], power_of_two(k)) ^ lower
    }
  }

  var all = [[u8(0); parity_size]; 256]
  for byte in 0..256 {
    for at in 0..parity_size {
      all[byte][at] = times(u8(byte), generator[parity_size - 1 - at])
    }
  }

  all
}
