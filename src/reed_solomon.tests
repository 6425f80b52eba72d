import random { Rng }

fn word_of(data: [u8]) -> List<u8> {
  var parity = [u8(0); parity_size]
  for byte in data { add_to_parity(edit parity, byte) }
  concat([data, parity])
}

fn damage(edit word: [u8], errors: Int, edit rng: Rng) {
  var places = List.filled_by(word.size, at => at)
  rng.shuffle(edit places)
  for at in places[..errors] { word[at] ^= u8(1 + rng.below(255)) }
}

test "a word is 0 at each of the twelve roots" (data: List<u8>) {
  polynomial = word_of(data).reversed()
  for k in 0..12 { expect evaluate(polynomial, power_of_two(k)) == 0 }
}

test "up to six wrong bytes are repaired, in a word of any size" (seed: u32) {
  var rng = random.new(seed)
  for size in [0, 1, 8, 48, rng.below(243), 243] {
    sent = word_of(rng.bytes(size))
    for errors in 0..=6 {
      var word = copy sent
      damage(edit word, errors, edit rng)
      expect repair(edit word)
      expect word == sent
    }
  }
}

test "six equal errors in a row are repaired, whatever they are and wherever they start" {
  sent = word_of("row 7 is dry")
  for start in 0..=sent.size - 6 {
    for error in 1..256 {
      var word = copy sent
      for at in start..start + 6 { word[at] ^= u8(error) }
      expect repair(edit word)
      expect word == sent
    }
  }
}

test "a word with more errors is refused, or made into a valid word that's within six" (seed: u32) {
  var rng = random.new(seed)
  for errors in 7..=12 {
    var heard = word_of(rng.bytes(rng.below(244)))
    damage(edit heard, errors, edit rng)
    var word = copy heard
    is_repaired = repair(edit word)
    changes = List.filled_by(word.size, at => word[at] != heard[at]).count(it_changed => it_changed)
    expect not is_repaired or (word == word_of(word[..word.size - 12]) and changes <= 6)
  }
}
