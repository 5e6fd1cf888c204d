// A number's words in two's complement, and how arithmetic on numbers is done a word at a time.
// This is never compiled: it's what the proof of src/lowering.stet rests on.
import ./firmware { WordBits }
import ./ranges { fits }

// The number without the words below this place.
pub spec fn from_place(number: Int, bits: WordBits, place: Int) -> Int {
  decreases place

  if place <= 0 { number } else { from_place(number, bits, place - 1).floor_div(1 << bits) }
}

pub spec fn word_at(number: Int, bits: WordBits, place: Int) -> Int {
  claim 0 <= result < 1 << bits

  if place < 0 { 0 } else { from_place(number, bits, place).floor_mod(1 << bits) }
}

// What a sum carries into this place, and what a difference has borrowed from it.
pub spec fn carry(a: Int, b: Int, bits: WordBits, place: Int) -> Int {
  from_place(a + b, bits, place) - from_place(a, bits, place) - from_place(b, bits, place)
}

pub spec fn borrow(a: Int, b: Int, bits: WordBits, place: Int) -> Int {
  from_place(a, bits, place) - from_place(b, bits, place) - from_place(a - b, bits, place)
}

proof fn splits(number: Int, size: Int, high: Int, low: Int) {
  require 0 <= low < size, number == high * size + low
  claim number.floor_div(size) == high and number.floor_mod(size) == low
}

proof fn next_place(number: Int, bits: WordBits, place: Int) {
  require place >= 0
  claim from_place(number, bits, place)
    == from_place(number, bits, place + 1) * (1 << bits) + word_at(number, bits, place)
}

pub proof fn adds(a: Int, b: Int, bits: WordBits, place: Int) {
  spec total = word_at(a, bits, place) + word_at(b, bits, place) + carry(a, b, bits, place)

  require place >= 0

  claim total.floor_mod(1 << bits) == word_at(a + b, bits, place)
  claim Int(total >= 1 << bits) == carry(a, b, bits, place + 1)

  decreases place

  if place > 0 { adds(a, b, bits, place - 1) }

  // Each number is its word here and what's above, so the total is the sum's word and the next
  // carry.
  next_place(a, bits, place)
  next_place(b, bits, place)
  next_place(a + b, bits, place)
  splits(total, 1 << bits, carry(a, b, bits, place + 1), word_at(a + b, bits, place))
}

pub proof fn subtracts(a: Int, b: Int, bits: WordBits, place: Int) {
  spec total = word_at(a, bits, place) - word_at(b, bits, place) - borrow(a, b, bits, place)

  require place >= 0

  claim total.floor_mod(1 << bits) == word_at(a - b, bits, place)
  claim Int(total < 0) == borrow(a, b, bits, place + 1)

  decreases place

  if place > 0 { subtracts(a, b, bits, place - 1) }
  splits(total, 1 << bits, -borrow(a, b, bits, place + 1), word_at(a - b, bits, place))
}

proof fn divides_twice(number: Int, first: Int, second: Int) {
  require first > 0, second > 0
  claim number.floor_div(first).floor_div(second) == number.floor_div(first * second)

  once = number.floor_div(first)
  low = once.floor_mod(second) * first + number.floor_mod(first)
  splits(number, first * second, once.floor_div(second), low)
}

pub proof fn place_is_quotient(number: Int, bits: WordBits, place: Int) {
  require place >= 0
  claim from_place(number, bits, place) == number.floor_div(1 << (place * bits))
  decreases place

  if place > 0 {
    place_is_quotient(number, bits, place - 1)
    divides_twice(number, 1 << ((place - 1) * bits), 1 << bits)
  }
}

pub proof fn zero_has_no_bits(bits: WordBits, place: Int) { claim from_place(0, bits, place) == 0 }

proof fn quotient_is_within(number: Int, size: Int, half: Int) {
  require size > 0, -(size * half) <= number < size * half
  claim -half <= number.floor_div(size) < half
}

// Above the words that hold a number, there's only its sign.
pub proof fn sign_extends(number: Int, bits: WordBits, size: Int, place: Int) {
  require 1 <= size <= place, fits(number, size * bits)
  claim from_place(number, bits, place) == -Int(word_at(number, bits, size - 1) >= 1 << (bits - 1))
  decreases place

  if place > size {
    sign_extends(number, bits, size, place - 1)
  } else {
    place_is_quotient(number, bits, size - 1)
    quotient_is_within(number, 1 << ((size - 1) * bits), 1 << (bits - 1))
  }
}

proof fn scaled_word(high: Int, word: Int, fill: Int, up: Int, down: Int, size: Int) {
  require 0 <= fill < up, down > 0, size == up * down
  claim ((high * size + word) * up + fill).floor_div(size) == high * up + word.floor_div(down)
  claim ((high * size + word) * up + fill).floor_mod(size) == (word * up + fill).floor_mod(size)

  low = word.floor_mod(down) * up + fill
  splits(word * up + fill, size, word.floor_div(down), low)
}

proof fn shifts_within_word(number: Int, bits: WordBits, count: Int, place: Int) {
  spec fill = word_at(number, bits, place - 1).floor_div(1 << (bits - count))
  spec word = word_at(number, bits, place)

  require place >= 0, 0 <= count < bits

  claim word_at(number * (1 << count), bits, place)
    == (word * (1 << count) + fill).floor_mod(1 << bits)
  claim from_place(number * (1 << count), bits, place + 1)
    == from_place(number, bits, place + 1) * (1 << count) + word.floor_div(1 << (bits - count))

  decreases place

  if place > 0 { shifts_within_word(number, bits, count, place - 1) }
  quotient_is_within(word_at(number, bits, place - 1), 1 << (bits - count), 1 << count)
  high = from_place(number, bits, place + 1)
  prove from_place(number * (1 << count), bits, place)
    == (high * (1 << bits) + word) * (1 << count) + fill
  scaled_word(high, word, fill, 1 << count, 1 << (bits - count), 1 << bits)
}

proof fn shifts_by_word(number: Int, bits: WordBits, place: Int) {
  claim if place > 0 {
    from_place(number * (1 << bits), bits, place) == from_place(number, bits, place - 1)
  }

  claim word_at(number * (1 << bits), bits, place) == word_at(number, bits, place - 1)
  decreases max(place, 0)

  if place > 1 { shifts_by_word(number, bits, place - 1) }
}

proof fn shifts_by_words(number: Int, bits: WordBits, whole: Int, rest: Int, place: Int) {
  require whole >= 0, rest >= 0
  claim word_at(number * (1 << (whole * bits + rest)), bits, place)
    == word_at(number * (1 << rest), bits, place - whole)
  decreases whole

  if whole > 0 {
    fewer = (whole - 1) * bits + rest
    shifts_by_words(number, bits, whole - 1, rest, place - 1)
    shifts_by_word(number * (1 << fewer), bits, place)
  }
}

// A word of the number, shifted by less than a word and filled from the word below.
pub spec fn shifted_word(number: Int, bits: WordBits, count: Int, place: Int) -> Int {
  require 0 <= count < bits

  if place < 0 or count == 0 { return word_at(number, bits, place) }
  fill = word_at(number, bits, place - 1).floor_div(1 << (bits - count))
  (word_at(number, bits, place) * (1 << count) + fill).floor_mod(1 << bits)
}

pub proof fn shifts(number: Int, bits: WordBits, count: Int, place: Int) {
  require count >= 0
  claim word_at(number * (1 << count), bits, place)
    == shifted_word(number, bits, count % bits, place - count / bits)

  shifts_by_words(number, bits, count / bits, count % bits, place)
  if place >= count / bits {
    shifts_within_word(number, bits, count % bits, place - count / bits)
  }
}
