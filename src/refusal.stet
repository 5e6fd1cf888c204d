// What a refusal names, when no filter fits the processor.
import ./firmware { Processor }
import ./program

pub type Refusal =
  | too_wide(word_bits: Int)             // the narrowest word that would do
  | too_big(memory_words: Int)           // the least memory that would do with this word
  | too_wide_and_big(memory_words: Int)  // the least with any word that's wide enough

// The refusal for several filters, each of which was refused. If any is narrow enough, it's the
// least memory that one of those needs. Otherwise it's the narrowest word.
pub fn mildest(refusals: [Refusal]) -> Refusal {
  require not refusals.is_empty()
  claim refusals.has(result)
  claim every other in refusals {
    match other {
      :too_big(more) => result is :too_big(least) and least <= more
      :too_wide(wider) => result is :too_big(_) or (result is :too_wide(bits) and bits <= wider)
      :too_wide_and_big(_) => true
    }
  }

  refusals.min_by(refusal => match refusal {
    :too_big(memory_words) => (0, memory_words)
    :too_wide(word_bits) => (1, word_bits)
    :too_wide_and_big(memory_words) => (2, memory_words)
  }) else panic("there's a refusal")
}

// What the user is told. A word that's named has to give a program, and the narrowest that holds a
// filter may not, if that filter needs too much memory. So `attempt` is tried with each wider word.
pub inline fn to_report(
  refusal: Refusal,
  processor: Processor,
  attempt: fn(Processor) fails Refusal,
) -> Refusal {
  :too_wide(narrowest) = refusal else return refusal
  if processor.memory is none { return refusal }

  var refusals: List<Refusal> = [refusal]
  for word_bits in narrowest..=program.max_word_bits {
    attempt(Processor { ..processor, word_bits }) catch again {
      refusals.push(again)
      continue
    }

    return :too_wide(word_bits)
  }

  // No word gives a program. If some were wide enough, it was the memory that stopped them.
  if mildest(refusals) is :too_big(least) { :too_wide_and_big(least) } else { refusal }
}
