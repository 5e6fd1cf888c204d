// Which lengths are tried, and which of them compete to answer a request.
import cores
import parallel
import ./choice { Compiled }
import ./design { Taps }
import ./firmware { Processor }
import ./refusal
import ./request { Request }
import ./shortlist { Shortlist }

// A design with no more error than this leaves room for coarse rounding.
const roomy_design_error = 0.97

// With no number of taps, some of these compete if nothing at the usual lengths fits in one word.
const spare_taps: List<Taps> = [
  3, 5, 7, 9, 11, 13, 15, 17, 21, 25, 29, 33, 41, 49, 57, 65, 81, 97, 113, 129, 161, 193, 225, 257,
  321, 385, 449, 511,
]

// The filters that compete for a request.
pub type Contest {
  found: Shortlist,  // at the length that answers the given number of taps, or at the usual lengths
  spares: Spares?,
}

type Spares {
  usual_word_bits: Int,     // the narrowest word that holds a filter of a usual length
  rivals: List<Shortlist>,  // what competes in any narrower word
}

// The spares compete just if there's no number of taps, and nothing at the usual lengths fits in
// one word. Neither the memory nor the number of words has any say in that, which is why more
// words can't cost additions.
pub fn Contest.new(
  request: Request,
  taps: Taps?,
  processor: Processor,
  search_steps: Size,
) -> Contest {
  if taps is some(count) {
    return Contest.without_spares(shortlist_for(request, count, search_steps))
  }

  counts = usual_lengths(request)
  usual = Shortlist(request, counts, search_steps)
  usual_word_bits = choice.wider_word_needed(usual.filters, processor.input, processor.word_bits)
    else return Contest.without_spares(usual)

  shortest = counts.min() else panic("a length was tried")
  spares = cores.map(spare_lengths(shortest), count => Shortlist(request, [count], search_steps))
  Contest.with_spares(usual, usual_word_bits, spares)
}

pub fn Contest.without_spares(take found: Shortlist) -> Contest { Contest { found, spares: none } }

fn Contest.with_spares(usual: Shortlist, usual_word_bits: Int, spares: [Shortlist]) -> Contest {
  proved require every spare in spares { identical(spare.request, usual.request) }

  Contest { found: usual, spares: Spares { usual_word_bits, rivals: rivals(usual, spares) } }
}

// The usual lengths come first, so they win a tie. They can only fall short if every spare does.
fn rivals(usual: Shortlist, spares: [Shortlist]) -> List<Shortlist> {
  proved require every spare in spares { identical(spare.request, usual.request) }

  // A spare that falls short is never taken, and nor is anything else once one meets the request.
  claim every rival in result {
    rival.is_met or (identical(rival, usual) and every spare in spares { not spare.is_met })
  }

  met = spares.filter(spare => spare.is_met)
  if usual.is_met or met.is_empty() { [usual] + met } else { met }
}

// The processor's word may be wider than the one that the contest was made for. The answer is then
// just what it would have been with that word from the start.
pub fn Contest.choose(self, processor: Processor) -> Compiled {
  if @spares is some(spares) and processor.word_bits < spares.usual_word_bits {
    return choice.cheapest_of(spares.rivals, processor) catch refused {
      // A word that holds a usual filter would do as well, even if that filter isn't a rival.
      fail refusal.mildest([refused, :too_wide(spares.usual_word_bits)])
    }
  }

  choice.choose(@found, processor)
}

// The filters for a number of taps. If that length doesn't meet the request, a shorter one may.
fn shortlist_for(request: Request, taps: Taps, search_steps: Size) -> Shortlist {
  claim every filter in result.filters { filter.coefficients.size <= taps }

  var found = Shortlist(request, [taps], search_steps)

  // An even length has no gain at half the rate, so one tap fewer can be far better.
  if taps % 2 == 0 and not found.is_met {
    found = even_or_odd(found, Shortlist(request, [taps - 1], search_steps))
  }

  if found.is_met { return found }

  // A longer design can be harder to round. These are odd, so only `taps - 1` is left out.
  for count in usual_lengths(request, most: taps - 2) {
    shorter = Shortlist(request, [count], search_steps)
    if shorter.is_met { return shorter }
  }

  found
}

// Chooses between an even length that doesn't meet the request, and one tap fewer.
fn even_or_odd(take even: Shortlist, take odd: Shortlist) -> Shortlist {
  if odd.is_met or odd.least_error < even.least_error { odd } else { even }
}

// The lengths that are tried with no number of taps, shortest first, as far as `most`. A longer
// filter than is needed can be cheaper, since it has room for more of its taps to be 0.
fn usual_lengths(request: Request, most: Int = design.max_taps) -> List<Taps> {
  claim every count in result { count <= most }

  // These are usually close, but for a shallow cut, the room can take many times the taps.
  [fewest, roomy] = parallel.map(
    [1.0, roomy_design_error],
    limit => design.fewest_taps(request, limit, most),
  ) else panic("there are two limits")
  counts = and_longer(fewest).filter(count => count < roomy) + and_longer(roomy)
  counts.filter(count => count <= most)
}

fn and_longer(taps: Taps) -> List<Taps> {
  extra = [0, 3, 8, 20].map(percent => (taps * percent).ceil_div(100).round_up(2))
  Set.of(extra).keys().filter_map(count => Taps.of(taps + count))
}

// A longer filter can be rounded more coarsely, so it may fit a narrower word.
fn spare_lengths(shortest: Taps) -> List<Taps> {
  spare_taps.filter(count => shortest <= count <= 3 * shortest)
}
