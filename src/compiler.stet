// Takes a request through every stage, and gives the cheapest program that's good enough.
//
// src/lengths.stet says which lengths compete, src/shortlist.stet finds filters at those lengths,
// and src/choice.stet chooses one that fits. If none does, src/refusal.stet decides what to name.
import ./choice { Compiled }
import ./design { Taps }
import ./firmware { Processor }
import ./lengths { Contest }
import ./refusal
import ./request { Request }

// With no number of taps, it chooses one. Each search takes `search_steps`.
pub fn compile(
  request: Request,
  taps: Taps?,
  processor: Processor,
  search_steps: Size,
) -> Compiled {
  claim if succeeds { result.runs_on(processor) }
  claim if succeeds and taps is some(most) { result.filter.coefficients.size <= most }

  decide(Contest(request, taps, processor, search_steps), processor)
}

fn decide(contest: Contest, processor: Processor) -> Compiled {
  contest.choose(processor) catch refused {
    fail refusal.to_report(refused, processor, wider => { _ = contest.choose(wider) })
  }
}
