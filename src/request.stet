// What the firmware designer asks for: which frequencies to keep, and which to suppress.

pub type Rate = Int where it >= 1, "must be at least 1"

// A kept band's gain has to stay within its decibels of 1, and a suppressed band's has to be at
// least that far below 1. The limits keep each band's tolerance one that floats can design for.
pub table Wish | default_db: F64 | least_db: F64 | most_db: F64 {
  keep         | 0.5             | 0.0001        | 20.0
  suppress     | 40.0            | 0.0001        | 200.0
}

pub data Band { wish: Wish, low_hz: F64, high_hz: F64, db: F64 }

pub type Request { pub readonly rate: Rate, pub readonly bands: List<Band> }

pub type BadRequest { pub readonly message: Text }

// Each band is written as HZ or LOW-HIGH, and may end with :DB.
pub fn parse(rate: Rate, keep: [Text], suppress: [Text]) -> Request {
  // No band is lost, or changes its wish.
  claim if succeeds { result.is_for(rate, keep, suppress) }

  if keep.is_empty() {
    fail BadRequest { message: "give at least one band to --keep" }
  }

  kept = keep.map(text => parse_band(:keep, text, rate))
  suppressed = suppress.map(text => parse_band(:suppress, text, rate))
  for a in kept {
    if suppressed.first_where(b => a.low_hz <= b.high_hz and b.low_hz <= a.high_hz) is some(b) {
      fail BadRequest { message: "can't both keep {a.span()} and suppress {b.span()}" }
    }
  }

  spec all = kept + suppressed
  request = Request { rate, bands: (kept + suppressed).sorted_by(band => band.low_hz) }

  // Sorting loses no band, and each one was read from its own text.
  prove every band in all {
    any other in request.bands { identical(other, band) }
  }

  // The kept bands come first.
  prove every at, text in keep { request.has_band(:keep, text) } by {
    prove identical(read_band(:keep, text), some(all[at])) and all[at].wish == :keep
  }

  // The suppressed bands come after the kept ones.
  prove every at, text in suppress { request.has_band(:suppress, text) } by {
    prove identical(read_band(:suppress, text), some(all[keep.size + at]))
      and all[keep.size + at].wish == :suppress
  }

  request
}

pub spec fn Request.is_for(self, rate: Rate, keep: [Text], suppress: [Text]) -> Bool {
  @rate == rate
    and @bands.size == keep.size + suppress.size
    and (every text in keep { @has_band(:keep, text) })
    and every text in suppress { @has_band(:suppress, text) }
}

spec fn Request.has_band(self, wish: Wish, text: Str) -> Bool {
  any band in @bands {
    band.wish == wish and identical(read_band(wish, text), some(band))
  }
}

fn parse_band(wish: Wish, text: Str, rate: Rate) -> Band {
  claim if succeeds {
    result.wish == wish and identical(read_band(wish, text), some(result))
  }

  band = read_band(wish, text)
    else fail bad_band(wish, text, "expected HZ or LOW-HIGH, and then :DB if you like")
  nyquist = F64(rate) / 2.0
  if not 0.0 <= band.low_hz <= band.high_hz <= nyquist {
    fail bad_band(wish, text, "a band goes upward, between 0 and {nyquist} Hz (half the rate)")
  }

  if not wish.least_db <= band.db <= wish.most_db {
    fail bad_band(wish, text, "the decibels must be from {wish.least_db} to {wish.most_db}")
  }

  band
}

fn read_band(wish: Wish, text: Str) -> Band? {
  (span, db) = text.cut(':')
  (low, high) = span.cut('-')
  Band {
    wish,
    low_hz: try low.to_float(),
    high_hz: try (high else low).to_float(),
    db: if db is some(written) { try written.to_float() } else { wish.default_db },
  }
}

fn bad_band(wish: Wish, text: Str, problem: Str) -> BadRequest {
  BadRequest { message: "--{wish.name} {text}: {problem}" }
}

pub fn Band.span(self) -> Text {
  if @low_hz == @high_hz { "{@low_hz} Hz" } else { "{@low_hz}-{@high_hz} Hz" }
}

pub fn Band.has(self, hz: F64) -> Bool { @low_hz <= hz <= @high_hz }

// The gains that satisfy a band are those within `tolerance` of `center`.
pub data Goal { center: F64, tolerance: F64 }

pub fn Band.goal(self) -> Goal {
  below = @gain_below()
  above = 1.0 / below
  match @wish {
    :keep => Goal { center: (above + below) / 2.0, tolerance: (above - below) / 2.0 }
    :suppress => Goal { center: 0.0, tolerance: below }
  }
}

pub fn Band.allows(self, gain: F64) -> Bool {
  match @wish {
    :keep => @gain_below() <= gain <= 1.0 / @gain_below()
    :suppress => gain <= @gain_below()
  }
}

// The gain that's the band's decibels below 1.
fn Band.gain_below(self) -> F64 { 10.0.pow(-@db / 20.0) }
