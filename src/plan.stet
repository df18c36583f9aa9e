// An audit's plan: how its claims are split into bands, and how many to sample from each.
import json { Json }

// These sizes are generous for an office, and keep every sum well inside an Int.
pub const max_cents = 100_000_000
pub const max_sample = 10_000
pub const max_bands = 20

pub const denials = 0  // the position of their band

pub type Cents = Int where 0 <= it <= max_cents
pub type Period = Text where not it.is_blank() and it.size <= 100, "must be 1 to 100 bytes of text"

// It takes two reviews to measure how much a band's errors vary.
pub type SampleSize = Int where 2 <= it <= max_sample

// A band has the payments from `from_cents` up to where the next band begins.
pub data Band is Json { from_cents: Cents, sample: SampleSize }

pub type Bands = List<Band>
  where 2 <= it.size <= max_bands, "must have 2 to 20 bands",
    it[0].from_cents == 0 and it[1].from_cents == 1,
    "must begin with a band from 0, for denials, and then one from 1",
    every i in 1..it.size { it[i - 1].from_cents < it[i].from_cents }, "must be in rising order",
    it.sum(band => band.sample) <= max_sample, "may sample 10,000 claims in all"

pub type Margin = Int where it >= 0
pub type TypicalError = Int where 1 <= it <= max_cents

pub data Plan is Json {
  period: Period,
  bands: Bands,
  target_margin_cents: Margin,
  typical_error_cents: TypicalError,
}

// Returns the position of the band that a payment belongs to.
pub fn Plan.band_of(self, paid: Cents) -> Size {
  claim result < @bands.size and @bands[result].from_cents <= paid
  claim result + 1 == @bands.size or paid < @bands[result + 1].from_cents
  claim (result == denials) == (paid == 0)
  claim every band: Int { @band_holds(band, paid) == (band == result) }

  @bands.find_last_where(band => band.from_cents <= paid) else panic("the first band begins at 0")
}

// The size of the unseen errors that a band's margin allows for. README.md also calls it X.
pub fn Plan.assumed_error_in(self, band: Int) -> Cents {
  max(@typical_error_cents, @bands[band].from_cents)
}

// A sample can easily miss a few payments that are far above their band's assumed error, and its
// margin would then miss their errors too. So a payment may be at most this many times as large.
const max_times_assumed_error = 3

pub fn Plan.is_too_large_for(self, band: Int, paid: Cents) -> Bool {
  paid > max_times_assumed_error * @assumed_error_in(band)
}

// Whether the typical error is below the list's mean payment, even if each was the lowest of its
// band. This goes by how many claims each band has, since their amounts are sealed.
pub fn Plan.typical_error_is_too_low(self, band_sizes: [Size]) -> Bool {
  var payments = 0, least_paid = 0
  for band in denials + 1..@bands.size {
    payments += band_sizes[band]
    least_paid += band_sizes[band] * @bands[band].from_cents
  }

  @typical_error_cents * payments < least_paid
}

pub spec fn Plan.band_holds(self, band: Int, paid: Int) -> Bool {
  0 <= band < @bands.size
    and @bands[band].from_cents <= paid
    and (band + 1 == @bands.size or paid < @bands[band + 1].from_cents)
}
