// Finds out whether a pour is too big to fit at any point of the loading.
//
// At each weight, the limits leave her a certain room for moment towards each side. A pour
// overshoots a side if it takes her past that limit even from the opposite one.
part proofs/fit

import ./hydrostatics { Reading, Row, Segment }
import ./job { Action, Job, Pour }
import ./ship { Limits, Load, Ship }
import ./units { Tonnes }

type Side = head | stern | port | starboard

table opposite(side: Side) -> Side {
  :head      => :stern
  :stern     => :head
  :port      => :starboard
  :starboard => :port
}

// Which way the ship's buoyancy counts, in her room towards a side.
table buoyancy_sign(side: Side) -> Int {
  :head               => 1
  :stern              => -1
  :port or :starboard => 0
}

// What's worked out once for a job, and used for each of its pours. In any order, her weight stays
// between `lightest` and `heaviest`.
pub type Survey { bands: List<Band>, lightest: Tonnes, heaviest: Tonnes, wet_at_start: Set<Text> }

pub fn survey_of(job: Job) -> Survey {
  claim is_survey_of(job, result)

  Survey {
    bands: bands_of(job.ship),
    lightest: job.start.weight - job.ballast_weight(),
    heaviest: job.start.weight + job.cargo_weight(),
    wet_at_start: Set.of(job.ballast.filter_map(water => water.hold)),
  }
}

pub fn is_too_big(job: Job, survey: Survey, pour: Pour) -> Bool {
  proved require is_survey_of(job, survey)
  claim result == never_fits(job, pour)

  // A weight only counts if the table covers her both before and after the pour.
  rows = job.ship.hydrostatics
  first = max(survey.lightest.units, rows[0].weight.units)
  last = min(survey.heaviest.units, rows[rows.size - 1].weight.units) - pour.weight.units
  prove every at in survey.lightest.units..=survey.heaviest.units - pour.weight.units {
    first <= at <= last or misses_at(job.ship, pour, at)
  } by {
    misses_beyond_table(job.ship, pour, at)
  }

  can_be_first = not survey.wet_at_start.has(pour.hold)
    and job.ship.safe_tilt(job.start.load().plus(pour.load())) is not none
  not can_be_first and misses_throughout(job.ship, survey.bands, pour, first, last)
}

// Says whether the pour overshoots some side at every weight from `first` to `last`, in kilograms.
fn misses_throughout(ship: Ship, bands: [Band], pour: Pour, first: Int, last: Int) -> Bool {
  proved require are_bands_of(ship, bands)
  claim result == misses_from(ship, pour, first, last)

  var from = first
  while from <= last {
    decreases last - from
    invariant misses_from(ship, pour, first, from - 1)  // No weight is skipped unless it's a miss.

    to = missed_by_bands(ship, bands, pour, from)
      else missed_by_rows(ship, pour, from, last)
      else return false
    from = to + 1
  }

  true
}

// Returns a weight up to which the pour goes on missing, or none if the bands don't show that it
// misses at `from`.
fn missed_by_bands(ship: Ship, bands: [Band], pour: Pour, from: Int) -> Int? {
  proved require are_bands_of(ship, bands)
  require from >= ship.hydrostatics[0].weight.units
  claim if result is some(to) { to >= from and misses_from(ship, pour, from, to) }

  (before, after) = (band_at(bands, from), band_at(bands, from + pour.weight.units))
  side = try Side.all.first_where(side => {
    moment_towards(pour.load(), side) > before.rooms[Int(opposite(side))] + after.rooms[Int(side)]
  })

  to = min(before.to, after.to - pour.weight.units)
  prove every at in from..=to { misses_at(ship, pour, at) } by {
    misses_without_room(
      ship,
      pour,
      at,
      side,
      before.rooms[Int(opposite(side))],
      after.rooms[Int(side)],
    )
  }

  to
}

// Returns a weight up to which the pour goes on missing, or none if it fits at `from`.
fn missed_by_rows(ship: Ship, pour: Pour, from: Int, last: Int) -> Int? {
  require from <= last
  claim if result is some(to) {
    to >= from and misses_from(ship, pour, from, to)
  } else {
    not misses_at(ship, pour, from)
  }

  stretch = Stretch {
    before: hydrostatics.segment_at(ship.hydrostatics, from),
    after: hydrostatics.segment_at(ship.hydrostatics, from + pour.weight.units),
  }

  end = min(stretch.before.above.weight, stretch.after.above.weight - pour.weight)
  var to = min(last, end.units)
  while not stretch.is_missed(ship.limits, pour, from, to) {
    decreases to - from
    invariant from <= to <= end.units

    if to == from { return none }
    to = from + (to - from) / 2
  }

  to
}

// A run of the table's rows. From one weight to the other, in kilograms, she never has more room
// towards each side than is in `rooms`. A pour that overshoots even that can skip all of those
// rows, which keeps a long table from being gone through once for each pour.
type Band { from: Int, to: Int, rooms: [Int; 4] }

fn bands_of(ship: Ship) -> List<Band> {
  claim are_bands_of(ship, result)

  rows = ship.hydrostatics
  var bands = List<Band>(), first = 0
  while first < rows.size - 1 {
    decreases rows.size - first
    invariant are_joined(bands),
      (bands.last()?.to else rows[0].weight.units) == rows[first].weight.units
    invariant if bands.first() is some(band) { band.from == rows[0].weight.units }

    last = min(first + rows.size.isqrt(), rows.size - 1)
    bands.push(Band {
      from: rows[first].weight.units,
      to: rows[last].weight.units,
      rooms: [
        most_room(ship, first, last, :head),
        most_room(ship, first, last, :stern),
        most_room(ship, first, last, :port),
        most_room(ship, first, last, :starboard),
      ],
    })

    first = last
  }

  bands
}

fn band_at(bands: [Band], kilograms: Int) -> Band {
  proved require are_joined(bands)
  claim bands.has(result), kilograms <= result.to
  claim result == bands[0] or result.from <= kilograms

  bands[bands.partition_point(band => band.to < kilograms)]
}

// She has no more room than this anywhere between these two rows of her table.
fn most_room(ship: Ship, first: Size, last: Size, side: Side) -> Int {
  require first < last < ship.hydrostatics.size
  spec from = ship.hydrostatics[first].weight.units
  spec to = ship.hydrostatics[last].weight.units
  claim every at in from..=to { has_no_more_room(ship, at, side, result) } by {
    room_between_rows(ship, first, last, at, side, result)
  }

  rows = ship.hydrostatics
  var most = Int.min_value()
  for i in first..last + 1 {
    light = room(ship.limits, rows[i].reading(), rows[first].weight.units, side)
    heavy = room(ship.limits, rows[i].reading(), rows[last].weight.units, side)
    most = max(most, Int(max(light, heavy)))
  }

  most
}

// Some weights that lie between the same two rows before a pour, and between the same two after it.
data Stretch { before: Segment, after: Segment }

// If this is true, the pour overshoots one side at every weight from `from` to `to`. It may be
// false just because they're far apart, but for a single weight it's exact.
fn Stretch.is_missed(self, limits: Limits, pour: Pour, from: Int, to: Int) -> Bool {
  require from <= to
  claim if result {
    every at in from..=to {
      every swing: Swing {
        if @has_swing(pour, at, swing) {
          swings_too_far(limits, pour, at, swing.before, swing.after)
        }
      }
    }
  }

  claim if from == to and not result {
    any swing: Swing {
      @has_swing(pour, from, swing)
        and not swings_too_far(limits, pour, from, swing.before, swing.after)
    }
  }

  (low, high) = (@swing_at(pour, from), @swing_at(pour, to))

  // Her buoyancy's moment is the weight times the balance point, which both change. So between the
  // two weights, the excess can sag below a straight line, though by no more than `sag`.
  bend = (high.before.balance_point - low.before.balance_point) * low.after.divisor
    - (high.after.balance_point - low.after.balance_point) * low.before.divisor

  for side in Side.all {
    sag = max(buoyancy_sign(side) * bend, 0) * (to - from)
    if low.overshoots(limits, pour, side, sag) and high.overshoots(limits, pour, side, sag) {
      proof overshoots_between(self, limits, pour, side, low, high)
      return true
    }
  }

  proof sides_are_all(limits, pour, low)
  false
}

// The table's values before and after a pour that's made at a weight of `kilograms`.
data Swing { kilograms: Int, before: Reading, after: Reading }

fn Stretch.swing_at(self, pour: Pour, kilograms: Int) -> Swing {
  claim @has_swing(pour, kilograms, result)

  Swing {
    kilograms,
    before: @before.reading_at(kilograms),
    after: @after.reading_at(kilograms + pour.weight.units),
  }
}

// `margin` is in kilogram millimetres, times both divisors. The terms are on the two sides of the
// comparison so that neither can overflow.
fn Swing.overshoots(self, limits: Limits, pour: Pour, side: Side, margin: i128) -> Bool {
  claim result == (excess(limits, pour, self, side) > margin)

  room_before = room(limits, @before, @kilograms, opposite(side))
  room_after = room(limits, @after, @kilograms + pour.weight.units, side)
  (@after.divisor * moment_towards(pour.load(), side) - room_after) * @before.divisor
    > room_before * @after.divisor + margin
}

fn moment_towards(load: Load, side: Side) -> Int {
  match side {
    :head => load.forward_moment
    :stern => -load.forward_moment
    :port => -load.starboard_moment
    :starboard => load.starboard_moment
  }
}

// The moment towards a side that puts her exactly at its limit, times the reading's divisor.
fn room(limits: Limits, reading: Reading, kilograms: Int, side: Side) -> i128 {
  claim result == exact_room(limits, reading, kilograms, side)

  buoyancy_sign(side) * reading.balance_point * kilograms + match side {
    :head => 100 * reading.moment_to_trim * limits.max_trim_by_head.units
    :stern => 100 * reading.moment_to_trim * limits.max_trim_by_stern.units
    :port | :starboard => reading.moment_to_heel * limits.max_list.units
  }
}

// What "too big" means in the claims.
pub spec fn never_fits(job: Job, pour: Pour) -> Bool {
  (not job.is_safe_with([:pour(pour)]) or any water in job.ballast { water.hold == pour.hold })
    and misses_from(
      job.ship,
      pour,
      job.start.weight.units - job.ballast_kilograms(),
      job.start.weight.units + job.cargo_kilograms() - pour.weight.units,
    )
}

spec fn misses_from(ship: Ship, pour: Pour, first: Int, last: Int) -> Bool {
  every at in first..=last { misses_at(ship, pour, at) }
}

// This is true wherever the table has no reading before the pour, or none after it.
spec fn misses_at(ship: Ship, pour: Pour, kilograms: Int) -> Bool {
  opaque
  every before: Reading {
    every after: Reading {
      if hydrostatics.is_reading(before, ship.hydrostatics, kilograms)
          and hydrostatics.is_reading(after, ship.hydrostatics, kilograms + pour.weight.units) {
        swings_too_far(ship.limits, pour, kilograms, before, after)
      }
    }
  }
}

// Even from one limit, the pour takes her trim or her list past the other. The moments are in
// kilogram millimetres, times both divisors.
spec fn swings_too_far(
  limits: Limits,
  pour: Pour,
  kilograms: Int,
  before: Reading,
  after: Reading,
) -> Bool {
  both = before.divisor * after.divisor
  by_stern = (kilograms + pour.weight.units) * after.balance_point * before.divisor
    - kilograms * before.balance_point * after.divisor
    - pour.weight.units * pour.forward.units * both
  to_starboard = pour.weight.units * pour.starboard.units * both

  // The moments that trim her by a millimetre, and that take her from one list limit to the other.
  trim_before = 100 * before.moment_to_trim * after.divisor
  trim_after = 100 * after.moment_to_trim * before.divisor
  across = limits.max_list.units
    * (before.moment_to_heel * after.divisor + after.moment_to_heel * before.divisor)
  by_stern - limits.max_trim_by_head.units * trim_before
      > limits.max_trim_by_stern.units * trim_after
    or -by_stern - limits.max_trim_by_stern.units * trim_before
      > limits.max_trim_by_head.units * trim_after
    or to_starboard > across
    or -to_starboard > across
}
