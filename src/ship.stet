// Works out how a ship floats with a given load, and which limits that breaks.
//
//     trim in centimetres = (weight * balance point - forward moment) / moment to trim
//     list in degrees     = starboard moment / moment to heel
//     draft at the stern  = draft + trim / 2, and at the bow, draft - trim / 2
import ./hydrostatics { Reading, Table }
import ./units { Degrees, Heel, Length, Metres, Position, Tonnes, Weight }

// A figure that's exactly at its limit is within it.
pub data Limits {
  max_draft: Length,                // On the mean draft, for the load line.
  max_end_draft: Length? = none,    // On the bow and the stern, for the berth.
  min_stern_draft: Length? = none,  // To keep the propeller under water.
  max_trim_by_head: Length,
  max_trim_by_stern: Length,
  max_list: Heel,  // To either side.
}

pub data Ship { hydrostatics: Table, limits: Limits }

// Some weight and where it lies. The moments are about midships and the centreline, in kilogram
// millimetres, so that loads add up exactly, and to the same total in any order.
pub data Load { kilograms: Int, forward_moment: Int, starboard_moment: Int }

pub fn Load.at(weight: Weight, forward: Position, starboard: Position) -> Load {
  Load {
    kilograms: weight.units,
    forward_moment: weight.units * forward.units,
    starboard_moment: weight.units * starboard.units,
  }
}

pub fn Load.plus(self, other: Load) -> Load {
  Load {
    kilograms: @kilograms + other.kilograms,
    forward_moment: @forward_moment + other.forward_moment,
    starboard_moment: @starboard_moment + other.starboard_moment,
  }
}

pub fn Load.negated(self) -> Load {
  Load {
    kilograms: -@kilograms,
    forward_moment: -@forward_moment,
    starboard_moment: -@starboard_moment,
  }
}

// How the ship floats. Each figure is rounded away from zero. Since limits have the same three
// places, the rounded figure is within a maximum exactly when the true one is.
pub data Condition {
  weight: Tonnes,
  draft: Metres,  // The mean draft, which is taken to be amidships.
  bow_draft: Metres,
  stern_draft: Metres,
  trim: Metres,                       // Positive by the stern.
  list: Degrees,                      // Positive to starboard.
  is_stern_rounded_up: Bool = false,  // The true draft there is a little less than `stern_draft`.
}

// This is within a minimum exactly when the true draft is, which `stern_draft` may not be.
pub fn Condition.stern_draft_rounded_down(self) -> Metres {
  claim result.units == @whole_stern_millimetres()

  Metres.units(Int(millimetres_below(@stern_draft, @is_stern_rounded_up)))
}

// Rounds an end's draft down. A caller's own `Condition` may take that beyond an Int.
fn millimetres_below(draft: Metres, is_rounded_up: Bool) -> i128 {
  i128(draft.units) - Int(is_rounded_up)
}

// Returns none if the weight is beyond the table.
pub fn Ship.condition(self, load: Load) -> Condition? {
  claim (result is none) == not hydrostatics.covers(@hydrostatics, Tonnes.units(load.kilograms))
  claim (result is some(condition) and @limits.allow(condition))
    == is_safe(self, load.kilograms, load.forward_moment, load.starboard_moment)
  claim if result is some(condition) {
    floats_as(self, condition, load.kilograms, load.forward_moment, load.starboard_moment)
  }

  condition_at(try hydrostatics.look_up(@hydrostatics, Tonnes.units(load.kilograms)), load)
}

fn condition_at(reading: Reading, load: Load) -> Condition {
  claim has_figures(result, reading, load.kilograms, load.forward_moment, load.starboard_moment)

  // Rounding changes no verdict.
  claim every limits: Limits {
    limits.allow(result)
      == keeps_limits(limits, reading, load.kilograms, load.forward_moment, load.starboard_moment)
  }

  trimming = trimming_moment(reading, load)
  tilt = tilt_at(reading, load)
  (bow_draft, _) = end_draft(reading, -trimming)
  (stern_draft, is_stern_rounded_up) = end_draft(reading, trimming)
  Condition {
    weight: Tonnes.units(load.kilograms),
    draft: Metres.units(divide_outward(reading.draft, reading.divisor)),
    bow_draft,
    stern_draft,
    trim: tilt.trim,
    list: tilt.list,
    is_stern_rounded_up,
  }
}

// The trim and the list of a `Condition`.
internal data Tilt { trim: Metres, list: Degrees }

fn tilt_at(reading: Reading, load: Load) -> Tilt {
  heeling = reading.divisor * load.starboard_moment
  Tilt {
    trim: Metres.units(
      divide_outward(trimming_moment(reading, load), 100 * reading.moment_to_trim)
    ),
    list: Degrees.units(divide_outward(heeling, reading.moment_to_heel)),
  }
}

// By the stern, in kilogram millimetres, times the reading's divisor, which later cancels out.
fn trimming_moment(reading: Reading, load: Load) -> i128 {
  reading.balance_point * load.kilograms - reading.divisor * load.forward_moment
}

// The draft at one end, which `trimming` pushes down. That's the mean draft plus half the trim. As
// in a `Condition`, it's rounded away from zero, and comes with whether that rounded it up.
fn end_draft(reading: Reading, trimming: i128) -> (Metres, Bool) {
  spec depth = end_depth(reading, trimming)

  require reading.divisor >= 1, reading.moment_to_trim >= 1
  claim is_rounded_outward(result.0.units, depth, end_divisor(reading))
  claim is_rounded_down(result.0.units - Int(result.1), depth, end_divisor(reading))
  claim every limit: Size {
    (result.0.units <= limit) == (depth <= limit * end_divisor(reading))
  }

  claim every limit: Size {
    (result.0.units - Int(result.1) >= limit) == (depth >= limit * end_divisor(reading))
  }

  // Over a common divisor the two could overflow, so their whole millimetres are taken out first.
  per_millimetre = 200 * reading.moment_to_trim
  whole = reading.draft / reading.divisor + trimming / per_millimetre
  rest =
    reading.draft % reading.divisor * per_millimetre + trimming % per_millimetre * reading.divisor
  divisor = reading.divisor * per_millimetre

  carried = rest.floor_div(divisor)
  down = Metres.units(Int(whole + carried))
  is_rounded_up = down >= 0 and carried * divisor != rest
  (if is_rounded_up { down + 0.001 } else { down }, is_rounded_up)
}

fn divide_outward(dividend: i128, divisor: i128) -> Int {
  require divisor >= 1
  claim is_rounded_outward(result, dividend, divisor)
  claim every limit: Size { (result <= limit) == (dividend <= limit * divisor) }
  claim every limit: Size { (-result <= limit) == (-dividend <= limit * divisor) }

  Int(dividend.div_round(divisor, :up) else never)
}

pub type Breach =
  | draft
  | bow_draft
  | stern_draft
  | shallow_stern
  | trim_by_head
  | trim_by_stern
  | list_to_port
  | list_to_starboard

// How far she is past one limit, in thousandths of a metre or of a degree, or 0 if she's within it.
// This is where a new limit goes. `Ship.safe_tilt` has the only other form, which is for speed.
internal fn Limits.excess(self, breach: Breach, condition: Condition) -> i128 {
  match breach {
    :draft => above(condition.draft.units, @max_draft.units)
    :bow_draft => above(condition.bow_draft.units, @max_end_draft?.units else return 0)
    :stern_draft => above(condition.stern_draft.units, @max_end_draft?.units else return 0)
    :shallow_stern => {
      least = @min_stern_draft else return 0
      above(least.units, millimetres_below(condition.stern_draft, condition.is_stern_rounded_up))
    }
    :trim_by_head => above(-@max_trim_by_head.units, condition.trim.units)
    :trim_by_stern => above(condition.trim.units, @max_trim_by_stern.units)
    :list_to_port => above(-@max_list.units, condition.list.units)
    :list_to_starboard => above(condition.list.units, @max_list.units)
  }
}

fn above(value: i128, bound: i128) -> i128 { max(value - bound, 0) }

fn Limits.is_broken(self, breach: Breach, condition: Condition) -> Bool {
  @excess(breach, condition) > 0
}

pub fn Limits.breaches(self, condition: Condition) -> List<Breach> {
  // Each limit that's broken is named, on its own side, and no other is.
  claim result.has(:draft) == (condition.draft > @max_draft)
  claim result.has(:bow_draft) == (@max_end_draft is some(limit) and condition.bow_draft > limit)
  claim result.has(:stern_draft)
    == (@max_end_draft is some(limit) and condition.stern_draft > limit)
  claim result.has(:shallow_stern)
    == (@min_stern_draft is some(least) and condition.whole_stern_millimetres() < least.units)
  claim result.has(:trim_by_head) == (-condition.trim > @max_trim_by_head)
  claim result.has(:trim_by_stern) == (condition.trim > @max_trim_by_stern)
  claim result.has(:list_to_port) == (-condition.list > @max_list)
  claim result.has(:list_to_starboard) == (condition.list > @max_list)
  claim result.is_empty() == @allow(condition)

  Breach.all.filter(breach => @is_broken(breach, condition))
}

pub fn Limits.allow(self, condition: Condition) -> Bool {
  not Breach.all.any(breach => @is_broken(breach, condition))
}

// Returns how the ship floats, or none if that's beyond the table or outside a limit.
pub fn Ship.safe_condition(self, load: Load) -> Condition? {
  claim (result is not none)
    == is_safe(self, load.kilograms, load.forward_moment, load.starboard_moment)

  condition = try @condition(load)
  if @limits.allow(condition) { condition } else { none }
}

// The part of `safe_condition` that the depth-first search and the check for oversized pours use.
//
// It compares her figures with the limits itself, for speed: going through `Limits.excess` means
// working out both ends on every try, which makes that search take half as long again. Both forms
// are proved to agree with `is_safe`, so a limit that's left out of either one fails its proof.
internal fn Ship.safe_tilt(self, load: Load) -> Tilt? {
  claim (result is not none)
    == is_safe(self, load.kilograms, load.forward_moment, load.starboard_moment)

  reading = try hydrostatics.look_up(@hydrostatics, Tonnes.units(load.kilograms))
  tilt = tilt_at(reading, load)
  is_within = reading.draft <= @limits.max_draft.units * reading.divisor
    and -@limits.max_trim_by_head <= tilt.trim <= @limits.max_trim_by_stern
    and -@limits.max_list <= tilt.list <= @limits.max_list
    and (@limits.max_end_draft is not some(limit)
      or end_draft(reading, trimming_moment(reading, load).abs()).0 <= limit)
    and (@limits.min_stern_draft is not some(least) or {
      (stern_draft, is_rounded_up) = end_draft(reading, trimming_moment(reading, load))
      millimetres_below(stern_draft, is_rounded_up) >= least.units
    })

  prove is_within
    == keeps_limits(@limits, reading, load.kilograms, load.forward_moment, load.starboard_moment)

  if is_within { tilt } else { none }
}

// What "within every limit" means in the claims. It has no division, and so no rounding.
pub spec fn is_safe(
  ship: Ship,
  kilograms: Int,
  forward_moment: Int,
  starboard_moment: Int,
) -> Bool {
  opaque
  any reading: Reading {
    hydrostatics.is_reading(reading, ship.hydrostatics, kilograms)
      and keeps_limits(ship.limits, reading, kilograms, forward_moment, starboard_moment)
  }
}

internal spec fn keeps_limits(
  limits: Limits,
  reading: Reading,
  kilograms: Int,
  forward_moment: Int,
  starboard_moment: Int,
) -> Bool {
  by_stern = kilograms * reading.balance_point - forward_moment * reading.divisor
  to_starboard = starboard_moment * reading.divisor

  // A tonne metre per centimetre, in thousandths, is 100 kilogram millimetres per millimetre.
  per_millimetre = 100 * reading.moment_to_trim
  reading.draft <= limits.max_draft.units * reading.divisor
    and by_stern <= limits.max_trim_by_stern.units * per_millimetre
    and -by_stern <= limits.max_trim_by_head.units * per_millimetre
    and to_starboard <= limits.max_list.units * reading.moment_to_heel
    and -to_starboard <= limits.max_list.units * reading.moment_to_heel
    and if limits.max_end_draft is some(limit) {
      end_depth(reading, by_stern) <= limit.units * end_divisor(reading)
        and end_depth(reading, -by_stern) <= limit.units * end_divisor(reading)
    }
    and if limits.min_stern_draft is some(least) {
      end_depth(reading, by_stern) >= least.units * end_divisor(reading)
    }
}

// What "the ship's figures" means in the claims: the weight is exact, and the drafts, trim and list
// are the true ones from her table, rounded away from zero. The stern's is also given rounded down.
pub spec fn floats_as(
  ship: Ship,
  condition: Condition,
  kilograms: Int,
  forward_moment: Int,
  starboard_moment: Int,
) -> Bool {
  opaque
  any reading: Reading {
    hydrostatics.is_reading(reading, ship.hydrostatics, kilograms)
      and has_figures(condition, reading, kilograms, forward_moment, starboard_moment)
  }
}

spec fn has_figures(
  condition: Condition,
  reading: Reading,
  kilograms: Int,
  forward_moment: Int,
  starboard_moment: Int,
) -> Bool {
  by_stern = kilograms * reading.balance_point - forward_moment * reading.divisor
  to_starboard = starboard_moment * reading.divisor
  condition.weight.units == kilograms
    and is_rounded_outward(condition.draft.units, reading.draft, reading.divisor)
    and is_rounded_outward(
      condition.bow_draft.units,
      end_depth(reading, -by_stern),
      end_divisor(reading),
    )
    and is_rounded_outward(
      condition.stern_draft.units,
      end_depth(reading, by_stern),
      end_divisor(reading),
    )
    and is_rounded_down(
      condition.whole_stern_millimetres(),
      end_depth(reading, by_stern),
      end_divisor(reading),
    )
    and is_rounded_outward(condition.trim.units, by_stern, 100 * reading.moment_to_trim)
    and is_rounded_outward(condition.list.units, to_starboard, reading.moment_to_heel)
}

// `stern_draft_rounded_down` for the claims, where it can't overflow.
internal spec fn Condition.whole_stern_millimetres(self) -> Int {
  @stern_draft.units - Int(@is_stern_rounded_up)
}

// Divided by `end_divisor`, this is the mean draft plus half the trim by one end, in millimetres.
spec fn end_depth(reading: Reading, by_end: Int) -> Int {
  reading.draft * 200 * reading.moment_to_trim + by_end * reading.divisor
}

spec fn end_divisor(reading: Reading) -> Int { reading.divisor * 200 * reading.moment_to_trim }

// Says that `shown` is `dividend / divisor`, or else the next whole number below it.
spec fn is_rounded_down(shown: Int, dividend: Int, divisor: Int) -> Bool {
  shown * divisor <= dividend < (shown + 1) * divisor
}

// Says that `shown` is `dividend / divisor`, or else the next whole number away from zero.
spec fn is_rounded_outward(shown: Int, dividend: Int, divisor: Int) -> Bool {
  if dividend >= 0 {
    (shown - 1) * divisor < dividend <= shown * divisor
  } else {
    shown * divisor <= dividend < (shown + 1) * divisor
  }
}
