// Finds out whether a pour is too big to fit at any point of the loading.
//
// At each weight, the limits leave her a certain room for moment towards each side. A pour
// overshoots a side if it takes her past that limit even from the opposite one.
import ./hydrostatics { Reading, Segment }
import ./job { Job, Pour }
import ./ship { Limits, Load, Ship }
import ./units { Tonnes }

type Side = head | stern | port | starboard

table opposite(side: Side) -> Side {
  :head      => :stern
  :stern     => :head
  :port      => :starboard
  :starboard => :port
}

// Which way the ship's buoyancy counts, in her room towards a side.
table buoyancy_sign(side: Side) -> Int {
  :head               => 1
  :stern              => -1
  :port or :starboard => 0
}

// The table has to cover every weight from her starting one to `loaded`.
pub fn is_too_big(job: Job, pour: Pour, loaded: Tonnes) -> Bool {
  job.ship.safe_tilt(job.start.load().plus(pour.load())) is none
    and misses_throughout(job.ship, pour, job.start.weight.units, (loaded - pour.weight).units)
}

// Says whether the pour overshoots some side at every weight from `first` to `last`, in kilograms.
fn misses_throughout(ship: Ship, pour: Pour, first: Int, last: Int) -> Bool {
  var from = first
  while from <= last {
    stretch = Stretch {
      before: hydrostatics.segment_at(ship.hydrostatics, from),
      after: hydrostatics.segment_at(ship.hydrostatics, from + pour.weight.units),
    }

    var to = min(
      last,
      min(stretch.before.above.weight.units, (stretch.after.above.weight - pour.weight).units),
    )
    while not stretch.is_missed(ship.limits, pour.load(), from, to) {
      if to == from { return false }
      to = from + (to - from) / 2
    }

    from = to + 1
  }

  true
}

// Some weights that lie between the same two rows before a pour, and between the same two after it.
data Stretch { before: Segment, after: Segment }

// If this is true, the pour overshoots one side at every weight from `from` to `to`. It may be
// false just because they're far apart, but for a single weight it's exact.
fn Stretch.is_missed(self, limits: Limits, load: Load, from: Int, to: Int) -> Bool {
  low = @swing_at(load, from)
  high = @swing_at(load, to)

  // Her buoyancy's moment is the weight times the balance point, which both change. So between the
  // two weights, the excess can sag below a straight line, though by no more than this.
  bend = (high.before.balance_point - low.before.balance_point) * low.after.divisor
    - (high.after.balance_point - low.after.balance_point) * low.before.divisor

  Side.all.any(side => {
    sag = max(buoyancy_sign(side) * bend, 0) * (to - from)
    low.overshoots(limits, load, side, sag) and high.overshoots(limits, load, side, sag)
  })
}

// The table's values before and after a pour that's made at a weight of `kilograms`.
data Swing { kilograms: Int, before: Reading, after: Reading }

fn Stretch.swing_at(self, load: Load, kilograms: Int) -> Swing {
  Swing {
    kilograms,
    before: @before.reading_at(kilograms),
    after: @after.reading_at(kilograms + load.kilograms),
  }
}

// `margin` is in kilogram millimetres, times both divisors. The terms are on the two sides of the
// comparison so that neither can overflow.
fn Swing.overshoots(self, limits: Limits, load: Load, side: Side, margin: i128) -> Bool {
  room_before = room(limits, @before, @kilograms, opposite(side))
  room_after = room(limits, @after, @kilograms + load.kilograms, side)
  (@after.divisor * moment_towards(load, side) - room_after) * @before.divisor
    > room_before * @after.divisor + margin
}

fn moment_towards(load: Load, side: Side) -> Int {
  match side {
    :head => load.forward_moment
    :stern => -load.forward_moment
    :port => -load.starboard_moment
    :starboard => load.starboard_moment
  }
}

// The moment towards a side that puts her exactly at its limit, times the reading's divisor.
fn room(limits: Limits, reading: Reading, kilograms: Int, side: Side) -> i128 {
  buoyancy_sign(side) * reading.balance_point * kilograms + match side {
    :head => 100 * reading.moment_to_trim * limits.max_trim_by_head.units
    :stern => 100 * reading.moment_to_trim * limits.max_trim_by_stern.units
    :port | :starboard => reading.moment_to_heel * limits.max_list.units
  }
}
