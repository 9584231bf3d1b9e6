// Finds out whether a pour is too big to fit at any point of the loading.
//
// At each weight, the limits leave her a certain room for moment towards each side. A pour
// overshoots a side if it takes her past that limit even from the opposite one.
import ./hydrostatics { Reading, Segment }
import ./job { Job, Pour }
import ./ship { Limits, Load, Ship }
import ./units { Tonnes }

type Side = head | stern | port | starboard

table opposite(side: Side) -> Side {
  :head      => :stern
  :stern     => :head
  :port      => :starboard
  :starboard => :port
}

// Which way the ship's buoyancy counts, in her room towards a side.
table buoyancy_sign(side: Side) -> Int {
  :head               => 1
  :stern              => -1
  :port or :starboard => 0
}

// `bands` has to be what `bands_of` gave for the job's ship. Her table has to cover every weight
// from her starting one to `loaded`.
pub fn is_too_big(job: Job, bands: [Band], pour: Pour, loaded: Tonnes) -> Bool {
  job.ship.safe_tilt(job.start.load().plus(pour.load())) is none
    and misses_throughout(
      job.ship,
      bands,
      pour,
      job.start.weight.units,
      (loaded - pour.weight).units,
    )
}

// Says whether the pour overshoots some side at every weight from `first` to `last`, in kilograms.
fn misses_throughout(ship: Ship, bands: [Band], pour: Pour, first: Int, last: Int) -> Bool {
  var from = first
  while from <= last {
    (before, after) = (band_at(bands, from), band_at(bands, from + pour.weight.units))
    if Side.all.any(side => {
      moment_towards(pour.load(), side) > before.rooms[Int(opposite(side))] + after.rooms[Int(side)]
    }) {
      from = min(before.to, after.to - pour.weight.units) + 1
      continue
    }

    stretch = Stretch {
      before: hydrostatics.segment_at(ship.hydrostatics, from),
      after: hydrostatics.segment_at(ship.hydrostatics, from + pour.weight.units),
    }

    var to = min(
      last,
      min(stretch.before.above.weight.units, (stretch.after.above.weight - pour.weight).units),
    )
    while not stretch.is_missed(ship.limits, pour.load(), from, to) {
      if to == from { return false }
      to = from + (to - from) / 2
    }

    from = to + 1
  }

  true
}

// A run of the table's rows. From one weight to the other, in kilograms, she never has more room
// towards each side than is in `rooms`. A pour that overshoots even that can skip all of those
// rows, which keeps a long table from being gone through once for each pour.
pub type Band { from: Int, to: Int, rooms: [Int; 4] }

pub fn bands_of(ship: Ship) -> List<Band> {
  rows = ship.hydrostatics
  var bands = List<Band>(), first = 0
  while first < rows.size - 1 {
    last = min(first + rows.size.isqrt(), rows.size - 1)
    bands.push(Band {
      from: rows[first].weight.units,
      to: rows[last].weight.units,
      rooms: [
        most_room(ship, first, last, :head),
        most_room(ship, first, last, :stern),
        most_room(ship, first, last, :port),
        most_room(ship, first, last, :starboard),
      ],
    })

    first = last
  }

  bands
}

fn band_at(bands: [Band], kilograms: Int) -> Band {
  bands[bands.partition_point(band => band.to < kilograms)]
}

// She has no more room than this anywhere between these two rows of her table.
fn most_room(ship: Ship, first: Size, last: Size, side: Side) -> Int {
  rows = ship.hydrostatics
  var most = Int.min_value()
  for row in rows[first..=last] {
    for weight in [rows[first].weight, rows[last].weight] {
      most = max(most, Int(room(ship.limits, row.reading(), weight.units, side)))
    }
  }

  most
}

// Some weights that lie between the same two rows before a pour, and between the same two after it.
data Stretch { before: Segment, after: Segment }

// If this is true, the pour overshoots one side at every weight from `from` to `to`. It may be
// false just because they're far apart, but for a single weight it's exact.
fn Stretch.is_missed(self, limits: Limits, load: Load, from: Int, to: Int) -> Bool {
  low = @swing_at(load, from)
  high = @swing_at(load, to)

  // Her buoyancy's moment is the weight times the balance point, which both change. So between the
  // two weights, the excess can sag below a straight line, though by no more than this.
  bend = (high.before.balance_point - low.before.balance_point) * low.after.divisor
    - (high.after.balance_point - low.after.balance_point) * low.before.divisor

  Side.all.any(side => {
    sag = max(buoyancy_sign(side) * bend, 0) * (to - from)
    low.overshoots(limits, load, side, sag) and high.overshoots(limits, load, side, sag)
  })
}

// The table's values before and after a pour that's made at a weight of `kilograms`.
data Swing { kilograms: Int, before: Reading, after: Reading }

fn Stretch.swing_at(self, load: Load, kilograms: Int) -> Swing {
  Swing {
    kilograms,
    before: @before.reading_at(kilograms),
    after: @after.reading_at(kilograms + load.kilograms),
  }
}

// `margin` is in kilogram millimetres, times both divisors. The terms are on the two sides of the
// comparison so that neither can overflow.
fn Swing.overshoots(self, limits: Limits, load: Load, side: Side, margin: i128) -> Bool {
  room_before = room(limits, @before, @kilograms, opposite(side))
  room_after = room(limits, @after, @kilograms + load.kilograms, side)
  (@after.divisor * moment_towards(load, side) - room_after) * @before.divisor
    > room_before * @after.divisor + margin
}

fn moment_towards(load: Load, side: Side) -> Int {
  match side {
    :head => load.forward_moment
    :stern => -load.forward_moment
    :port => -load.starboard_moment
    :starboard => load.starboard_moment
  }
}

// The moment towards a side that puts her exactly at its limit, times the reading's divisor.
fn room(limits: Limits, reading: Reading, kilograms: Int, side: Side) -> i128 {
  buoyancy_sign(side) * reading.balance_point * kilograms + match side {
    :head => 100 * reading.moment_to_trim * limits.max_trim_by_head.units
    :stern => 100 * reading.moment_to_trim * limits.max_trim_by_stern.units
    :port | :starboard => reading.moment_to_heel * limits.max_list.units
  }
}
