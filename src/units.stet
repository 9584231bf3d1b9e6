// The quantities that the library works in. Each is exact to three decimal places.
//
// The ranges are far beyond any ship. They're here so that the exact arithmetic can't overflow.

pub type Tonnes = Decimal(3)
pub type Metres = Decimal(3)
pub type Degrees = Decimal(3)
pub type TonneMetres = Decimal(3)

pub type Weight = Tonnes where 0 < it <= 10_000_000

// A distance from midships, positive forward, or from the centreline, positive to starboard.
pub type Position = Metres where -1_000 <= it <= 1_000

pub type Length = Metres where 0 <= it <= 1_000

// The moment that it takes to tip the ship by one unit.
pub type Resistance = TonneMetres where 0 < it <= 10_000_000

pub type Heel = Degrees where 0 <= it <= 90
