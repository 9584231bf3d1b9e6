// The jobs in examples/, for every test that starts from one.
import json
import ./job { Job }

pub const coaster_bytes: [u8] = embed "../examples/coaster.json"
const bulk_carrier_bytes: [u8] = embed "../examples/bulk_carrier.json"
const in_ballast_bytes: [u8] = embed "../examples/bulk_carrier_in_ballast.json"
const wing_tanks_bytes: [u8] = embed "../examples/wing_tanks.json"
const tight_berth_bytes: [u8] = embed "../examples/tight_berth.json"

pub fn coaster_json() -> Text { coaster_bytes.utf8_lossy() }

pub fn coaster() -> Job { json.decode_strict<Job>(coaster_bytes) }

pub fn bulk_carrier() -> Job { json.decode_strict<Job>(bulk_carrier_bytes) }

pub fn in_ballast() -> Job { json.decode_strict<Job>(in_ballast_bytes) }

pub fn wing_tanks() -> Job { json.decode_strict<Job>(wing_tanks_bytes) }

pub fn tight_berth() -> Job { json.decode_strict<Job>(tight_berth_bytes) }
