// What the other tests start from.
import ./rates { Rates }

pub const example_map: [u8] = embed "../example/panel.txt"
pub const rates_json: [u8] = embed "../example/rates.json"

pub fn sample_rates() -> Rates { rates.parse(rates_json) }
