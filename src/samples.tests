// What the other tests start from.
import ./rates { Rates }

pub const example_map: [u8] = embed "../example/panel.txt"
pub const rates_json: [u8] = embed "../example/rates.json"

// The sample's JSON, with this value for `vat_percent`.
pub fn rates_json_with_vat(value: Str) -> List<u8> {
  rates_json.replace(`"kiln":`, "\"vat_percent\": {value}, \"kiln\":")
}

pub fn sample_rates() -> Rates { rates.parse(rates_json) }
