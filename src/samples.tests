// What the other tests start from.
import ./rates { Rates }
import ./rates_file

pub const example_map: [u8] = embed "../example/panel.txt"
pub const rates_json: [u8] = embed "../example/rates.json"

// The sample's JSON, with this value for `vat_percent`.
pub fn rates_json_with_vat(value: Str) -> List<u8> {
  rates_json.replace(`"kiln":`, "\"vat_percent\": {value}, \"kiln\":")
}

// A name with each accent in one character with its letter, and then with each stored after it.
pub const camelia: [Str; 2] = ["cam\u{e9}lia", "came\u{301}lia"]
pub const dessalinizacao: [Str; 2] = ["dessaliniza\u{e7}\u{e3}o", "dessalinizac\u{327}a\u{303}o"]

pub fn sample_rates() -> Rates { rates_file.parse(rates_json) }

// The sample's rates, read after one edit to their JSON.
pub fn rates_with(from: Str, to: Str) -> Rates { rates_file.parse(rates_json.replace(from, to)) }
