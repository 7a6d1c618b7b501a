// Values that the tests of several modules share.
import json
import ./wording { Tables, TablesFile }

pub const gsm_json: [u8] = embed "../tables/gsm.json"

pub fn gsm_tables() -> Tables { Tables.new(json.decode<TablesFile>(gsm_json)) }
