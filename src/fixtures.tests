// What the tests of several modules share.
import json
import ./description { Description }
import ./suite { Suite }

pub const example: [u8] = embed "../examples/chemistry.json"

pub fn suite_of(text: [u8]) -> Suite { json.decode_strict<Description>(text).to_suite() }
