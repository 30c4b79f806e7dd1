// What several modules' tests start from.
import json
import ./mystery { Mystery }
import ./party { Party }

pub const marrow_json: [u8] = embed "../example/mystery.json"
pub const family_json: [u8] = embed "../example/party.json"

pub fn marrow() -> Mystery {
  json.decode_strict<Mystery>(marrow_json) catch _ { panic("the example is valid") }
}

pub fn family() -> Party {
  json.decode_strict<Party>(family_json) catch _ { panic("the example is valid") }
}

pub fn ids(words: Str) -> Set<Text> { Set.of(words.words().map(word => "{word}")) }
