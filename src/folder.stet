// The files of one game night, which are in the working folder.
import io
import json { Json }
import ./mystery { Mystery }
import ./party { Party }
import ./wording

// Something that the host has to mend, in words for them.
pub data Mistake { message: Text }

pub fn read_mystery() -> Mystery {
  mystery = read_json<Mystery>("mystery.json")
  refuse_any("mystery.json", mystery.mistakes())
  mystery
}

pub fn read_party(mystery: Mystery) -> Party {
  party = read_json<Party>("party.json")
  refuse_any("party.json", party.mistakes(mystery))
  party
}

fn read_json<T: Json + Owned>(file: Path) -> T {
  json.decode_strict<T>(io.read(file)) catch json.Error(e) {
    fail Mistake { message: "{file.text()}: {e}" }
  }
}

pub fn refuse_any(source: Str, mistakes: [Text]) {
  if mistakes.is_empty() { return }
  fail Mistake { message: "{source} can't be used:\n{wording.bullets(mistakes).trim_end()}" }
}
