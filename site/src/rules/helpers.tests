import codec
import sha256
import ./draft { Draft }
import ./menu { dishes }
import ./notation { read_plate, write_plate }
import ./plate { Plate }

pub fn plate_of(text: Str) -> Plate {
  read_plate(text) else panic("the test's plate is misspelled")
}

// Stands for texts that are too long to write out in a test.
pub fn fingerprint(texts: [Text]) -> Text { codec.hex(sha256.sha256(texts.join("\n"))[..8]) }

pub fn draft_of(text: Str) -> Draft {
  Draft.of(plate_of(text)) else panic("the kitchen couldn't make the test's plate")
}

pub const solo = """
  A  .  .  .  .  .  .  .
  ─  ─  │  ─  ─  ─  ─  ─
  .  .  .  .  A^ .  .  .
  """

pub const pair = """
  A  .  .  .  B  .  .  .
  ─  ─  │  ─  ─  ─  ─  ─
  .  A^ .  .  .  .  B^ .
  """

pub const bare = solo.replace("─", ".")

// Its par is 6. Tasting it takes long enough for a test to act meanwhile, and under three seconds.
pub const slow_to_taste = write_plate(dishes[14].puzzle.plate)
