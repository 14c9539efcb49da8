import ./helpers { draft_of, pair, solo }
import ./menu { dishes }
import ./name { name_from }

const sample = write_link(Offer { name: "Zoë & <b>Al</b> #1? 🍝", draft: draft_of(pair) })

// A link with a checksum that's right, whatever it holds.
fn forged(plate: [u8], name: [u8]) -> Text {
  body = "{codec.base64_url(plate)}.{codec.base64_url(name)}"
  "plate={body}.{crc.crc32(0, body).hex(8)}"
}

test "links that have been sent keep their meaning" {
  expect read_link("plate=AQAAAAAAAAAAAAAACgAAAAICAQICAgIC.U29sbw.82bf4c21")
    == Offer { name: "Solo", draft: draft_of(solo) }
  expect read_link("plate=AQACAAMAAAQJAAoPFBkAAAECAwQFBgcI.QWxs.b15e8d49")?.draft == draft_of("""
    A  .  B  .  C  .  .  D
    │  ─  ┘  └  ┐  ┌  ┼  Z
    S  .  A^ B> Cv D< .  .
    """)
}

test "any dish with any name comes back from a link that needs no escaping" (
  choice: u8,
  typed: Text,
) {
  draft = Draft.of(dishes[Int(choice) % dishes.size].puzzle.plate) else panic("it's no draft")
  offer = Offer { name: name_from(typed), draft }
  link = write_link(offer)
  expect read_link(link) == offer
  expect link.bytes.all(c => c is 'a'..='z' | 'A'..='Z' | '0'..='9' | '-' | '_' | '.' | '=')
}

test "a link that's cut short, or has any one character changed, is noticed and not read" {
  for at in 1..sample.size {
    expect is_link(sample[..at]) and read_link(sample[..at]) is none
    for other in ["A", "B", "0", "."] {
      changed = sample[..at] + other + sample[at + 1..]
      expect changed == sample or read_link(changed) is none
    }
  }

  expect not is_link("") and not is_link("top")
}

test "a forged link holds only what the kitchen could have made" {
  seats: List<u8> = [1, 0, 0, 0, 0, 0, 0, 0]
  ring = List.filled(8, u8(0))
  expect read_link(forged(seats + ring + ring, "Fine")) is not none
  for plate in [
    [],
    seats + ring,
    seats + ring + ring + [0],
    seats + List.filled(5 * 8, u8(0)),
    List.filled(8, u8(1)) + ring + ring,
    List.filled(8, u8(5)) + ring + ring,
    seats + ring + List.filled(8, u8(10)),
    seats + ring + List.filled(8, u8(26)),
  ] {
    expect read_link(forged(plate, "Fine")) is none
  }

  for name in ["", " Fine", "x".repeat(31)] {
    expect read_link(forged(seats + ring + ring, name)) is none
  }

  expect read_link(forged(seats + ring + ring, [0xff])) is none
}
