// The part of a link that follows its `#`, which a browser sends to no server.
import codec
import crc
import ./code { code_of, read_code }
import ./draft { Draft }
import ./name { Name }

// A plate that someone wants served, and what they call it.
pub data Offer { name: Name, draft: Draft }

const opening = "plate="

// The checksum at the end keeps a link that's been cut or mistyped from opening some other plate.
pub fn write_link(offer: Offer) -> Text {
  claim result.size <= 230

  body = "{code_of(offer.draft)}.{codec.base64_url(offer.name)}"
  "{opening}{body}.{crc.crc32(0, body).hex(8)}"
}

// Whether this was meant as a link to a plate, however little of it is left.
pub fn is_link(fragment: Str) -> Bool {
  fragment.starts_with(opening) or (not fragment.is_empty() and opening.starts_with(fragment))
}

fn parts_of(fragment: [u8]) -> ([u8], [u8])? {
  (code, rest) = (try fragment.strip_prefix(opening)).cut('.')
  (code, (try rest).cut('.').0)
}

pub fn read_link(fragment: Str) -> Offer? {
  // Nothing is read but a whole link, just as it was written.
  claim if result is some(offer) { write_link(offer) == fragment }

  (code, encoded_name) = try parts_of(fragment)
  name_bytes = try codec.from_base64(encoded_name)
  offer = Offer { name: try Name.of(try name_bytes.utf8()), draft: try read_code(code) }
  if write_link(offer) == fragment { offer } else { none }
}

// Base64 has no dots, so a link comes apart where it was put together.
proof fn splits(fragment: [u8], code: [u8], name: [u8], sum: [u8]) {
  require fragment == opening.bytes + code + ".".bytes + name + ".".bytes + sum
  require not code.has('.') and not name.has('.')
  claim parts_of(fragment) == some((code, name))

  rest = name + ".".bytes + sum
  prove fragment.strip_prefix(opening) == some(code + ".".bytes + rest)
}

// A link opens the very plate that it was made from, under the same name.
pub proof fn reads_back(offer: Offer) {
  claim is_link(write_link(offer)) and read_link(write_link(offer)) == offer

  (word, name) = (code_of(offer.draft), codec.base64_url(offer.name))
  body = "{word}.{name}"
  sum = crc.crc32(0, body).hex(8)
  splits(write_link(offer), word, name, sum)
  code.reads_back(offer.draft)
}
