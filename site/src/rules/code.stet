// A draft as a short word. Each plate has just one, so it also says which plate is which.
import codec
import ./draft { Draft, ingredients }
import ./plate { Plate, slice_count }
import ./tile { Diner, Tile }

const sitters: List<Diner?> = [none, Diner.alba, Diner.basil, Diner.cleo, Diner.dino]

fn byte_for<T: Equal>(choices: [T], choice: T) -> u8 {
  u8(choices.find(choice) else panic("a draft has only what the kitchen offers"))
}

// There's a byte for each seat, and then one for each tile, ring by ring from the center.
spec fn spells(bytes: [u8], plate: Plate) -> Bool {
  bytes.size == slice_count * (plate.ring_count() + 1)
    and (every seat in 0..slice_count { sitters.get(bytes[seat]) == some(plate.seats[seat]) })
    and every at in slice_count..bytes.size {
      ingredients.get(bytes[at]) == plate.slices[at % slice_count][at / slice_count - 1]
    }
}

fn packed(plate: Plate) -> List<u8> {
  claim spells(result, plate)

  List.filled_by(slice_count * (plate.ring_count() + 1), at => {
    if at < slice_count { return byte_for(sitters, plate.seats[at]) }
    byte_for(ingredients, plate.slices[at % slice_count][at / slice_count - 1])
  })
}

fn unpacked(bytes: [u8]) -> Plate? {
  claim every plate: Plate {
    if spells(bytes, plate) { result == plate }
  }

  if bytes.size < slice_count or bytes.size % slice_count != 0 { return none }
  if bytes[..slice_count].any(byte => byte >= sitters.size) { return none }
  if bytes[slice_count..].any(byte => byte >= ingredients.size) { return none }

  seats = List.filled_by(slice_count, slice => sitters[bytes[slice]])
  slices = List.filled_by(slice_count, slice => {
    List.filled_by(
      bytes.size / slice_count - 1,
      ring => ingredients[bytes[(ring + 1) * slice_count + slice]],
    )
  })

  Plate { slices, seats }
}

pub fn code_of(draft: Draft) -> Text { codec.base64_url(packed(draft.plate)) }

pub fn read_code(code: [u8]) -> Draft? {
  claim if result is some(draft) { code_of(draft).bytes == code }

  draft = try Draft.of(try unpacked(try codec.from_base64(code)))
  if code_of(draft).bytes == code { draft } else { none }
}

pub proof fn reads_back(draft: Draft) { claim read_code(code_of(draft)) == draft }
