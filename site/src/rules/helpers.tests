import ./notation { read_plate }
import ./plate { Plate }

pub fn plate_of(text: Str) -> Plate {
  read_plate(text) else panic("the test's plate is misspelled")
}
