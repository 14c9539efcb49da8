// All that the painter needs to know about one frame.
import ../rules/plate { Plate }
import ../rules/tile { Diner }

pub data Scene {
  plate: Plate,
  // Who sits where, including those who've eaten.
  party: List<Diner?>,
}
