import ../rules/helpers { plate_of }
import ../rules/turn { stages }

const held = Grip { ring: 0, turned: 1.3 }

fn beats_for(plate: Plate) -> List<Beat> {
  beats_of_turn(plate, held, stages(plate, held.twist() else panic("the grip is a notch round")))
}

test "each meal in a chain gets its slurp and its slide" {
  beats = beats_for(plate_of("A . B . . . . .\n│ B> . . . . . .\nA< ┘ . . . . . └"))
  expect beats.map(beat => beat.act) == [:spin(0, 1.3, 1.0), :slurp, :slide, :slurp, :slide]
}

test "a refused twist is rewound to the plate that it started from" {
  plate = plate_of("A . B C . . . .\n│ . └ . . . . .\n─ A< ┘ . . . . └")
  beats = beats_for(plate)
  expect beats[1..].map(beat => beat.act)
    == [:slurp, :slide, :kiss, :slide, :slurp, :spin(0, 1.0, 0.0)]
  expect beats[4].scene(plate.seats, 0.25).motion == :sliding(0.75)
  expect beats[beats.size - 1].scene(plate.seats, 1.0).plate == plate
}
