// A turn is shown as a list of beats, which are played one after another.
import ../picture/point { blend }
import ../picture/scene { Scene, eased }
import ../rules/noodle { follow, is_served }
import ../rules/plate { Plate, slice_count }
import ../rules/tile { Diner }
import ../rules/turn { is_tangled }
import ./grip { Grip }

pub type Act = spin(ring: Size, from: F64, to: F64) | slurp | slide | kiss

pub data Beat {
  plate: Plate,
  act: Act,
  seconds: F64,
  is_rewinding: Bool = false,
  // Whether the ring that's lit stays so while this plays.
  shows_light: Bool = false,
}

pub fn spin(plate: Plate, ring: Size, from: F64, to: F64) -> Beat {
  Beat { plate, act: :spin(ring, from, to), seconds: 0.1 + 0.13 * (to - from).abs() }
}

// The ring goes home by the shorter way round.
pub fn spring_back(plate: Plate, grip: Grip) -> Beat {
  laps = (grip.turned / F64(slice_count)).round()
  spin(plate, grip.ring, grip.turned, laps * F64(slice_count))
}

// A new plate gives each of its rings a little shake, which shows that they turn.
pub fn beats_of_arrival(plate: Plate) -> List<Beat> {
  var beats = List<Beat>()
  for ring in reverse 0..plate.ring_count() {
    lean = if ring % 2 == 0 { 0.2 } else { -0.2 }
    beats.extend([spin(plate, ring, 0.0, lean), spin(plate, ring, lean, 0.0)])
  }

  beats
}

fn slurp(plate: Plate) -> Beat {
  var longest = 0
  for seat in 0..slice_count {
    if is_served(plate, seat) { longest = max(longest, follow(plate, seat).steps.size) }
  }

  Beat { plate, act: :slurp, seconds: 0.6 + 0.07 * F64(longest) }
}

// A twist that's refused is played as far as the kiss, so the player sees why, and then rewound.
pub fn beats_of_turn(before: Plate, grip: Grip, stages: [Plate]) -> List<Beat> {
  settled = Grip { ..grip, turned: F64(grip.nearest_notch()) }
  meals = stages[..stages.size - 1].flat_map(plate => [
    slurp(plate),
    Beat { plate, act: :slide, seconds: 0.6 },
  ])
  beats = [spin(before, grip.ring, grip.turned, settled.turned)] + meals
  last = stages[stages.size - 1]
  if not is_tangled(last) { return beats }

  rewind = meals.reversed().map(beat => Beat { ..beat, seconds: 0.25, is_rewinding: true })
  beats + [Beat { plate: last, act: :kiss, seconds: 1.6 }] + rewind + [spring_back(before, settled)]
}

pub fn Beat.scene(self, party: [Diner?], progress: F64) -> Scene {
  scene = Scene { plate: @plate, party }
  done = if @is_rewinding { 1.0 - progress } else { progress }
  match @act {
    :spin(ring, from, to) => scene.turned(ring, blend(from, to, eased(done)))
    :slurp => Scene { ..scene, motion: :slurping(done) }
    :slide => Scene { ..scene, motion: :sliding(done) }
    :kiss => Scene { ..scene, motion: :kissing(done) }
  }
}
