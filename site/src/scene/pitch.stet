// The note that a cable sounds.

// In kilograms a meter. It's chosen to put the frames' cables around middle C.
const cable_density = 0.00004

// These are semitones above C. Any notes of a pentatonic scale sound well together.
const scale = [0.0, 2.0, 4.0, 7.0, 9.0, 12.0]
const middle_c = 261.63

// A real string's frequency, in hertz, moved to the nearest note of the scale.
pub fn pitch(tension: F64, length: F64) -> F64 {
  exact = ((tension / cable_density).sqrt() / (2.0 * length)).clamp(65.0, 2100.0)
  semitones = 12.0 * (exact / middle_c).log2()
  within_octave = semitones.floor_mod(12.0)
  note = scale.min_by(step => (step - within_octave).abs()) else panic("the scale has notes")
  middle_c * ((semitones - within_octave + note) / 12.0).exp2()
}

// The exact frequency here is 450 Hz, and A is nearest.
expect pitch(129.6, 2.0).is_near(440.0, 0.1)

// Four times the tension, or half the length, is an octave higher.
expect pitch(4.0 * 129.6, 2.0).is_near(880.0, 0.1)
expect pitch(129.6, 1.0).is_near(880.0, 0.1)
