import random

// Pink noise has the same power in every octave, so a boom stands out in it. This is Paul Kellet's
// recipe, which adds up three leaky sums of white noise.
pub fn pink(sample_count: Size) -> List<F32> {
  var source = random.new(1)
  var low = 0.0, middle = 0.0, high = 0.0
  List.filled_by(sample_count, _ => {
    white = source.float() * 2.0 - 1.0
    low = 0.99765 * low + 0.099046 * white
    middle = 0.963 * middle + 0.2965164 * white
    high = 0.57 * high + 1.0526913 * white
    F32((low + middle + high + 0.1848 * white) * 0.04)
  })
}

test "the noise can be heard, and is far from full volume" {
  samples = pink(48000)
  expect samples.any(it => it.abs() > 0.1) and samples.all(it => it.abs() < 0.5)
}
