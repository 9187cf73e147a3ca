// Finds the narrow dip that the list lifts the most, so that the owner can be warned of it.
import ./grid { Curve, Level, Marks, Point, point_count }
import ./spill { max_spill }

pub data BoostedDip { bottom: Point, lift: Level }

// The hatched dip that the owner is warned of, where `curve` is the list's.
pub fn most_boosted(bottoms: Marks, curve: Curve) -> BoostedDip? {
  // There's one just when the list lifts a bottom by more than 0.1 dB.
  claim (result is none) == (every point in 0..point_count {
    if bottoms[point] { curve[point] <= 100 }
  })

  claim if result is some(dip) {
    bottoms[dip.bottom] and dip.lift == curve[dip.bottom] and dip.lift > 100
  }

  // It has the greatest lift, and on a tie the lowest frequency.
  claim if result is some(dip) {
    every point in 0..point_count {
      if bottoms[point] {
        curve[point] < dip.lift or (curve[point] == dip.lift and point >= dip.bottom)
      }
    }
  }

  var worst: BoostedDip? = none
  for point, lift in curve {
    if bottoms[point] and lift > (worst?.lift else max_spill) {
      worst = BoostedDip { bottom: point, lift }
    }
  }

  worst
}
