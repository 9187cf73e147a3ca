import ./rules/filter { Filter }

// A filter is colored by its pitch, from red in the bass to violet in the treble, so it keeps its
// color when others are deleted.
pub fn hue(filter: Filter) -> Int { (330 + filter.center() * 3 / 4) % 360 }
