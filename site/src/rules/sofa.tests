import ./bank { Bank }
import ./filter { Filter }
import ./grid { flat, point_count, point_nearest }
import ./helpers { bank_of, seat, seats_of }
import ./measurement { Measurement, Smoothing }
import ./project { DipWidth, Project, most_boosted }
import ./seats { Seats }
import ./target { Preset }

const the_cut = Filter { hertz: 60.0, gain: -6.0, q: 2.0 }

fn seated(tables: [Measurement]) -> Project {
  var project = Project()
  project.load(tables[0])
  Project { ..project, seats: seats_of(tables) }
}

fn lettered(letters: Str) -> Project { seated(letters.words().list().map(it => seat(it))) }

// The average's error, and then each seat's.
fn errors(project: Project, filters: [Filter] = []) -> List<F64> {
  project.sofa().fits().map(it => it.rms(bank_of(filters).curve()).round_to(2))
}

fn after_all_suggestions(take project: Project) -> Bank {
  project.take_all_suggestions()
  project.bank
}

test "each seat is scored at its own level, whatever its loudness or its place in the list" {
  b = each(seat("B"), seat("20 75 / 40 75 / 60 81 / 90 75 / 20000 75"))
  expect errors(seated([seat("A"), b])) == [1.81, 2.41, 1.21]
  expect errors(seated([seat("A"), b]), filters: [the_cut]) == [0.60, 1.12, 0.45]
  expect errors(seated([b, seat("A")])) == [1.81, 1.21, 2.41]
  expect errors(seated([b, seat("A")]), filters: [the_cut]) == [0.60, 0.45, 1.12]
}

test "the smoothing and the target apply to each seat" {
  project = Project { ..lettered("A B"), smoothing: :third, target: Preset.warm.target() }
  expect errors(project) == [2.20, 2.38, 2.14]
  expect errors(project, filters: [the_cut]) == [2.69, 2.55, 2.90]
}

test "a seat is scored only where the average is" {
  expect errors(lettered("A G")) == [2.83, 3.78, 1.89]
}

// The first seat's median is 85 dB, though it's at 75 dB wherever the second was measured.
test "a seat's target is set by all of its own table" {
  expect errors(seated([seat("20 75 / 300 75 / 310 85 / 20000 85"), seat("20 70 / 200 70")]))
    == [0.0, 10.0, 0.0]
}

test "one seat's null is hatched and isn't boosted, though the average hides it" {
  null = point_nearest(200.0)
  smoothing = each(Smoothing.all)
  expect 4000 <= after_all_suggestions(Project { ..lettered("E"), smoothing }).curve()[null] <= 6000
  project = Project { ..lettered(each("E F", "F E")), smoothing }
  expect project.narrow_dips().any(it => it.has(null))
  expect after_all_suggestions(project).curve()[null] <= 100
}

test "a seat's null counts even where another seat wasn't measured" {
  project = seated([seat("F"), seat("400 75 / 20000 75")])
  expect project.narrow_dips().any(it => it.has(point_nearest(200.0)))
  boost = bank_of([Filter { hertz: 200.0, gain: 4.0, q: 1.41 }]).curve()
  expect most_boosted(project.dip_bottoms(), boost) is some(dip) and dip.lift > 3950
}

// Each seat has a wide dip, and the two overlap just at 200 Hz.
test "a narrow dip that only the average has is hatched" {
  tables = [
    seat("20 75 / 100 75 / 102 63 / 205 63 / 208 75 / 20000 75"),
    seat("20 75 / 192 75 / 195 63 / 400 63 / 406 75 / 20000 75"),
  ]

  for table in tables { expect seated([table]).narrow_dips().is_empty() }
  expect seated(tables).narrow_dips().any(it => it.has(point_nearest(200.0)))
  expect after_all_suggestions(seated(tables)).curve()[point_nearest(200.0)] <= 100
}

// A seat in a room that has a boom and a valley. Each field is scaled to a size that a room might
// give it.
data Spot { start: u8, boom: u8, boom_place: u8, valley: u8, null: u8?, loudness: i8 }

fn Spot.table(self) -> Measurement {
  (boom, null) = (55 + Int(@boom_place) % 16, 300 + 2 * Int(@null else 0))
  (top, floor) = (72.0 + F64(@boom) / 16.0, 76.0 - F64(@valley) / 32.0)
  var rows: List<(Int, F64)> = [
    (20 + Int(@start) % 16, 75.0), (40, 75.0), (boom, top), (95, 75.0), (200, 75.0), (280, floor),
    (880, floor), (1200, 75.0), (20000, 75.0),
  ]

  if @null is not none {
    rows += [(null - 12, floor), (null, floor - 9.0), (null + 12, floor)]
  }

  seat(rows.map(((hertz, level)) => "{hertz} {level + F64(@loudness)}").join(" / "))
}

test "what a seat has hatched alone is hatched among the others, and no suggestion lifts it" (
  spots: [Spot; 3],
  smoothing: Smoothing,
  dip_width: DipWidth,
) {
  project = Project { ..seated(spots.map(it => it.table())), smoothing, dip_width, bank: Bank(2) }
  (hatched, bottoms) = (project.narrow_dips(), project.dip_bottoms())
  curve = after_all_suggestions(project).curve()
  for spot in spots {
    alone = Project { ..project, seats: Seats(spot.table()) }
    for dip in alone.narrow_dips() {
      expect hatched.any(it => it.has(dip.first) and it.has(dip.last))
    }

    for point, is_bottom in alone.dip_bottoms() {
      if is_bottom { expect bottoms[point] and curve[point] <= 100 }
    }
  }
}
