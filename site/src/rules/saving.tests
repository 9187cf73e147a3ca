import ./helpers { is_hatched }
import ./rooms { cut_at }

fn saved_earlier(measurement: Measurement) -> ProjectV1 {
  ProjectV1 { measurement, bank: Project().bank, range: Project().range }
}

test "a project that was saved with no scatter still opens" {
  (before, some(after)) = json.encode(saved_earlier(sample.small_room)).cut_text(`,"scatter":`)
    else panic("it has a scatter")
  expect json.try_decode<Project>("{before}{after.cut('}').1 else ""}") == Project()
}

test "a project that was saved with no extent opens, and its ends go by the nearest point" {
  (end, is_cut) = each((98.0, false), (100.0, true), (10000.0, true), (10100.0, false))
  project = saved_earlier(cut_at(end, each(true, false), 4, 20.0, -6.0))
  (before, some(after)) = json.encode(project).cut_text(`,"extent":`) else panic("it has an extent")
  opened = json.decode<Project>("{before}{after.cut('}').1 else ""}")
  expect opened.measurement().extent is none and is_hatched(opened, end) == is_cut
}
