// The names of a folder's label files: its own, and the old ones that corrections have kept.

pub fn label_name(folder: Str) -> Text { "{folder}.label" }

pub fn old_label_name(folder: Str, number: Int) -> Text { "{label_name(folder)}.before-{number}" }

// If this is the name of an old label, returns the number of the correction that kept it.
pub fn kept_by(file: Str) -> Int? {
  (label, ending) = file.cut_last('.')
  if not label.ends_with(".label") { return none }
  (try (try ending).strip_prefix("before-")).to_int()
}

expect kept_by(old_label_name(each("T1-A1", "a.label.before-2.b-A1"), 12)) == 12
expect kept_by(each("T1-A1.label", "notes.before-1", "T1-A1.label.before-x", "spectrum")) is none

// An old label's name tells which correction kept it, and which folder it was in.
pub proof fn old_labels_read_back(folder: Str, other: Str, number: Int) {
  claim kept_by(old_label_name(folder, number)) == number
  claim if old_label_name(folder, number) == old_label_name(other, number) { folder == other }
}
