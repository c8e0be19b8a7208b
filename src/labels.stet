// A folder's label files: its own, and the old ones that corrections have kept.

// Labels and readings are read without a byte-order mark, or any space around them.
pub fn without_padding(text: Str) -> Text { text.trim_prefix("\u{feff}").trim() }

// What a correction saves always counts, even for a sample whose name begins like padding.
pub fn says(contents: Str, label: Str) -> Bool {
  without_padding(contents) == label or contents == "{label}\n"
}

expect says(each("Pt", "Pt\n", "\u{feff} Pt\r\n"), "Pt") and says("\u{feff}Pt\n", "\u{feff}Pt")
expect not says(each("", "pt", "Pt2", "Pt\nPt\n"), "Pt") and not says("Pt", "")

pub fn label_name(folder: Str) -> Text { "{folder}.label" }

pub fn old_label_name(folder: Str, number: Int) -> Text { "{label_name(folder)}.before-{number}" }

// If this is the name of an old label, returns the number of the correction that kept it.
pub fn kept_by(file: Str) -> Int? {
  (label, ending) = file.cut_last('.')
  if not label.ends_with(".label") { return none }
  (try (try ending).strip_prefix("before-")).to_int()
}

expect kept_by(old_label_name(each("T1-A1", "a.label.before-2.b-A1"), 12)) == 12
expect kept_by(each("T1-A1.label", "notes.before-1", "T1-A1.label.before-x", "spectrum")) is none

pub fn has_old_label(files: [Text]) -> Bool { files.any(file => kept_by(file) is not none) }

// An old label's name tells which correction kept it, and which folder it was in.
pub proof fn old_labels_read_back(folder: Str, other: Str, number: Int) {
  claim kept_by(old_label_name(folder, number)) == number
  claim if old_label_name(folder, number) == old_label_name(other, number) { folder == other }
}
