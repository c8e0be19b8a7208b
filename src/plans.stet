// The planned layout, which is read from CSV with a line for each well.
import csv
import ./mistakes { Mistake }
import ./problem { Problem }
import ./trays { Count, Shape, Well }

// The readings from `low` to `high`, both included.
pub data Range { low: F64, high: F64 }

// Reads LOW:HIGH, whose numbers are spelled as in a plan.
pub fn parse_range(text: Str) -> Range? {
  claim if result is some(range) { range.low <= range.high }

  (first, second) = text.cut(':')
  (low, high) = (try parse_end(first), try parse_end(try second))
  if low <= high { Range { low, high } } else { none }
}

fn parse_end(text: Str) -> F64? {
  number = text.trim_chars(padding)
  number.to_float() else number.bytes.to_inf_or_nan()
}

const padding = ascii_set(" \t")

// `sample` is empty for a well that's meant to stay empty. A well with a range is a control,
// unless the user has asked for it to be ignored.
pub data Slot { folder: Text, sample: Text, range: Range?, is_ignored: Bool = false }

// Once it's parsed, `slots` has every well of the shape.
pub type Plan {
  pub readonly shape: Shape,
  pub readonly tray_names: List<Text>,
  pub readonly slots: Map<Well, Slot>,
  pub readonly empty_range: Range?,  // What an empty well reads, if the user has said.
}
  claim @tray_names.all_distinct(name => name)
  claim every well, _ in @slots { @shape.has(well) }
  claim every well, slot in @slots { is_folder_of(slot.folder, @tray_names, well) }

// Whether this is the tray's name, a hyphen, and a spelling of the well.
spec fn is_folder_of(folder: Str, tray_names: [Text], well: Well) -> Bool {
  folder.cut_last('-') is (tray, some(name))
    and tray_names.get(well.tray) == tray
    and trays.parse_well(well.tray, name) == well
}

// No two wells share a folder, however their trays are named.
pub proof fn folders_differ(plan: Plan, one: Well, other: Well) {
  require plan.slots.has(one) and plan.slots.has(other) and one != other

  claim plan.slots[one].folder != plan.slots[other].folder
}

// Takes the sample out of a well, along with any range that it was to read in.
pub fn Plan.remove_sample(edit self, well: Well) {
  @slots[well].sample = ""
  @slots[well].range = none
}

// The mistakes that README.md says are tried, with each swap counted once.
pub spec fn Plan.is_plausible(self, mistake: Mistake) -> Bool {
  mistake.is_within(@shape) and match mistake {
    :as_planned | :backward(_) => true
    :skipped_row(tray, row) => any well, slot in @slots {
      well.tray == tray and well.row == row and slot.sample != ""
    }
    :swapped(first, second) => first < second
  }
}

pub fn Plan.mistakes_to_try(self) -> List<Mistake> {
  // It returns only plausible mistakes, and all of them.
  claim every mistake in result { @is_plausible(mistake) }
  claim every mistake: Mistake {
    if @is_plausible(mistake) { result.has(mistake) }
  }

  var loaded_rows = Set<(Size, Size)>()
  for well, slot in @slots {
    invariant every seen, its in @slots {
      _rest.has(seen) or its.sample == "" or loaded_rows.has((seen.tray, seen.row))
    }

    invariant every loaded in loaded_rows {
      any seen, its in @slots { (seen.tray, seen.row) == loaded and its.sample != "" }
    }

    if not slot.sample.is_empty() { _ = loaded_rows.add((well.tray, well.row)) }
  }

  mistakes.plausible(@shape, loaded_rows)
}

pub fn Plan.has_sample(self, well: Well) -> Bool {
  @slots.get(well) is some(slot) and not slot.sample.is_empty()
}

// Whether the mistake left no room for this well's sample. An empty well loses nothing by that.
pub fn Plan.is_never_loaded(self, mistake: Mistake, well: Well) -> Bool {
  claim if mistake.is_within(@shape) and @shape.has(well) {
    result
      == (@slots.get(well) is some(slot)
        and slot.sample != ""
        and every other: Well { not mistake.puts(@shape, well, other) })
  } by {
    mistakes.only_what_has_no_well_is_lost(mistake, @shape, well)
  }

  mistake.pushes_off(@shape, well) and @has_sample(well)
}

pub fn Plan.describe(self, mistake: Mistake) -> Text {
  match mistake {
    :as_planned => "loaded as planned"
    :backward(tray) => "tray {@tray_names[tray]} went in backward"
    :skipped_row(tray, row) =>
      "row {trays.row_letters(row)} of tray {@tray_names[tray]} was skipped"
    :swapped(first, second) => "trays {@tray_names[first]} and {@tray_names[second]} were swapped"
  }
}

data Line { tray: Text, well: Text, sample: Text, low: F64?, high: F64? }

Line is csv.Csv

// `ignored` has the folders of the controls that aren't to count.
pub fn parse(text: Str, empty_range: Range? = none, ignored: [Text] = []) -> Plan {
  claim if succeeds { identical(result.empty_range, empty_range) }

  // Just the wells that are named are ignored. Each name is a control's, and a control is left.
  claim if succeeds { result.ignores_just(ignored) }
  claim if succeeds {
    any _, slot in result.slots { slot.range is not none and not slot.is_ignored }
  }

  var plan = Plan {
    shape: Shape { trays: 1, rows: 1, columns: 1 },
    tray_names: [],
    slots: Map(),
    empty_range,
  }

  var reader = csv.named_reader(text, ',')
  reader.rename_columns(name => name.trim().lower_ascii())
  while reader.next() {
    line = reader.decode<Line>(csv.RecordOptions { trim_cells: true })
    plan.add(line) catch e { fail Problem("line {reader.line}: {e.message}") }
  }

  if plan.slots.all((_, slot) => slot.range is none) {
    fail Problem("no well has a low and a high, so there's no control")
  }

  plan.check_no_well_is_left_out()
  for at, folder in ignored {
    invariant plan.ignores_just(ignored[..at])

    plan.ignore(folder)
  }

  if plan.slots.all((_, slot) => slot.range is none or slot.is_ignored) {
    fail Problem("every well that has a low and a high is ignored, so there's no control")
  }

  plan
}

spec fn Plan.ignores_just(self, folders: [Text]) -> Bool {
  (every _, slot in @slots { slot.is_ignored == folders.has(slot.folder) })
    and every folder in folders {
      any _, slot in @slots { slot.folder == folder and slot.range is not none }
    }
}

fn Plan.ignore(edit self, folder: Str) {
  well = @well_of(folder) else fail Problem("there's no well \"{folder}\" to ignore")
  if @slots[well].range is none {
    fail Problem("{folder} has no low and high, so it isn't a control to ignore")
  }

  @slots[well].is_ignored = true
}

// Returns the well whose folder is spelled just like this.
fn Plan.well_of(self, folder: Str) -> Well? {
  (tray, name) = folder.cut_last('-')
  well = try trays.parse_well(try @tray_names.find(tray), try name)
  if @slots.get(well) is some(slot) and slot.folder == folder { well } else { none }
}

// Adds a well, and grows the shape to hold it.
fn Plan.add(edit self, line: Line) {
  if not is_tray_name(line.tray) {
    fail Problem("a tray's name can't be empty, or have a slash or a control character")
  }

  if not is_printable(line.sample) {
    fail Problem("a sample's name can't have a control character")
  }

  _ = @tray_names.push_unique(line.tray)
  tray = @tray_names.find(line.tray) else panic("the tray was just added")
  well = trays.parse_well(tray, line.well) else fail Problem("expected a well such as B07")
  folder = "{line.tray}-{line.well}"
  if @slots.has(well) { fail Problem("{folder} is listed twice") }

  range: Range? = match (line.low, line.high) {
    (none, none) => none
    (some(low), some(high)) if low <= high => Range { low, high }
    else => fail Problem("a control needs both a low and a high, with the low no higher")
  }

  @slots[well] = Slot { folder, sample: line.sample, range }
  @shape = Shape {
    trays: Count(@tray_names.size),
    rows: max(@shape.rows, Count(well.row + 1)),
    columns: max(@shape.columns, Count(well.column + 1)),
  }
}

// If some plan could give a well's folder this name, returns that well's tray.
pub fn tray_of(folder: Str) -> Str? {
  (tray, well) = folder.cut_last('-')
  _ = try trays.parse_well(0, try well)

  // A plan's cells are read without their padding.
  if is_tray_name(tray) and tray == tray.trim_chars(padding) { tray } else { none }
}

fn is_tray_name(name: Str) -> Bool {
  not name.is_empty() and not name.has('/') and is_printable(name)
}

fn is_printable(name: Str) -> Bool { not name.char_list().any(char => char.is_unsafe_to_print()) }

// This stops at the first gap, as a typo can make the shape far too large to list.
fn Plan.check_no_well_is_left_out(self) {
  for tray, name in @tray_names {
    for row in 0..@shape.rows {
      for column in 0..@shape.columns {
        if @slots.has(Well { tray, row, column }) { continue }
        well = "{trays.row_letters(row)}{column + 1}"
        size = "{@shape.rows} by {@shape.columns}"
        fail Problem("tray {name} has no line for {well}, and each tray needs all {size} wells")
      }
    }
  }
}
