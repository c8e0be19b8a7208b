const header = "tray,well,sample,low,high\n"

test "lines may come in any order, from a spreadsheet, with other columns" {
  plan =
    parse("\u{feff}Tray,Well,Sample,Low,High,Note\r\nP-1,B1,,,,spare\r\nP-1,A1, Pt ,4,5e0,\r\n")
  first = Well { tray: 0, row: 0, column: 0 }
  expect plan.shape == Shape { trays: 1, rows: 2, columns: 1 }
  expect plan.slots[first]
    == Slot { folder: "P-1-A1", sample: "Pt", range: Range { low: 4.0, high: 5.0 } }
  expect plan.slots[Well { ..first, row: 1 }] == Slot { folder: "P-1-B1", sample: "", range: none }
  expect plan.mistakes_to_try().map(mistake => plan.describe(mistake))
    == ["loaded as planned", "tray P-1 went in backward", "row A of tray P-1 was skipped"]
}

fn refusal(lines: Str, ignored: [Text] = []) -> Text {
  _ = parse("{header}{lines}", none, ignored) catch e {
    return if e is Problem(p) { p.message } else { "{e}" }
  }

  "accepted"
}

expect refusal(each("", "T,A1,a,,")) == "no well has a low and a high, so there's no control"
expect refusal("T,A1,a,1,2\nT,A01,b,,") == "line 3: T-A01 is listed twice"
expect refusal("T,1A,a,1,2") == "line 2: expected a well such as B07"
expect refusal("T,A1,\"a\nb\",1,2") == "line 2: a sample's name can't have a control character"

expect refusal(each("../T,A1,a,1,2", ",A1,a,1,2"))
  == "line 2: a tray's name can't be empty, or have a slash or a control character"

expect refusal(each("T,A1,a,2,1", "T,A1,a,1,", "T,A1,a,,1", "T,A1,a,nan,1"))
  == "line 2: a control needs both a low and a high, with the low no higher"

expect refusal("T,A1,a,1,2\nT,A2,b,,\nU,A1,c,,")
  == "tray U has no line for A2, and each tray needs all 1 by 2 wells"

expect refusal("T,A99999999999,a,1,2")
  == "tray T has no line for A1, and each tray needs all 1 by 99999999999 wells"

expect parse("{header}T,A1,a,x,2") fails csv.RecordError { .. }
expect refusal("T,A1,a,-inf,2") == "accepted"  // A range may be open at one end.
expect parse("tray,well,sample,low,hihg\nT,A1,a,1,2") fails csv.RecordError { .. }

test "a damaged plan is refused, or has every well" (position: u16, byte: u8) {
  var text = concat([header, "T,A1,a,1,2\nT,A2,,,\nU,A1,b,,\nU,A2,c,-1,1e3\n"])
  text[Int(position) % text.size] = byte
  plan = parse(text.utf8_lossy()) catch _ { return }
  expect Set.of(plan.slots.keys()) == Set.of(plan.shape.wells())
}

test "a tray whose name looks like a folder's doesn't share that folder" {
  plan = parse("{header}T,A1,a,1,2\nT-A1,A1,b,,\nT-,A01,c,,")
  expect plan.slots.values().map(slot => copy slot.folder) == ["T-A1", "T-A1-A1", "T--A01"]
}

expect parse_range("-0.5:.5") == Range { low: -0.5, high: 0.5 }
expect parse_range(each("", ":", "1", "0:1:2", "0,1", "0.5:-0.5")) is none

const numbers = "0|-1|+1|.5|5.|1E3|1e-999| 2\t|inf|-inf|+Infinity"
const not_numbers = "|nan|1e999|x|1_0|0x1|--1|1 1|\u{a0}1"

test "a range's ends are read just as a plan's are" {
  spellings = numbers.split('|').list() + not_numbers.split('|').list()
  (low, high) = (spellings[each(0..spellings.size)], spellings[each(0..spellings.size)])
  in_plan = parse("{header}T,A1,a,{low},{high}").slots.values()[0].range catch _ { none }
  expect parse_range("{low}:{high}") == in_plan
}

const three_controls = "T,A1,a,1,2\nT,A02,,0,0\nT-A1,A1,b,,\nT-A1,A2,c,1,2"

test "just the controls that are named are ignored, however often" {
  plan = parse("{header}{three_controls}", none, ["T-A1-A2", "T-A02", "T-A1-A2"])
  expect plan.slots.values().map(slot => slot.is_ignored) == [false, true, false, true]
}

test "a control to ignore has to be spelled as its folder is" {
  name = each("T-A2", "T-A01", "t-a1", "A1", "T", "T-", "T-B1", "U-A1", " T-A1", "T-A1/", "")
  expect refusal(three_controls, ["T-A1", name]) == "there's no well \"{name}\" to ignore"
}

expect refusal(three_controls, ["T-A1-A1"])
  == "T-A1-A1 has no low and high, so it isn't a control to ignore"

expect refusal(three_controls, ["T-A1", "T-A02", "T-A1-A2"])
  == "every well that has a low and a high is ignored, so there's no control"

expect refusal(three_controls, ["T-A1", "T-A1", "T-A1"]) == "accepted"

test "a folder has a tray just if a plan can spell that tray" (drawn: Text) {
  tray = each("{drawn}", " T", "T ", "T\u{a0}", "\u{feff}T", "T\u{202e}", "a,\"b\"")
  line = "\"{tray.replace("\"", "\"\"")}\",A1,a,1,2"
  is_spelled = (parse("{header}{line}").tray_names == [tray]) catch _ { false }
  expect tray_of("{tray}-A1") == if is_spelled { some(tray[..]) } else { none }
}
