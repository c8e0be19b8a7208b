// A run's record of its corrections, in its folder corrections/. Correction 1 is saved as 1.json
// before anything else changes, and the empty files 1.labeled and 1.done mark its progress.
import io
import json
import ./corrections { Correction }
import ./permissions { check_may_write_in, was_found_writable }
import ./problem { Problem }

const folder = "corrections"

// The last thing that a correction has completed.
pub type Stage = approved | labeled | done

pub data Entry { correction: Correction, stage: Stage }

pub fn latest(run: io.Folder) -> Entry? {
  // A correction has only reached a stage if it has the mark for that.
  claim if succeeds and result is some(entry) {
    last io.Folder.list_names(_, listed) returned files
      and listed == folder
      and entry.stage == stage_shown(files, entry.correction.number)
  }

  names = run.list_names(folder) catch io.Error { reason: :missing, .. } { return none }
  number = try names.filter_map(name => (try name.strip_suffix(".json")).to_int()).max()
  path = "{folder}/{number}.json"
  saved = run.read(path)
  correction = json.decode_saved<Correction>(saved) catch e {
    fail Problem("{run.name_of(path)} is damaged: {e}")
  }

  if correction.number != number {
    fail Problem("{run.name_of(path)} has another number inside")
  }

  stage = Stage.all.last_where(stage => names.has("{number}.{stage.name}")) else :approved
  Entry { correction, stage }
}

spec fn stage_shown(files: [Text], number: Int) -> Stage {
  if files.has("{number}.done") {
    :done
  } else if files.has("{number}.labeled") {
    :labeled
  } else {
    :approved
  }
}

pub fn begin(run: io.Folder, correction: Correction) -> Entry {
  claim if succeeds {
    identical(result.correction, correction) and result.stage is :approved
  }

  // It saves the record, and no other file.
  claim never uses files except [
    files.read,
    check_may_write_in,
    io.Folder.make_folders,
    io.Folder.save_new,
  ]
  claim before io.Folder.save_new(_, path) { path == "{folder}/{correction.number}.json" }
  claim if succeeds { io.Folder.save_new returned _ }

  // It doesn't try to, in a folder that it may not write in.
  claim before io.Folder.save_new {
    io.Folder.exists(_, folder) returned false or was_found_writable(folder)
  }

  if run.exists(folder) { check_may_write_in(run.subfolder(folder)) }

  // A mark that has outlived its record would be taken for this correction's progress.
  for stage in Stage.all {
    path = mark_path(correction, stage)
    if run.exists(path) { fail Problem("{run.name_of(path)} is in the way") }
  }

  run.make_folders(folder)
  run.save_new("{folder}/{correction.number}.json", json.pretty(json.encode(correction)) + "\n")
  Entry { correction, stage: :approved }
}

pub fn mark(run: io.Folder, correction: Correction, stage: Stage) {
  // It saves the one file that shows this stage.
  claim never uses files except [io.Folder.save_new]
  claim before io.Folder.save_new(_, path) { path == "{folder}/{correction.number}.{stage.name}" }
  claim if succeeds { io.Folder.save_new returned _ }

  run.save_new(mark_path(correction, stage), "")
}

fn mark_path(correction: Correction, stage: Stage) -> Text {
  "{folder}/{correction.number}.{stage.name}"
}

// Makes the journal's names durable, and those of the run's folders.
pub fn sync(run: io.Folder) {
  claim never uses files except [io.Folder.sync]

  run.sync(folder)
  run.sync()
}
