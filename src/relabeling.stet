// Gives a folder its new label, and keeps the old one. It's safe to repeat from any point.
import io
import ./corrections { Cycle }
import ./labels { label_name, old_label_name }
import ./obstacles { check_is_free, in_the_way }
import ./spots { disturbed, origin_of }

pub fn relabel(run: io.Folder, number: Int, cycle: Cycle, origin: Size) {
  require origin < cycle.stops.size

  spec own = cycle.stops[origin].folder
  spec to_stop = cycle.destination(origin)

  // The old label is set aside once, under a name that says where its folder started.
  claim before rename_if_free(place, from, to) {
    is_opened_as(place, own)
      and from == label_name(own)
      and to == old_label_name(own, number)
      and last origin_of(_, number, cycle, own) returned none
  }

  // Only then is the new one saved.
  claim before save_if_free(place, saved, contents) {
    is_opened_as(place, own)
      and saved == label_name(to_stop.folder)
      and contents == "{to_stop.label}\n"
      and (rename_if_free returned _
        or last origin_of(_, number, cycle, own) returned some(found) and found == origin)
  }

  // A label that was already there has to say the same.
  claim if succeeds {
    save_if_free returned true
      or save_if_free returned false and any io.Folder.read_text(place, path) returned contents {
        is_opened_as(place, own)
          and path == label_name(to_stop.folder)
          and labels.says(contents, to_stop.label)
      }
  }

  // A command that was killed may have left the label unsynced, so it's synced either way.
  claim if succeeds {
    any io.Folder.sync(place) returned _ { is_opened_as(place, own) }
  }

  claim never uses files except [files.read, rename_if_free, save_if_free, io.Folder.sync]

  name = cycle.stops[origin].folder
  folder = run.subfolder(name)
  match origin_of(run, number, cycle, name) {
    none => rename_if_free(folder, label_name(name), old_label_name(name, number))
    some(found) => {
      if found != origin { fail disturbed(cycle) }

      // The new label may take the old one's name, so a killed command's rename has to be durable.
      if not cycle.moves() { folder.sync() }
    }
  }

  destination = cycle.destination(origin)
  file = label_name(destination.folder)
  if not save_if_free(folder, file, "{destination.label}\n")
      and not labels.says(folder.read_text(file), destination.label) {
    fail in_the_way(folder, file)
  }

  folder.sync()
}

spec fn is_opened_as(folder: io.Folder, name: Str) -> Bool {
  any io.Folder.subfolder(_, path) returned opened { path == name and identical(opened, folder) }
}

// This and `save_if_free` stand in for `rename_new` and `save_new`. On NFS those name a file by a
// link and a removal, so a crash could leave a second name among the results.
pub fn rename_if_free(folder: io.Folder, from: Str, to: Str) {
  claim before io.Folder.rename(place, _, target) {
    last io.Folder.exists(place, target) returned false
  }

  claim if succeeds { io.Folder.rename(folder, from, to) returned _ }
  claim io.Folder.rename.calls.size <= 1
  claim never uses files except [files.read, io.Folder.rename]

  check_is_free(folder, to)
  folder.rename(from, to)
}

// Returns false if the name is taken.
pub fn save_if_free(folder: io.Folder, file: Str, contents: Str) -> Bool {
  claim before io.Folder.save(place, target) { last io.Folder.exists(place, target) returned false }
  claim if succeeds and result { io.Folder.save(folder, file, contents) returned _ }
  claim io.Folder.save.calls.size <= 1
  claim never uses files except [files.read, io.Folder.save]

  if folder.exists(file) { return false }
  folder.save(file, contents)
  true
}
