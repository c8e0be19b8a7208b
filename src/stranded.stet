// Searches a run for folders that a correction relabeled, and never moved to their places.
import io
import system
import ./labels { has_old_label, kept_by, label_name }
import ./problem { Problem }

// Refuses a run in which some correction stopped partway. It goes by the folders alone, since that
// correction's record may have been deleted.
pub fn check_all_are_in_place(run: io.Folder) {
  claim if succeeds { are_all_in_place() }

  // A name that isn't UTF-8 sorts differently as text.
  names = run.list_names().sorted_by(name => system.raw_name_bytes(name))
  for at, name in names {
    invariant every earlier in names[..at] {
      is_in_place(earlier) or is_no_readable_folder(earlier)
    }

    if is_stranded(run, name) {
      fail Problem(
        "{run.name_of(name)} was relabeled and isn't in its place, "
          + "so a correction's record is missing"
      )
    }
  }
}

fn is_stranded(run: io.Folder, name: Str) -> Bool {
  claim if succeeds and not result { is_in_place(name) or is_no_readable_folder(name) }

  files = run.list_names(name) catch io.Error {
    reason: :denied | :missing | :not_folder | :link,
    ..,
  } {
    return false
  }

  has_old_label(files) and not files.has(label_name(name))
}

// Whether the run was listed, and each folder in it that could be read was seen to be in its place.
pub spec fn are_all_in_place() -> Bool {
  any io.Folder.list_names(_, listed) returned names {
    listed == "" and every name in names { is_in_place(name) or is_no_readable_folder(name) }
  }
}

// A folder that has been relabeled is in its place once it has the name that's on its label.
spec fn is_in_place(folder: Str) -> Bool {
  any io.Folder.list_names(_, listed) returned files {
    listed == folder
      and (files.has("{folder}.label") or every file in files { kept_by(file) is none })
  }
}

spec fn is_no_readable_folder(name: Str) -> Bool {
  any io.Folder.list_names(_, listed) failed error {
    listed == name and error.reason is :denied | :missing | :not_folder | :link
  }
}
