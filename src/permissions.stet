// Asks the system where this user may write and rename, which modes alone don't tell.
import file_details
import io
import unix { FileControl, Process }
import ./problem { Problem }

pub fn check_may_write_in(folder: io.Folder) {
  claim if succeeds {
    any FileControl.check_write_access_in(asked, name, _) returned answer {
      identical(asked, folder.handle) and name.is_empty() and answer is :done | :unsupported
    }
  }

  claim never uses files except [files.read, FileControl.check_write_access_in]

  match FileControl.check_write_access_in(folder.handle, "", false) {
    // An old kernel can't be asked. A correction that then meets such a folder can be finished.
    :done | :unsupported => {}
    :failed(reason) => fail Problem("can't write in {folder.name}: {reason}")
  }
}

pub spec fn was_found_writable(path: Str) -> Bool {
  any io.Folder.subfolder(_, name) returned opened {
    name == path and any check_may_write_in(asked) returned _ { identical(asked, opened) }
  }
}

const sticky_bit = 0o1000

// In a folder with the sticky bit, a name may only be changed by its owner or the folder's.
pub fn check_may_rename(folder: io.Folder, name: Str) {
  claim never uses files except [files.read]

  place = file_details.metadata_of(folder)
  user = Process.user()
  if (place.mode & sticky_bit) == 0 or place.user == user { return }
  entry = file_details.metadata_in(folder, name) else fail folder.error(name, :missing)
  if entry.user != user and not overrides_owners() {
    fail Problem("can't rename another user's files in {folder.name}, as it has the sticky bit")
  }
}

// Linux's CAP_FOWNER, as a bit in a set of capabilities.
const owner_capability = 1 << 3

// Linux goes by a capability, which root may have dropped and another user may have been given.
// Where it can't be asked, as with no /proc, only root is taken to have that.
fn overrides_owners() -> Bool {
  if effective_capabilities() is some(capabilities) {
    (capabilities & owner_capability) != 0
  } else {
    Process.user() == 0
  }
}

fn effective_capabilities() -> Int? {
  status = io.read("/proc/self/status") catch io.Error { reason: :missing | :denied, .. } {
    return none
  }

  (_, rest) = status.cut_bytes("\nCapEff:")
  (try rest).cut('\n').0.trim().parse_digits(16)
}
