// Asks the system where this user may write, which modes alone don't tell.
import io
import unix { FileControl }
import ./problem { Problem }

pub fn check_may_write_in(folder: io.Folder) {
  claim if succeeds {
    any FileControl.check_write_access_in(asked, name, _) returned answer {
      identical(asked, folder.handle) and name.is_empty() and answer is :done | :unsupported
    }
  }

  claim never uses files except [files.read, FileControl.check_write_access_in]

  match FileControl.check_write_access_in(folder.handle, "", false) {
    // An old kernel can't be asked. A correction that then meets such a folder can be finished.
    :done | :unsupported => {}
    :failed(reason) => fail Problem("can't write in {folder.name}: {reason}")
  }
}

pub spec fn was_found_writable(path: Str) -> Bool {
  any io.Folder.subfolder(_, name) returned opened {
    name == path and any check_may_write_in(asked) returned _ { identical(asked, opened) }
  }
}
