// test/sticky.py compares whole approvals with the kernel, but only as root.
import file_details
import io
import system { FakeDisk }
import unix { FakeProcess, Process }

with Fs, Disk, FileInfo, FileControl = FakeDisk.new(), Process = FakeProcess.new()

// Whether `user` is refused the renaming of user 2's file, in user 1's folder with this mode.
fn is_refused(user: Int, mode: Int) -> Bool {
  Fs.files["run/label"] = []
  run = io.Folder.open_to_edit("run")
  file_details.set_metadata(run, "label", user: 2)
  file_details.set_metadata(run, mode: mode, user: 1)
  Process.own_user = user
  check_may_rename(run, "label") catch Problem(problem) {
    expect problem.message == "can't rename another user's files in run, as it has the sticky bit"
    return true
  }

  false
}

test "with no /proc, a sticky bit stops everyone but the two owners and root" {
  (user, mode) = (each(0..4), each(0o777, 0o2777, 0o1777, 0o3770))
  expect is_refused(user, mode) == (user == 3 and mode is 0o1777 | 0o3770)
}

test "it's the capability that overrides a sticky bit, and not being root" {
  user = each(0, 3)
  (bits, overrides) = each(("000001fffffffff7", false), ("0000000000000008", true))
  Fs.files["/proc/self/status"] =
    concat(["Name:\tCapEff: f\nCapPrm:\t000001ffffffffff\nCapEff:\t{bits}\nCapBnd:\t0\n"])
  expect is_refused(user, 0o1777) == not overrides
}
