# Reviews

## 2027-01-09, of commit 26d3de8
**No bug was found.** This review looked where the one below didn't. The code hasn't changed since.

### For the owner to decide
Each of these was seen, and could hurt a user. The worst is first. "The example" is example/plan.csv
with the backward run that example/instrument.sh writes.

1. **A tray that the plan leaves out isn't mentioned, so a swap can be corrected as a backward tray.**
   Plan 2 by 2 trays, in the order A1 A2 B1 B2, with T1 as Pt (85 to 95), a sample, Pd (45 to 55) and a
   sample, and T2 as a sample, Pd, a sample and Pt. Let T1 read 30 50 40 90, and T2 90 10 50 20. The
   whole plan proposes the swap. A plan of just T1, as NOTES.md suggests for separate mistakes, proposes
   that T1 went in backward. `apply` gives T2's results T1's labels, and that plan's check then calls
   the run sound. A plan that's cut short after a tray is accepted likewise. Should `check` name the
   trays that it passed over? README.md doesn't say that it passes over any.
2. **Patterns that are half turns of each other make two backward trays look like a swap.** With that
   whole plan and both trays backward, T1 reads 20 50 10 90 and T2 90 40 50 30, and the swap is
   proposed. README.md warns of two mistakes at once, but this plan follows its advice to give no two
   trays the same pattern. Should that advice, or `check`, cover a pattern's half turn too?
3. **A run that's still being measured can be corrected, with no warning.** Take a backward 2 by 3 tray
   with Pt planned for A1 and Pd for B1, reading 10 20 50 and 30, nothing yet, 90. The proposal doesn't
   show that T1-B2 has no reading, and `apply` exits with 0. When 40 is then written to
   T1-B2/reading.txt, it replaces another sample's 20, and `check` calls the run sound. Nor does an
   open file stop `apply` if another user owns it, as an instrument's account may: a file that was
   written next landed in another sample's folder. README.md names that limit, but the output doesn't.
   Should it list the folders with no reading, and say when it couldn't tell whether files are open?
4. **New labels aren't looked at again once `1.labeled` is there.** Kill the example's `apply` before
   its first move, and change T1-A2/T1-C1.label from silica to Pt-ref. The same `apply` and `finish`
   both exit with 0, and leave T1-C1 labeled Pt-ref, though a later `check` refuses it. If that label
   is deleted instead, `apply` exits with 0, and `finish` with 2, saying wrongly that a record is
   missing. If the instrument's files are copied over the run again, T1-C1 ends with two labels, silica
   and Ni-01, and all three commands exit with 0. Should rule 3 of NOTES.md hold against such changes?
5. **A sticky bit stops a correction after it has begun.** If the example's run belongs to someone else
   and has mode 1777, `apply` relabels every folder and moves none. It exits with 2, and `check` is
   refused until the run's owner mends that. A sticky bit on a well's folder stops it partway through
   the labels, which NOTES.md doesn't mention. Once the bit is cleared, `finish` ends both correctly.
6. **A skipped last row can't be finished if its record is lost.** Let T1 read 90 22 50 35 0 0, kill
   `apply --empty=-0.2:0.2` between its two folders, and delete corrections/. `finish` says that no
   correction was approved and exits with 0, while T1-C2 is still labeled Ni-04. `check` exits with 3.

### What was tried
- Permissions, as root without its overriding capabilities, on files with another owner: read-only and
  unreadable folders and files, umasks, and the sticky bit. A correction that was killed at each of 88
  points and then given to another owner was always finished right.
- 3,373 runs of `apply` with SIGINT, SIGTERM or SIGHUP at each change, with EINTR, EAGAIN, ESTALE or
  EACCES at each file call, or with a system call unsupported. None exited with 0 unless the files were
  right, and a second `apply` always left them right. The only panic came from failing even the
  runtime's `fcntl` on its standard streams, which no disk would do.
- 776 corrections with random Unicode names and extreme readings, killed and then resumed from the
  record, and twelve interrupted corrections of one run. A later check called each sound.
- Open files that are hidden, oddly named, mapped, leased, hard-linked or 6,000 bytes of path deep. Each
  stopped the correction. Also closed standard streams, low limits on open files and file size, and a
  run named from inside a folder that moves.
- The example's plan cut at every byte, 19 spellings of a range, and spreadsheet quirks. Two refusals
  are confusing, but harmless: a sample whose name begins with U+FEFF never matches its label, and a
  plain file such as `T1-V2` stops the check as an extra "folder".
- Size: a swap of two trays of 3,456 wells, with over 200,000 files, was killed. `finish` took 4 s.

Not tried: a real second account, a real NFS or SMB disk, and real power cuts.

## 2027-01-09, of commit 1071131
**No bug was found.** Every answer that was seen is one that SPEC.md, README.md and NOTES.md allow.

### For the owner to decide
Each of these was seen, follows the rules as they're written, and could hurt a user. The worst is
first. Readings are for tray T1 of example/plan.csv, in the order A1 A2 B1 B2 C1 C2, with T2 as
example/instrument.sh writes it.

1. **Without `--empty`, a folder is labeled as empty whatever it read.** Take a sound tray with a
   poisoned Pd-ref, and a sample that reads as Pd-ref should: 90.3 22.7 12.4 35.4 48.9 61.2. With
   `--ignore=T1-C1`, `check` proposes that row B was skipped. `apply` then labels the folders that
   read 12.4 and 35.4 as empty, and a later check calls the run sound. If the plan gives C1 no range,
   that needs no `--ignore`. The proposal doesn't show what those folders read, and can't be undone.
   Should it show their readings, or should a skipped row need `--empty`?
2. **Without `--empty`, a skipped row passes as sound if its only control reads like an empty well.**
   With row C skipped, 90.3 22.7 48.9 35.4 0.7 0.1 exits with 0. Ignoring a control can do the same:
   a 2 by 2 tray whose skipped row B has Pd-ref and silica (0 to 2), both reading 0, goes from 3 to 0
   with `--ignore=T1-B1`. So can too narrow an `--empty`. README.md warns of all three, but the output
   just says "The folders match the plan". Should it warn too, and name the ignored wells?
3. **With `--empty`, ignoring a bad blank doesn't get a correction,** though the ticket says that an
   ignored well doesn't count "with or without `--empty`". Plan a 2 by 2 tray as Pt (85 to 95), a blank
   (-1 to 1), Pd (45 to 55) and a sample, and give it the readings 30 50 7 90. `check --ignore=T1-A2`
   proposes that it went in backward. With `--empty=-1:1` as well it exits with 3, as it does if the 7
   is OVER. So the user has to drop the safer option. This is the open question in NOTES.md.
4. **A reading that's replaced while `apply` runs goes unnoticed.** With `apply` held at its first
   label, T1-C2's reading was changed to 5. It exited with 0, leaving 5 in the folder and 90.3 in the
   record. README.md says to keep the instrument out. Should it compare them again at the end?
5. **A repeated `apply` exits with 0 without looking at the folders.** After a backward tray was
   corrected and then measured backward again into the same run, the same `apply` said "already done",
   while `check` proposed a new correction. It also accepts `--ignore=nonsense`.

### What was tried
- 10,000 random runs on the built program, against a separate model of README.md's rules, with
  `--ignore`, `--empty`, odd tray names, shuffled plans, and missing and extreme readings. Every score
  and exit code agreed. The 3,413 proposals were approved by the printed command, and each left the
  model's folders, labels, old labels and ignored lines.
- A kill, EIO or ENOSPC at each file call of `apply`, 3,909 in all, for a backward tray, a skipped row
  and a skipped last row. `finish` or the same `apply` always left the same files as an unbroken run.
- Six `apply`s at once, a file opened and closed for writing meanwhile, and a record cut short.
- Pipes, sockets, links and another run inside a well's folder, a run reached through a link, a plan
  from a pipe, and tray names on both sides of the limit on a file name's length.
- Misspelled `--ignore`s, odd sample names, and plans with a BOM, CRLF, NaN, NA, decimal commas or
  ragged lines. Each worked, or was refused with 2.
- Size: 40 trays of 1,536 wells take 1 s to check. With `--empty`, time grows with the cube of the
  number of trays that have empty wells: 400 half-empty trays of 96 take 15 s, against 1.5 s without.

Not tried: other users' files and permissions, the sticky bit, NFS and real power cuts.
