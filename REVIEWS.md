# Reviews

## 2027-01-09, of commit 1071131
**No bug was found.** Every answer that was seen is one that SPEC.md, README.md and NOTES.md allow.

### For the owner to decide
Each of these was seen, follows the rules as they're written, and could hurt a user. The worst is
first. Readings are for tray T1 of example/plan.csv, in the order A1 A2 B1 B2 C1 C2, with T2 as
example/instrument.sh writes it.

1. **Without `--empty`, a folder is labeled as empty whatever it read.** Take a sound tray with a
   poisoned Pd-ref, and a sample that reads as Pd-ref should: 90.3 22.7 12.4 35.4 48.9 61.2. With
   `--ignore=T1-C1`, `check` proposes that row B was skipped. `apply` then labels the folders that
   read 12.4 and 35.4 as empty, and a later check calls the run sound. If the plan gives C1 no range,
   that needs no `--ignore`. The proposal doesn't show what those folders read, and can't be undone.
   Should it show their readings, or should a skipped row need `--empty`?
2. **Without `--empty`, a skipped row passes as sound if its only control reads like an empty well.**
   With row C skipped, 90.3 22.7 48.9 35.4 0.7 0.1 exits with 0. Ignoring a control can do the same:
   a 2 by 2 tray whose skipped row B has Pd-ref and silica (0 to 2), both reading 0, goes from 3 to 0
   with `--ignore=T1-B1`. So can too narrow an `--empty`. README.md warns of all three, but the output
   just says "The folders match the plan". Should it warn too, and name the ignored wells?
3. **With `--empty`, ignoring a bad blank doesn't get a correction,** though the ticket says that an
   ignored well doesn't count "with or without `--empty`". Plan a 2 by 2 tray as Pt (85 to 95), a blank
   (-1 to 1), Pd (45 to 55) and a sample, and give it the readings 30 50 7 90. `check --ignore=T1-A2`
   proposes that it went in backward. With `--empty=-1:1` as well it exits with 3, as it does if the 7
   is OVER. So the user has to drop the safer option. This is the open question in NOTES.md.
4. **A reading that's replaced while `apply` runs goes unnoticed.** With `apply` held at its first
   label, T1-C2's reading was changed to 5. It exited with 0, leaving 5 in the folder and 90.3 in the
   record. README.md says to keep the instrument out. Should it compare them again at the end?
5. **A repeated `apply` exits with 0 without looking at the folders.** After a backward tray was
   corrected and then measured backward again into the same run, the same `apply` said "already done",
   while `check` proposed a new correction. It also accepts `--ignore=nonsense`.

### What was tried
- 10,000 random runs on the built program, against a separate model of README.md's rules, with
  `--ignore`, `--empty`, odd tray names, shuffled plans, and missing and extreme readings. Every score
  and exit code agreed. The 3,413 proposals were approved by the printed command, and each left the
  model's folders, labels, old labels and ignored lines.
- A kill, EIO or ENOSPC at each file call of `apply`, 3,909 in all, for a backward tray, a skipped row
  and a skipped last row. `finish` or the same `apply` always left the same files as an unbroken run.
- Six `apply`s at once, a file opened and closed for writing meanwhile, and a record cut short.
- Pipes, sockets, links and another run inside a well's folder, a run reached through a link, a plan
  from a pipe, and tray names on both sides of the limit on a file name's length.
- Misspelled `--ignore`s, odd sample names, and plans with a BOM, CRLF, NaN, NA, decimal commas or
  ragged lines. Each worked, or was refused with 2.
- Size: 40 trays of 1,536 wells take 1 s to check. With `--empty`, time grows with the cube of the
  number of trays that have empty wells: 400 half-empty trays of 96 take 15 s, against 1.5 s without.

Not tried: other users' files and permissions, the sticky bit, NFS and real power cuts.
