# plate

Works out from its controls how a tray of samples was misloaded. Once you approve, it renames the
result folders and their labels to match what was really in each well. It runs on Linux.

    stet build && cp tmp/main tmp/plate
    sh example/instrument.sh tmp/run        # a run whose tray T1 went in backward
    tmp/plate check example/plan.csv tmp/run
    tmp/plate apply example/plan.csv tmp/run be3d44ceb088

| Command | What it does |
|-|-|
| `check PLAN RUN` | Scores each mistake, and changes nothing. With a proposal it lists every move, and a code. `--all` shows every score. |
| `apply PLAN RUN CODE` | Approves the proposal that has this code, and carries it out. It's safe to repeat. |
| `finish RUN` | Finishes a correction that was interrupted, without the plan or the code. |

`check` and `apply` also take `--empty=LOW:HIGH`, which says what an empty well reads, and
`--ignore=NAME`, which leaves out a control that has gone bad. Both are described below.

It exits with 0 if the folders match the plan, have been corrected or there's nothing to finish, 1 if
a correction is proposed, 2 for a failure or a refusal, and 3 if the controls don't decide. Output
that can't be written is a failure, though a closed pipe just ends it with 141, as it does other
tools.

## The plan and the run
The plan is CSV, with a line for every well of each tray. Its trays are all of one size. A well with
a `low` and a `high` is a control, whose reading has to lie between them, ends included. A well with
no sample is empty, and may be a control too.

    tray,well,sample,low,high
    T1,A1,Pt-ref,85,95
    T1,A2,Ni-01,,

The run has a folder for each well, named as the plan spells it. Other files in it move with it.

    T1-A1/T1-A1.label    the planned sample's name
    T1-A1/reading.txt    one number

After a correction, the folder that was T1-C2 looks like this, and corrections/1.json has the moves,
the evidence and the reading of each folder that moves. The label with the lowest `before-` number
is always the original.

    T1-A1/T1-A1.label             the sample that was really there
    T1-A1/T1-C2.label.before-1    the original label file, renamed and unchanged
    T1-A1/reading.txt

If a tray's last row was skipped, no folder moves. Each one whose sample was never loaded gets an
empty label, and keeps its old one in the same way. All that this page says of a folder that moves,
such as its reading, open files and write access, goes for these too.

A later check accepts a blank label in place of the plan's sample, and reports it, only in the last
row and in a folder with a `before-` label. It takes that well as planned empty, with no range.

## Before you approve
`check` prints each of these lines if it has something to list. They only warn, and change no verdict,
exit code or approval code.

    Trays not in the plan, so not tried in any swap: T10, T2

This follows the scores, whatever the verdict. A swap with one of these trays can pass as another
mistake, or as a sound run, so check again with a plan that has them all. A tray counts if a folder
directly in the run has a name that a plan could give a well's folder. Files and links don't count.

    To be labeled as empty, whatever they read: T1-B1 (12.4), T1-B2 (no reading)

These folders in the table of moves get an empty label. If one doesn't read as an empty well would,
don't approve: a control may have gone bad. With `--empty`, the evidence shows those readings, so the
line only lists a folder that takes an ignored well's name. That folder still has to read as empty.

    No reading, so approve only if the instrument has finished: T1-B2

These folders in the table of moves have a reading that's missing or isn't a number. If the instrument
writes one after `apply`, it lands in the folder that has that name by then, over another sample's.

## Who can approve
`apply` names the folder and exits with 2, before it records or changes anything, if you may not
write in the run, in an existing corrections/ or in a folder that would move. Measurements, and
folders that are left alone, may be read-only. If a folder turns read-only later, mend that and
`finish`.

It refuses in the same way, and names the folder with the bit, if a sticky bit would stop it from
renaming a folder or a label. That's when you own neither the sticky folder nor what's to be renamed,
and lack root's CAP_FOWNER, which it looks for in /proc/self/status. It can't foresee that root's power
doesn't reach a file, as on an NFS disk that squashes root or from inside a user namespace.

The new label files and corrections/ belong to the approver, and follow their umask, so under 077
nobody else can check the run. **Other users' open files go unnoticed:** Linux only tells whether a
file is open for writing if it's on a local disk, and is yours or you're root.

## If a correction is interrupted
Run `finish`, or the same `apply` again. Before either changes anything, it compares the reading of
each folder that the correction moves with the record, wherever that folder has got to. If one
differs, it names that folder and both readings, and exits with 2. Once the approved readings are
back, it finishes as usual. Readings compare as numbers, so 90.30 is 90.3, and one that's missing or
isn't a number is "no reading". A record from an earlier version has no readings, and is finished
without comparing them. An earlier version may refuse a run that this one has corrected, so upgrade
every copy.

They also look at each folder that has this correction's `before-` label, wherever it has got to. They
name it as it's called now, change nothing and exit with 2, until you've mended any of these:
- Its new label differs from the record. As in `check`, space around a label doesn't count.
- Its new label is missing, though corrections/ says that all were saved.
- It has a label file under its old name again, and that isn't also its new name. Copying the
  instrument's files over the run does that.

**An approval can't be withdrawn.** To measure a tray again, measure it into a new run folder.

Don't delete corrections/. With no unfinished record, `finish` exits with 2 and changes nothing if a
folder directly in the run has a `before-` label but no label file of its own name. It names the
first in byte order, and passes over folders that it may not read. Put the record back to go on.

No correction is begun or resumed while a file in a folder that it moves is open for writing. Open
files, readings and labels are checked before a command starts to change things, and not again, so keep
the instrument out of the run until it ends.

## The mistakes that it tries
It compares the plan as it stands with each of these, one at a time:
- A tray went in backward, which is a half turn.
- A row was skipped, so that its samples and all below went in one row lower. Any in the last row
  were never loaded. A row with no samples can't be skipped.
- Two trays were swapped.

Without `--empty`, a control that a skipped row leaves no room for never fits that mistake. It counts
as unread, unless the skipped row is *shown to be loaded*, and then it's a miss. A row, even the last,
is shown to be loaded if the plan gives it at least one control that has a sample, and each such
control reads within its range in its own planned well. That has two limits:
- **A run that was loaded correctly can be undecided,** and so can one with another mistake. Controls
  in just the first and last wells of a full tray can't rule out that a row between was skipped.
- **A row whose only controls read like empty wells can pass as loaded,** as when silica's range is 0
  to 2 and an empty well reads 0. Skipping that row can then go unnoticed, or pass as another mistake.

So give each loaded row a control that has a sample, and a range that an empty well doesn't read in.
Give no two trays the same pattern of controls.

## What an empty well reads
A skipped row leaves a row of empty wells. If you know what those read, give `--empty=LOW:HIGH`. Its
numbers are as in the plan's `low` and `high`, ends included, and may be negative. Here the last row
has a control that there was no room to load, so nothing is proposed without the option:

    sh example/instrument.sh tmp/skipped skipped        # a run in which row B of T1 was skipped
    tmp/plate check --empty=-0.2:0.2 example/plan.csv tmp/skipped
    tmp/plate apply --empty=-0.2:0.2 example/plan.csv tmp/skipped fbf5c7729c6e

Every well that an explanation leaves empty then counts as a control, and has a line of evidence:
- A well that's planned empty expects this range wherever the explanation puts it, unless it has a
  range of its own, which it keeps. One in the last row is read in its column of a skipped row.
- A sample that was never loaded, control or not, expects this range in its own column of the skipped
  row. That replaces the rule about a row that's shown to be loaded.
- Such a well with no reading is unread.

The code covers those lines, so give `apply` the same option, as the printed command does. `finish`
and a repeated `apply` don't need it.

- **A row that looks empty doesn't by itself rule out the plan,** since samples may read anything. If
  the plan still fits every control, a skipped row that fits too leaves the run undecided. So each
  loaded row still needs a control whose range an empty well doesn't read in.
- **A wrong range can hide a skipped row.** One empty well that reads outside it rules that row out,
  and the run may then pass as sound, or as another mistake. Give a range that every empty well
  reads in.

## A control that has gone bad
One poisoned reference or cracked vial can leave a run undecided. `--ignore=NAME` leaves that control
out. NAME is the well that it was **planned** for, spelled as its folder is, and not the one where it
was measured. Repeat the option for each such well.

    sh example/instrument.sh tmp/poisoned poisoned        # T1 went in backward, and its Pd-ref is bad
    tmp/plate check --ignore=T1-B1 example/plan.csv tmp/poisoned
    tmp/plate apply --ignore=T1-B1 example/plan.csv tmp/poisoned 66683dde5e9d

With or without `--empty`, that well is no fit, miss or unread, wherever an explanation puts it, and
has no part in showing a row to be loaded. The same mistakes are tried, and the other controls judge
them. It exits with 2 if the plan file has no such well or gives it no `low` and `high`, or if every
well that has them is ignored.

Its line of evidence reads `T1-B1 is ignored`. The code covers that line and the record keeps it, so
give `apply` the same options, as the printed command does. `finish` and a repeated `apply` don't need
them, and a later check doesn't remember them.

- **A control that looks bad may be the only sign of a mistake.** A reference that reads 0 may be an
  empty well in a skipped row. Ignore it, and the run may pass as sound, or as another mistake. So
  ignore a control only if you know from something besides its reading that it has gone bad.
- **With `--empty`, a folder still has to read as empty to be labeled so.** An ignored well may be
  planned empty, or its sample may never have been loaded. If the correction would give its folder an
  empty label, and that has no reading within the range for that empty well, nothing is proposed.
  `check` names the folder, and exits with 3.

## What's proved, and what's tested
An *explanation* is the plan as it stands, or one of the mistakes above. An ignored well doesn't count
as a control in any of these rules.

**Nothing proves that a proposal is what really happened,** except on the conditions that end the
first list. A control that has gone bad, two mistakes at once or another kind of mistake can get a
wrong proposal, or let a run pass as sound.

**Proved of what `check` finds, and `apply` finds again**
- It tries exactly these: the plan as it stands, each backward tray, each swap, and the skipping of
  each row that has a sample. Each moves or loses samples as described above.
- It goes by your plan and your `--empty`, and takes each well's reading from that well's own folder.
- Each folder's label has to name its planned sample. The one exception is a blank label in the last
  row, in a folder with a `before-` label. Only such a well loses its sample and its range.
- Just the wells that `--ignore` names are ignored. The plan gives each of them a range, and gives one
  to some well that isn't ignored.
- With `--empty`, each well that an explanation leaves empty counts as a control, with the range that's
  described above, unless it's ignored.
- A run is called sound, or a correction is proposed, only if that explanation fits every control and
  the controls rule out all the others. A missing reading rules out nothing.
- When the controls do leave just one explanation, and it fits them all, that's the answer. The one
  exception is with `--empty`: a correction is withheld if it would label an ignored well's folder as
  empty, and that folder has no reading in range.
- Without `--empty`, a run isn't called sound, or corrected for another mistake, while a skipped row
  fits every control that it leaves on the tray and isn't shown to be loaded.
- `check` only reads and locks. It exits with 0 for a sound run, 1 for a proposal, 3 for neither, and 2
  if it fails or its output is lost.
- The answer is either what really happened or undecided, whatever the other samples and the ignored
  wells read, and whichever readings are missing, **provided that:**
  - What happened is one of the explanations tried.
  - Each control reads within its range, wherever it was put.
  - With `--empty`, each empty well that isn't ignored reads within the range that applies to it.
  - Without `--empty`, if a row was skipped, its wells read within the range of every control that
    has no sample. And where the plan gives one of them a control with a sample, it reads outside
    that control's range.

**Proved of a correction**
- A new one is recorded only if it's proposed for the run as it is then, and has the code that you
  gave. Nothing moves or labels a folder but that correction, or one that's read from corrections/.
- It undoes the proposed mistake. Each folder is to get the name and label of the sample that this
  mistake put in it, or an empty label if it's from a skipped row. Just the folders whose wells were
  loaded as planned are left alone. No folder is in it twice, and no two wells share a folder.
- With `--empty`, it labels a folder as empty only if that folder read within the range for that empty
  well, even if the well is ignored. **Without `--empty`, such a folder may have read anything.**
- Its record has the reading of each folder that it moves, and the line `NAME is ignored` for each
  `--ignore` that it was approved with.
- A command doesn't label or move anything, or mark any progress, until it has found each of the
  correction's folders, looked for open files in it, and seen it read as the record says, if the
  record has readings.
- Nor does it until it has looked at each of those that has this correction's `before-` label. Its new
  label has to match the record, or be missing before corrections/ says that all were saved. It has no
  label under its old name, unless that's its new name too.
- Each folder's old label is renamed aside before its new one is saved. No folder moves until all have
  their new labels, or corrections/ says that they have.
- The program never asks to remove a file or to open one for writing. It saves or renames only onto a
  name that's free. For a label, that means free when it looked, just before.
- Folders move in cycles, each taking the next one's name. After an interruption, the program works out
  from their old labels exactly how far each cycle got, unless the disk fails or something else has
  changed them. It moves nothing unless every cycle's folders are where its own renames could have
  left them.
- It then makes each rename that's left once, and marks the correction as done only after the last. A
  folder that keeps its name, or has arrived, is never moved. The only one that takes two renames is
  the one in each cycle that waits as `NAME.parked`.
- `finish` succeeds only if, after any moves, each folder with a `before-` label also has a label file
  of its own name. It looks at the folders directly in the run that it may read.

These proofs stop at the calls that one command makes to the file system, and at what those return.
They don't say what a crash leaves on the disk, or that a command gets to its end.

**Checked on every run:** before a correction is recorded, the folders match the plan, the names that
it needs are free, no folder that would move has an old label with its number or a higher one, the
system doesn't deny writing in the run, corrections/ or a folder that would move, and no sticky bit is
found to stop a rename.

**Only tested**
- Reading the plan's lines, the numbers in `--empty`, a label's text and a reading's number, and when
  a label counts as matching the record.
- That a valid `--ignore` is accepted, and that answers and codes without it are as they were before.
- What `check` prints, including its scores, its list of moves and its warnings, what a code covers,
  and the exit codes of `apply` and `finish`.
- How the new and old label files and the parked folder are spelled.
- That a record is written to corrections/ in full and reads back the same, and that the latest is
  found.
- That the calls add up to the right folders on a disk, each with its original label. Generated
  layouts are corrected, and compared with what was really loaded.
- That an interruption leaves a state that the proofs above cover, and that a finished correction
  survives a power cut. The tests simulate a kill, a power cut or a disk fault at each file
  operation, and test/kills.py kills the real program while the kernel reports its renames.
- That a correction whose readings and labels are unchanged, or have been put back, isn't refused, and
  which folder a refusal names.
- That a sticky bit stops an approval just when it would stop a rename. test/sticky.py compares that
  with the kernel, if it's run as root.
- That a file which is open for writing stops a correction, and that commands which run at the same
  time take turns.
