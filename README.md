# plate

Works out from its controls how a tray of samples was misloaded. Once you approve, it renames the
result folders and their labels to match what was really in each well. It runs on Linux.

    stet build && cp tmp/main tmp/plate
    sh example/instrument.sh tmp/run        # a run whose tray T1 went in backward
    tmp/plate check example/plan.csv tmp/run
    tmp/plate apply example/plan.csv tmp/run be3d44ceb088

| Command | What it does |
|-|-|
| `check PLAN RUN` | Scores each mistake, and changes nothing. With a proposal it lists every move, and a code. `--all` shows every score. |
| `apply PLAN RUN CODE` | Approves the proposal that has this code, and carries it out. It's safe to repeat. |
| `finish RUN` | Finishes a correction that was interrupted, without the plan or the code. |

It exits with 0 if the folders match the plan or have been corrected, 1 if a correction is proposed,
2 for a failure or a refusal, and 3 if the controls don't decide.

## The plan and the run
The plan is CSV, with a line for every well of each tray. Its trays are all of one size. A well with
a `low` and a `high` is a control, whose reading has to lie between them, ends included. A well with
no sample is empty, and may be a control too.

    tray,well,sample,low,high
    T1,A1,Pt-ref,85,95
    T1,A2,Ni-01,,

The run has a folder for each well, named as the plan spells it. Other files in it move with it.

    T1-A1/T1-A1.label    the planned sample's name
    T1-A1/reading.txt    one number

After a correction, the folder that was T1-C2 looks like this, and corrections/1.json has the moves
and the evidence. The label with the lowest `before-` number is always the original.

    T1-A1/T1-A1.label             the sample that was really there
    T1-A1/T1-C2.label.before-1    the original label file, renamed and unchanged
    T1-A1/reading.txt

## The mistakes that it tries
It compares the plan as it stands with each of these, one at a time:
- A tray went in backward, which is a half turn.
- A row was skipped, so that its samples and all below went in one row lower. Any in the last row
  were never loaded.
- Two trays were swapped.

A control that a skipped row leaves no room for never fits that mistake. It counts as unread, unless
the skipped row is *shown to be loaded*, and then it's a miss. A row, even the last, is shown to be
loaded if the plan gives it at least one control that has a sample, and each such control reads
within its range in its own planned well. That has two limits:
- **A run that was loaded correctly can be undecided,** and so can one with another mistake. Controls
  in just the first and last wells of a full tray can't rule out that a row between was skipped.
- **A row whose only controls read like empty wells can pass as loaded,** as when silica's range is 0
  to 2 and an empty well reads 0. Skipping that row can then go unnoticed, or pass as another mistake.

So give each loaded row a control that has a sample, and a range that an empty well doesn't read in.
Give no two trays the same pattern of controls.

If you know that a row was skipped, and `check --all` shows no miss for it, clear the `low` and `high`
of the controls that there was no room to load, and check again. It's then proposed if the other
controls all fit it and rule out everything else. Otherwise nothing is proposed.

## What's proved, and what's tested
**Proved**
- The mistakes tried include each backward tray, each swap, and the skipping of each row that has a
  sample. None of them sends two wells to the same place.
- A mistake is singled out only if it fits every control and each other one tried is ruled out, which
  a missing reading can't do. If the controls do single one out, there is a verdict.
- A run isn't found sound, and no other mistake is singled out, while a skipped row that was tried
  explains every control that it leaves on the tray and isn't shown to be loaded.
- A new correction is recorded only after such a verdict, and only if it has the code that was given.
  `check` only reads and locks.
- The cycles of wells follow the mistake, and leave out no well that it moved.
- The program never asks to remove a file or to open one for writing. It saves or renames only onto
  a name that's free: the library refuses a taken one, or for labels, the program has just looked.
- Given which folder is in each place of a cycle, it finds exactly how many renames are done. Given
  that count, it makes each of the rest once. No step moves a folder that has arrived, and the only
  one that takes two renames is the one in each cycle that waits as `NAME.parked`.

**Checked on every run:** the labels and folders match the plan before a correction is approved, and
each cycle is in a state that the program could have left before any folder moves.

**Only tested**
- Reading the plan, the labels and the readings, and that each mistake moves or loses samples as
  described above.
- The counts and words that `check` prints, and its exit code.
- That a row which really was skipped passes as nothing else, whatever the samples read, in generated
  layouts where no control with a sample reads like an empty well.
- That no well is in two cycles, that each folder ends with the right name and label, and that it
  keeps its original label. Generated layouts are compared with what was really loaded.
- Recognizing the folders after an interruption, and resuming each cycle from its own count. The
  tests simulate a kill, a power cut or a disk fault at each file operation, and test/kills.py kills
  the real program while the kernel reports its renames.
- That commands which run at the same time take turns.
