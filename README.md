# plate

An instrument measures a tray of samples, and writes a folder of results for each well. If the tray
was misloaded, those folders get the wrong samples' names. `plate` works out what happened from the
*controls*, which are the samples whose readings you know in advance. Once you approve, it renames the
folders and their labels to match what was really in each well. It runs on Linux.

It finds three kinds of mistake, one at a time:
- A tray went in backward, which is a half turn.
- A row of samples was skipped, so that they and all below went in one row lower. Any samples in the
  last row were never loaded.
- Two trays were swapped.

## An example
Build the program, make a run whose tray T1 went in backward, and check that run against its plan:

    stet build && cp tmp/main tmp/plate
    sh example/instrument.sh tmp/run
    tmp/plate check example/plan.csv tmp/run

The check changes nothing, and prints this:

    fit  miss  unread  explanation
      5     0       0  tray T1 went in backward
      2     2       1  row A of tray T1 was skipped
      2     2       1  row B of tray T1 was skipped
      2     2       1  row C of tray T1 was skipped
      2     3       0  loaded as planned
    The controls rule out 4 more, which --all lists.

    Proposed correction: tray T1 went in backward.
      T1-A1 Pt-ref expects 85 to 95: T1-C2 read 90.3
      T1-B1 Pd-ref expects 45 to 55: T1-B2 read 48.9
      T1-C1 silica expects 0.5 to 2: T1-A2 read 1.1
      T2-A2 Pt-ref expects 85 to 95: T2-A2 read 88.6
      T2-B2 silica expects 0.5 to 2: T2-B2 read 0.9

    folder  label   new name  new label
    T1-A1   Pt-ref  T1-C2     Ni-04
    T1-C2   Ni-04   T1-A1     Pt-ref
    T1-A2   Ni-01   T1-C1     silica
    T1-C1   silica  T1-A2     Ni-01
    T1-B1   Pd-ref  T1-B2     Ni-03
    T1-B2   Ni-03   T1-B1     Pd-ref

    To approve it, run: plate apply example/plan.csv tmp/run be3d44ceb088

The first table counts the controls that fit each explanation, that rule it out, and that have no
reading to go by. A correction is proposed only if it fits every control, and every other explanation
is ruled out. To approve this one, give its code:

    tmp/plate apply example/plan.csv tmp/run be3d44ceb088

That moves the folders, and prints:

    Correction 1 is done: tray T1 went in backward.

The folder that was T1-C2 is now T1-A1, and corrections/1.json records the moves, the evidence and the
moved folders' readings. The label with the lowest `before-` number is always the original.

    T1-A1/T1-A1.label             the sample that was really there
    T1-A1/T1-C2.label.before-1    the original label file, renamed and unchanged
    T1-A1/reading.txt

The exit code is 0 if the folders match the plan, have been corrected or there's nothing to finish. It's
1 if a correction is proposed, 2 for a failure or a refusal, and 3 if the controls don't decide.

## The plan and the run
The plan is a CSV file with a line for every well, and its trays are all of one size. A well with a
`low` and a `high` is a control, whose reading has to lie between them, ends included. A well with no
sample is empty, and may be a control too.

    tray,well,sample,low,high
    T1,A1,Pt-ref,85,95
    T1,A2,Ni-01,,

The run has a folder for each well, named as the plan spells it. Other files in it move with it.

    T1-A1/T1-A1.label    the planned sample's name
    T1-A1/reading.txt    one number

## Placing the controls
**Give each loaded row a control that has a sample, and a range that an empty well doesn't read in.**
Otherwise even a sound run can be undecided. And if a row's only controls read like empty wells, as
silica may, skipping it can go unnoticed or pass as another mistake.

**Give no two trays the same pattern of controls, even when one is turned halfway round.** The same
pattern leaves a swap undecided. If one tray's pattern is another's turned halfway round, two backward
trays can look like a swap.

A control that has gone bad, two mistakes at once or another kind of mistake can also get a wrong
proposal, or let a run pass as sound.

## Before you approve
**An approval can't be withdrawn,** so heed these warnings from `check`. They don't stop `apply`.

- `Trays not in the plan, so not tried in any swap`. A swap with one of these trays can pass as another
  mistake, or as a sound run. Check again with a plan that has them all.
- `To be labeled as empty, whatever they read`. If one of these folders doesn't read as an empty well
  would, don't approve, since a control may have gone bad.
- `No reading, so approve only if the instrument has finished`. A reading that's written after `apply`
  lands in the folder that has that name by then, over another sample's.

**Keep the instrument out of the run until the command ends.** A correction isn't begun or resumed while
a file in one of its folders is open for writing, but that's only checked at the start, as are the
readings and labels. Linux only tells of a file that's on a local disk, and is yours unless you're
root. To measure a tray again, measure it into a new run folder.

You need write access to the run, its corrections/ and each folder that's corrected, and no sticky bit
may stop a rename. Otherwise `apply` names the folder, and changes nothing. It can't foresee that
root's power doesn't reach a file, as on NFS that squashes root or in a user namespace. The new labels
and corrections/ belong to you and follow your umask, so under 077 nobody else can check the run.

## If a correction is interrupted
Run `plate finish RUN`, which needs no plan or code, or repeat the same `apply`. If one of the
correction's folders has since had its reading or its labels changed, as when the instrument's files are
copied over it, either command says where and changes nothing. Mend that, and run it again.

**Don't delete corrections/.** Without its record, a correction can't be finished. `finish` names a
folder that was relabeled and isn't in its place, if it may read that folder, and you then have to put
the record back. But a skipped last row is only relabeled, and doesn't move. If that was half done,
`finish` may not notice, and say that there's nothing to finish.

A record from an earlier version has no readings, so they aren't compared. An earlier version may also
refuse a run that this one has corrected, so upgrade every copy.

## If you know what an empty well reads
`--empty=LOW:HIGH` makes each well that an explanation leaves empty count as a control with that range,
unless it's planned empty with a range of its own. Without the option, a skipped row isn't proposed if
it left no room for a control, as here:

    sh example/instrument.sh tmp/skipped skipped        # row B of T1 was skipped
    tmp/plate check --empty=-0.2:0.2 example/plan.csv tmp/skipped
    tmp/plate apply --empty=-0.2:0.2 example/plan.csv tmp/skipped fbf5c7729c6e

- **A wrong range can hide a skipped row.** One empty well that reads outside it rules that row out, and
  the run may then pass as sound, or as another mistake.
- **A row that looks empty doesn't by itself rule out the plan,** since samples may read anything. So
  each loaded row still needs a control whose range an empty well doesn't read in.

## If a control has gone bad
One poisoned reference or cracked vial can leave a run undecided. `--ignore=NAME` leaves out the control
that was **planned** for the folder NAME, wherever it was measured. Repeat it for each bad control.

    sh example/instrument.sh tmp/poisoned poisoned        # T1 went in backward, and its Pd-ref is bad
    tmp/plate check --ignore=T1-B1 example/plan.csv tmp/poisoned
    tmp/plate apply --ignore=T1-B1 example/plan.csv tmp/poisoned 66683dde5e9d

Give `apply` the same options as `check`, as the printed command does. The record names each ignored
control, but a later check doesn't remember them.

- **A control that looks bad may be the only sign of a mistake.** A reference that reads 0 may be an
  empty well in a skipped row. Ignore one only if something besides its reading shows that it's bad.
- **With `--empty`, a folder still has to read as empty to be labeled so,** even if its well is ignored.
  Otherwise `check` names the folder, and proposes nothing.

## What's proved, and what's only tested
These are proved. An ignored well doesn't count as a control in them.
- `check` changes nothing, and tries every mistake above. It calls a run sound, or proposes a
  correction, only if that fits every control and the controls rule out all the other explanations.
- Its answer is what really happened, or else undecided, **provided that** what happened is one of those
  explanations, each control reads within its range, and empty wells read as expected. With `--empty`,
  that's within their ranges. Without it, a skipped row's wells have to read within the range of every
  control that has no sample, and outside that of any control with a sample that was planned there.
- A correction is recorded only if it's the one proposed and has the code that you gave. It assigns each
  folder the name and label of the sample that the proposed mistake put in it. With `--empty`, it labels
  a folder as empty only if it read so.
- The program never asks to remove a file or to open one for writing. It sets each old label aside before
  it saves the new one, and only uses a name that's free, or for a label, was free just before.
- An unfinished correction goes on only if the labels that it has saved, and any readings in its record,
  match its folders. It works out from the old labels how far the moves got, and makes only those left.

The proofs stop at the calls that one command makes to the file system. These are only tested:
- Reading the plan, labels, readings and records, when a label counts as matching, all that's printed,
  and what a code covers.
- That a correction gets to its end and leaves the right folders on a disk, even after a kill, a power
  cut or a disk fault.
- That permissions and open files stop a correction just when they should, and that commands which run
  at the same time take turns.

NOTES.md has the finer rules.
