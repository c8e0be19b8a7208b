# Notes

## Rules that must always hold
1. A correction is proposed only when it alone, among the mistakes tried, fits every control.
2. Without `--empty`, a run is never called sound, or corrected for another mistake, while a skipped
   row explains every control that it leaves on the tray and that row isn't shown to be loaded.
3. With `--empty`, if controls and empty wells read within their ranges, the verdict is never
   anything but what happened, among the explanations tried, whatever the other samples read.
4. With `--empty`, no correction labels a folder as empty unless it has a reading within the range
   that applies to that empty well.
5. A proposal names every folder that it would move without a reading, and shows what each folder that
   it would label as empty read.
6. Nothing in a run changes until someone approves that very correction, and its record names every
   control that was ignored in approving it.
7. After a correction, each folder's name and label are those of the sample that was really in it.
8. Measurements are never altered, no folder is lost, and each keeps a record of its original label.
9. An interrupted correction is finished without moving any folder twice. A folder may wait as
   `NAME.parked`, but no rename is repeated, and one that has arrived never moves again.
10. An unfinished correction changes nothing while its record differs from the reading of a folder that
    it moves or relabels, or from a label that it has saved.
11. `finish` never exits with 0 while a folder that it can read is relabeled but not yet in its place.

An ignored well isn't a control in rules 1 to 3, but rules 4, 5 and 10 still cover its folder.

## Other rules
### The plan and the run
- Column names in the plan may be in any case, but no two may be the same. Other columns are
  ignored. A blank line is skipped, but not one of commas.
- A range, in the plan or in `--empty`, may end in `inf` or `-inf` and have spaces around a number.
- The plan needs a well with a `low` and a `high`, even with `--empty`.
- A planned tray may have no extra wells in the run.
- No link inside a run is followed.
- Commands wait for each other by an flock on the run's folder.

### Checking
- A reading that's missing or isn't a number neither confirms a mistake nor rules one out.
- A control with no sample in the last row isn't lost when a row is skipped. It's read in that row.
- A run with two mistakes normally gets no proposal. Trays with separate mistakes can be corrected by
  giving each its own plan, though no swap between them is then tried.
- `--ignore` goes by the plan file. So it takes a control whose label a correction has blanked, which
  still gets its line of evidence. Of several names that it can't take, the first is reported.
- The printed command repeats the value of `--empty` as it was typed.

### Approving
- A code stops working if a control's reading or range, or a move or its label, changes. So it needs
  the same `--empty` as its check, unless no well of its evidence goes by that range. It needs the
  same wells to be ignored, in any order. It covers no other reading or range, not even an ignored
  well's, and the record has the readings as they are at `apply`.
- Only a new approval asks where the user may write, or looks for sticky bits. It goes ahead if the
  system can't be asked about writing, as before Linux 5.8. With no /proc/self/status, it takes root,
  and nobody else, to override a sticky bit.
- Correcting a skipped last row needs no `NAME.parked`, and isn't stopped by one.
- A run can be corrected again, as after a fix to its plan, so long as it keeps its `corrections/`. A
  correction isn't begun if that already has a mark with its number, such as `1.done` without `1.json`,
  or if a folder that would move has a `before-` label with that number or a higher one.

### Finishing
- An approved correction is finished as it was recorded, without being scored again. So a repeated
  `apply` doesn't read the plan, or check the names in any `--ignore`.
- Until an interrupted correction is finished, the run can't be checked.
- It looks for its folders under their own names and `NAME.parked`, so a copy under another name
  doesn't hold it up. If one is gone, or its label files show that something else has moved them, it
  moves nothing and says where.
- It reports a changed reading ahead of a changed label. A wrong label under a folder's new name stops
  it before any change, even if that folder has no `before-` label.
- If `finish` completes one correction in a run that has lost another's record, it says both, and
  exits with 2. A repeated `apply` only speaks for its own correction.
- A folder with a label file of its own name counts as in its place, whatever other labels it has,
  unless its correction is unfinished.
