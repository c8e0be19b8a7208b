# Notes

## Rules that must always hold
1. A correction is proposed only when it alone, among the mistakes tried, fits every control.
2. Without `--empty`, a run is never called sound, or corrected for another mistake, while a skipped
   row explains every control that it leaves on the tray and that row isn't shown to be loaded.
3. With `--empty`, if controls and empty wells read within their ranges, the verdict is never
   anything but what happened, among the explanations tried, whatever the other samples read.
4. With `--empty`, no correction labels a folder as empty unless it has a reading within the range
   that applies to that empty well.
5. A proposal names every folder that it would move without a reading, and shows what each folder that
   it would label as empty read.
6. Nothing in a run changes until someone approves that very correction, and its record names every
   control that was ignored in approving it.
7. After a correction, each folder's name and label are those of the sample that was really in it.
8. Measurements are never altered, no folder is lost, and each keeps a record of its original label.
9. An interrupted correction is finished without moving any folder twice. A folder may wait as
   `NAME.parked`, but no rename is repeated, and one that has arrived never moves again.
10. An unfinished correction changes nothing while its record differs from the reading of a folder that
    it moves or relabels, or from a label that it has saved.
11. `finish` never exits with 0 while a folder that it can read is relabeled but not yet in its place.

An ignored well isn't a control in rules 1 to 3, but rules 4, 5 and 10 still cover its folder.

## Other rules
### The plan and the run
- Column names in the plan may be in any case, but no two may be the same. Other columns are
  ignored. A blank line is skipped, but not one of commas.
- A range, in the plan or in `--empty`, may end in `inf` or `-inf` and have spaces around a number.
- The plan needs a well with a `low` and a `high`, even with `--empty`.
- A planned tray may have no extra wells in the run. Another tray is named as unplanned if a folder
  directly in the run has a name that a plan could give one of its wells. Files and links don't count.
- A folder whose label isn't the plan's sample stops the check. A blank label is accepted, and
  reported, only as correcting a skipped row leaves it: in the last row, in a folder that has a
  `before-` label. That well is then taken as planned empty, with no range of its own.
- Space around a label doesn't count. Readings compare as numbers, so 90.30 is 90.3, and one that's
  missing or isn't a number is "no reading".
- No link inside a run is followed.
- Commands wait for each other by an flock on the run's folder.
- Output that can't be written is a failure, though a closed pipe just ends the command with 141.

### Checking
- A row with no samples can't be skipped.
- When a row is skipped, its folders take the last row's names, and are labeled as empty. A well that's
  planned empty in the last row isn't lost, and is read in its column of the skipped row.
- With `--empty`, a sample that was never loaded is read there too, and expects that range, whatever its
  own. Without the option, a control that was never loaded is unread, unless the skipped row is *shown to
  be loaded*, and then it's a miss. A row is shown to be loaded if the plan gives it a control that has a
  sample, and each such control reads within its range in its own planned well.
- With `--empty`, "To be labeled as empty" lists just the folders that take an ignored well's name, as
  the evidence has the others' readings. Rule 4 applies to them, despite its "whatever they read".
- A run with two mistakes normally gets no proposal. Trays with separate mistakes can be corrected by
  giving each its own plan, though no swap between them is then tried.
- An ignored well has no part in any score, or in showing a row to be loaded. Its line of evidence reads
  `NAME is ignored`.
- `--ignore` takes only a well that the plan file gives a range, even if a correction has blanked its
  label, and one such well has to be left. Of several names that it can't take, the first is reported.
- The printed command repeats the value of `--empty` as it was typed.

### Approving
- A code stops working if a control's reading or range, or a move or its label, changes. So it needs
  the same `--empty` as its check, unless no well of its evidence goes by that range. It needs the
  same wells to be ignored, in any order. It covers no other reading or range, not even an ignored
  well's, and the record has the readings as they are at `apply`.
- Only a new approval asks where the user may write, or looks for sticky bits. Measurements, and folders
  that are left alone, may be read-only. It goes ahead if the system can't be asked, as before Linux 5.8.
- A sticky bit stops a user who owns neither that folder nor what's to be renamed, and lacks CAP_FOWNER.
  With no /proc/self/status, root and nobody else is taken to have that.
- An approval is refused if a name that it needs is taken. A skipped last row needs no `NAME.parked`,
  but the folders that it relabels are otherwise checked and recorded like those that move.
- A run can be corrected again, as after a fix to its plan, so long as it keeps its `corrections/`. A
  correction isn't begun if that already has a mark with its number, such as `1.done` without `1.json`,
  or if a folder that would move has a `before-` label with that number or a higher one.

### Finishing
- An approved correction is finished as it was recorded, without being scored again. So a repeated
  `apply` doesn't read the plan, need the options or check the names in any `--ignore`.
- Until an interrupted correction is finished, the run can't be checked.
- It looks for its folders under their own names and `NAME.parked`, so a copy under another name
  doesn't hold it up. If one is gone, or its label files show that something else has moved them, it
  moves nothing and says where.
- A wrong label under a folder's new name stops it. In a folder with its `before-` label, so does a label
  file under the old name, or a new label that's missing though `corrections/` says that all were saved.
  It reports a changed reading ahead of any of those.
- If `finish` completes one correction in a run that has lost another's record, it says both, and
  exits with 2. A repeated `apply` only speaks for its own correction.
- With no unfinished record, a folder directly in the run is out of its place if it has a `before-` label
  but no label file of its own name. `finish` names the first in byte order, and exits with 2.
