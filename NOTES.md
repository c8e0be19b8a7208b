# Notes

## Open questions
- **With `--empty`, should a proposal show what an ignored empty well read?** "To be labeled as empty"
  was asked for without `--empty`. But the evidence has no reading for an ignored well, so rule 14
  would fail if its folder is to be labeled as empty. For now rule 14 wins: with `--empty`, the line
  lists just such folders. Despite its "whatever they read", rule 10 still applies to them.

## Rules that must always hold
1. A correction is proposed only when it alone, among the mistakes tried, fits every control.
2. Nothing in a run changes until someone approves that very correction.
3. After a correction, each folder's name and label are those of the sample that was really in it.
4. Measurements are never altered, and no folder is lost.
5. Each folder keeps a record of its original label.
6. An interrupted correction is finished without moving any folder twice.
7. Without `--empty`, a run is never called sound, or corrected for another mistake, while a skipped
   row explains every control that it leaves on the tray and that row isn't shown to be loaded.
8. An unfinished correction changes nothing while a folder that it moves or relabels reads otherwise
   than its record says.
9. `finish` never exits with 0 while a folder that it can read is relabeled but not yet in its place.
10. With `--empty`, no correction labels a folder as empty unless it has a reading within the range
    that applies to that empty well.
11. With `--empty`, if controls and empty wells read within their ranges, the verdict is never
    anything but what happened, among the explanations tried, whatever the other samples read.
12. A correction's record names every control that was ignored in approving it.
13. Without `--ignore`, no well is ignored, so that option changes no other answer or code.
14. A proposal names every folder that it would move without a reading, and shows what each folder that
    it would label as empty read.
15. An unfinished correction changes nothing while a label that it has saved differs from its record.

A well that's ignored isn't a control in rules 1, 7 and 11. Rules 8, 10 and 14 still cover its folder,
so `--ignore` doesn't override rule 10.

## Other rules
- When a row is skipped, the last row's samples are never loaded, and its folders are labeled as
  empty. A control with no sample in the last row isn't lost, and is read in the skipped row.
- With `--empty`, every well that an explanation leaves empty counts as a control, unless it's ignored.
  One that's planned empty keeps any range of its own, and a sample that was never loaded doesn't.
- `--empty` takes `inf` and `-inf`, and spaces around a number, as the plan does. The printed command
  repeats its value as it was typed. The plan still needs a well with a `low` and a `high`.
- `--ignore` goes by the plan file. So it takes a control whose label a correction has blanked, which
  still gets its line of evidence. Of several names that it can't take, the first is reported.
- A repeated `apply` doesn't read the plan, so it doesn't check the names in any `--ignore`.
- Correcting a skipped last row moves no folder, so it needs no `NAME.parked`, and isn't stopped by
  one. The folders that it relabels are otherwise checked and recorded like those that move.
- A run with two mistakes normally gets no proposal. Trays with separate mistakes can be corrected by
  giving each its own plan, though no swap between them is then tried.
- Waiting as `NAME.parked` isn't moving twice: no rename is repeated, and a folder that has arrived
  never moves again.
- A correction that has been approved is finished as it was recorded, without being scored again.
- A reading that's missing or isn't a number neither confirms a mistake nor rules one out.
- A run that fits its plan still exits with 3 if the controls can't rule out some mistake.
- A folder whose label isn't the plan's sample stops the check. A blank label is accepted, and
  reported, only as correcting a skipped row leaves it: in the last row, in a folder that has a
  `before-` label. That well is then taken as planned empty, with no range of its own.
- Trays that the plan leaves out are named, and otherwise ignored, but a planned tray may have no extra
  wells. A name that no plan could give a tray, as with a space at either end, isn't listed.
- Column names in the plan may be in any case, but no two may be the same. Other columns are
  ignored, and a range may end in `inf` or `-inf`. A blank line is skipped, but not one of commas.
- No link inside a run is followed.
- A code stops working if a control's reading or range, or a move or its label, changes. So it needs
  the same `--empty` as its check, unless no well of its evidence goes by that range. It needs the
  same wells to be ignored, in any order, and doesn't cover their readings or ranges.
- A reading that changes between `check` and `apply`, in a folder where no control was measured,
  leaves the code working. The record has the reading at `apply`.
- An unfinished correction with a record that has no readings still waits for open files.
- Only a new approval asks where the user may write. It goes ahead if the system can't be asked, as
  before Linux 5.8. Only a new approval looks for sticky bits, too. With no /proc/self/status, it takes
  root, and nobody else, to override one.
- A correction isn't begun if `corrections/` already has a mark with its number, such as `1.done`
  without `1.json`, or if a folder that would move has a `before-` label with that number or a higher
  one. So a corrected run has to keep its `corrections/` to be corrected again.
- Until an interrupted correction is finished, the run can't be checked. If one of its folders is
  gone, or its label files show that something else has moved them, `finish` moves nothing and says
  where.
- An unfinished correction looks for its folders under their own names and `NAME.parked`, so a copy
  under another name doesn't hold it up. It reports a changed reading ahead of a changed label.
- A wrong label under a folder's new name stops an unfinished correction before any change, even if
  that folder has no `before-` label.
- If `finish` completes one correction in a run that has lost another's record, it says both, and
  exits with 2. A repeated `apply` only speaks for its own correction.
- A folder with a label file of its own name counts as in its place, whatever other labels it has,
  unless its correction is unfinished.
- A run can be corrected again, as after a fix to its plan. There's no separate undo.
- Commands wait for each other by an flock on the run's folder.
