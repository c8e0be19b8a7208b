# Notes

## Open questions
- **What does the instrument write?** The spec gives no formats, so README.md defines them: a
  folder `TRAY-WELL` for each well, with a label file and one reading in it.
- **Can a run have two mistakes at once?** Only single mistakes are tried, so such a run normally
  gets no proposal. Trays with separate mistakes can be corrected by giving each its own plan.
- **Where does the last row go when a row is skipped in a full tray?** We take it that those samples
  were never loaded, so the skipped row's folders are labeled as empty. A control that was never
  loaded doesn't fit.
- **Does waiting under a temporary name count as moving twice?** A cycle has no free name to start
  with, so one folder of each goes to its new name by way of `NAME.parked`. We read the spec as
  saying that no rename is repeated, and that a folder that has arrived never moves again.

## Rules that must always hold
1. A correction is proposed only when it alone, among the mistakes tried, fits every control.
2. Nothing in a run changes until someone approves that very correction.
3. After a correction, each folder's name and label are those of the sample that was really in it.
4. Measurements are never altered, and no folder is lost.
5. Each folder keeps a record of its original label.
6. An interrupted correction is finished without moving any folder twice.

## Other rules
- A reading that's missing or isn't a number neither confirms a mistake nor rules one out.
- A run that fits its plan still exits with 3 if the controls can't rule out some mistake.
- A folder whose label isn't the plan's sample stops the check. A blank label is accepted, and
  reported, unless the well is a control: that's how a sample that was never loaded is left.
- Folders of trays that the plan doesn't name are ignored, but a planned tray may have no extra wells.
- Column names in the plan may be in any case, other columns are ignored, and a range may end in
  `inf` or `-inf`.
- No link inside a run is followed.
- A code stops working if a control's reading or range, or a move or its label, changes.
- A correction isn't begun while a file that would move is open for writing. Linux only tells that
  of files on a local disk that belong to the user, or of anyone's to root.
- Until an interrupted correction is finished, the run can't be checked. If something else has moved
  its folders meanwhile, `finish` moves nothing and names them.
- A run can be corrected again, as after a fix to its plan. There's no separate undo.
- A new label file belongs to whoever approves the correction, and follows their umask.
- Commands wait for each other by an flock on the run's folder.
