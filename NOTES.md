# Notes

## Open questions
- **What does the instrument write?** The spec gives no formats, so README.md defines them: a
  folder `TRAY-WELL` for each well, with a label file and one reading in it.
- **Can a run have two mistakes at once?** Only single mistakes are tried, so such a run normally
  gets no proposal. Trays with separate mistakes can be corrected by giving each its own plan.
- **Where does the last row go when a row is skipped in a full tray?** We take it that those samples
  were never loaded, so the skipped row's folders are labeled as empty. A control that was never
  loaded doesn't fit.
- **Does waiting under a temporary name count as moving twice?** A cycle has no free name to start
  with, so one folder of each goes to its new name by way of `NAME.parked`. We read the spec as
  saying that no rename is repeated, and that a folder that has arrived never moves again.

## Rules that must always hold
1. A correction is proposed only when it alone, among the mistakes tried, fits every control.
2. Nothing in a run changes until someone approves that very correction.
3. After a correction, each folder's name and label are those of the sample that was really in it.
4. Measurements are never altered, and no folder is lost.
5. Each folder keeps a record of its original label.
6. An interrupted correction is finished without moving any folder twice.
