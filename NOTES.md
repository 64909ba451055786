# Notes

## Open questions about the spec
- **How fast should the group go?** The spec has the user give only the travels and the mismatch
  limit, but no speed is safe for both a lifting column and a copy job. So the user also gives a top
  pace.
- **What is a mismatch between unequal travels?** Here it's the difference in progress, counted in
  units of the longest travel. A shorter mover gets the benefit of its own rounding, or one of its
  units could pass the limit by itself.
- **Is the leader part of the mismatch?** Here it isn't. Movers that are all equally far from the
  leader aren't stopped, and are driven toward it.
- **Does a stop end by itself?** Here it lasts until the user resumes.

## What must always hold
1. When the movers are further apart than I allowed, all of them stop in that same step.
2. When a reading is too old to trust, all of them stop in that same step.
3. Once they've stopped, nothing moves until I say so.
4. The leader never advances while a lagging mover is at full drive.
5. The final targets are exactly the positions that I asked for, and no target is ever outside a
   mover's travel.
6. Movers that can do the job finish it together, without a needless stop.
