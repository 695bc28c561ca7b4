# Notes

## Open questions about the spec
- **Who writes the warning at a point of no return?** Here the service finds the point, and the
  author has to write the warning. Otherwise the check fails. A warning that the service made up
  couldn't say what's about to be lost, and a procedure could lose its undo step unnoticed.
- **What has a failed step done?** Here, any part of what it establishes and removes, and nobody
  knows which. If its author marks it `atomic`, it has done nothing.
- **May a reviewer publish their own work?** Here, not a revision of a runbook that they saved. They
  may publish one that calls a procedure of theirs, or a team of two could get stuck.
- **Should a runbook stay published once a changed procedure makes its recheck fail?** Here it does,
  since it still has the revisions that passed. Its readers are told about the recheck.

## Rules that must always hold
1. Every published step has a checked way back to a declared safe state, or a warning before it.
2. A way back never tells me to run a step whose requirements are unmet, however much of the failed
   step took effect.
3. What's published never changes. It keeps the exact revisions that it was checked with.
4. When a shared procedure changes, every runbook that calls it is rechecked, even through another
   procedure, and nothing is published on the strength of the old check.
5. Only a reviewer publishes, and they publish exactly what they reviewed.
