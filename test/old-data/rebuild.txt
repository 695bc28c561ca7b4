Rebuild
  rebuild, edition 1 (revision 1)
  Published by rev at 2027-01-09T02:49:23.606Z

BEFORE YOU START
  Check that: old-data, alerts-on, not healthy
  Points of no return: step 1

SAFE STATES
  well: healthy, alerts-on

STEP 1: silence
  WARNING: This is a point of no return. Once you begin, there may be no way back.
  WARNING: Alerts go off.
  | Do silence.
  Afterward: not alerts-on
  If it fails: there is NO checked way back.
  To back out once it's done: there is NO checked way back.

STEP 2: look
  WARNING: You are past a point of no return. There may be no way back from this step.
  | Do look.
  If it fails: there is NO checked way back.
  To back out once it's done: there is NO checked way back.

STEP 3: wipe
  WARNING: You are past a point of no return. There may be no way back from this step.
  | Do wipe.
  Afterward: not old-data
  If it fails: there is NO checked way back.
  To back out once it's done: there is NO checked way back.

STEP 4: restore
  WARNING: You are past a point of no return. There may be no way back from this step.
  | Do restore.
  Afterward: healthy
  If it fails: there is NO checked way back.
  To back out once it's done: run U1 to reach safe state well.

UNDO U1: unsilence (for step 1)
  | Do unsilence.
  Afterward: alerts-on
