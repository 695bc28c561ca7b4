import format
import ./checker
import ./samples { call, runbook, saved, step }

test "a printout has each warning before its step, and each way back after it" {
  drafted = runbook(
    "+serving +data -locked",
    ["normal +serving +data"],
    [
      step("look !locked"),
      call("drain"),
      step("wipe -data", is_atomic: true, warning: "The data goes.\nSTEP 9: all of it"),
      step("reload +data"),
    ],
  )

  procedures = saved([("drain", [step("drain -serving", ["undrain +serving"])])], revision: 3)
  outcome = checker.check(drafted, procedures)
  summary = EditionSummary {
    runbook: "rebuild",
    title: "Rebuild the index",
    edition: 2,
    revision: 5,
    standing: :superseded,
    reviewer: "rex",
    published_at: Moment.epoch(),
    procedures: outcome.pins,
  }

  plan = views.of_plan(outcome.plan else panic("its calls were expanded"))
  expect text_of(EditionView { summary: format.Flat(summary), plan }) == """
    Rebuild the index
      rebuild, edition 2 (revision 5)
      Published by rex at 1970-01-01T00:00:00.000Z
      Checked with: drain revision 3
      NOTE: There is a later edition.

    BEFORE YOU START
      Check that: serving, data, not locked
      Points of no return: step 3

    SAFE STATES
      normal: serving, data

    STEP 1: look
      Requires: not locked
      | Do look.
      If it fails: stop there. That is safe state normal.
      To back out once it's done: stop there. That is safe state normal.

    STEP 2: drain (from drain)
      | Do drain.
      Afterward: not serving
      If it fails: run U1 to reach safe state normal.
      To back out once it's done: run U1 to reach safe state normal.

    STEP 3: wipe
      WARNING: This is a point of no return. Once you begin, there may be no way back.
      WARNING: The data goes.
      WARNING: STEP 9: all of it
      | Do wipe.
      Afterward: not data
      If it fails: run U1 to reach safe state normal.
      To back out once it's done: there is NO checked way back.

    STEP 4: reload
      WARNING: You are past a point of no return. There may be no way back from this step.
      | Do reload.
      Afterward: data
      If it fails: there is NO checked way back.
      To back out once it's done: run U1 to reach safe state normal.

    UNDO U1: undrain (for step 2)
      | Do undrain.
      Afterward: serving

    """
}
