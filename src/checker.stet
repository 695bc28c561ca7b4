// Checks a runbook: expands its calls, tries a failure at each step, and builds the recovery
// instructions.
import ./documents { Name, Runbook }
import ./expansion { Pin }
import ./knowledge { Knowledge }
import ./outlines { Outline }
import ./plans { Plan, Recovery }
import ./problems { MissingWarning, Problem, UnmetRequirements }
import ./revisions { Procedures }
import ./search { Finding, Search }
import ./sources

// What a check found. There's no plan if the calls couldn't be expanded.
pub data Outcome { pins: List<Pin>, called: List<Name>, problems: List<Problem>, plan: Plan? }

pub fn Outcome.has_passed(self) -> Bool { @problems.is_empty() }

// The outcome was made from this runbook and from the saved revisions that it pins, which needn't
// be the latest any more.
pub spec fn Outcome.is_true_to(self, runbook: Runbook, procedures: Procedures) -> Bool {
  opaque

  sources.are_saved(@pins, procedures)
    and (sources.is_cut_short(@problems)
      or sources.has_every_call(@called, runbook, @pins, procedures))
    and (if @plan is some(plan) {
      sources.is_outline_of(plan.outline, runbook, sources.shelf_of(@pins, procedures))
    })
}

// An outcome stays true as more revisions are saved.
pub proof fn stays_true(outcome: Outcome, runbook: Runbook, before: Procedures, after: Procedures) {
  about outcome.is_true_to(runbook, before), outcome.is_true_to(runbook, after)
  claim if outcome.is_true_to(runbook, before) and sources.keeps_rows(before, after) {
    outcome.is_true_to(runbook, after)
  }
}

pub fn check(runbook: Runbook, procedures: Procedures) -> Outcome {
  claim if result.plan is some(plan) { plan.ways_back_work() }
  claim result.is_true_to(runbook, procedures)
  claim sources.pins_the_latest(result.pins, result.called, procedures)

  expansion.Expansion { outline, pins, called, problems } = expansion.expand(runbook, procedures)
  if not problems.is_empty() { return Outcome { pins, called, problems, plan: none } }

  (plan, found_problems) = try_failures(outline)
  if not plan.ways_back_work() { panic("the search found a way back that doesn't work") }
  Outcome { pins, called, problems: found_problems, plan }
}

data Findings { if_it_fails: Finding, once_done: Finding }

// A step whose requirements are unmet is reported and then taken as done, so that the author hears
// about the later steps too.
fn try_failures(outline: Outline) -> (Plan, List<Problem>) {
  claim result.0.outline == outline

  var known = Knowledge.of(outline.start), finder = Search(outline)
  var problems = List<Problem>(), findings = List<Findings>()
  for at, step in outline.steps {
    action = step.action
    unmet = known.unmet(action.requires, action.requires_absent)
    if not unmet.is_empty() {
      problems.push(:unmet_requirements(UnmetRequirements {
        step: at + 1,
        name: action.name,
        unmet,
      }))
    }

    var failed = copy known
    if not step.atomic { failed.interrupt(action) }
    known.complete(action)
    findings.push(Findings {
      if_it_fails: finder.find(failed, outline.begun_at_failure(at)),
      once_done: finder.find(known, at + 1),
    })
  }

  recoveries = findings.map(found => Recovery {
    if_it_fails: found.if_it_fails.way_back(),
    once_done: found.once_done.way_back(),
  })

  plan = Plan { outline, recoveries }
  for at, step in outline.steps {
    if plan.mark(at) == :point_of_no_return and step.warnings.is_empty() {
      problems.push(:missing_warning(missing_warning(at, step.action.name, findings[at])))
    }
  }

  for loss in plan.unwarned_losses() { problems.push(:unwarned_loss(loss)) }
  (plan, problems)
}

fn missing_warning(at: Size, name: Name, findings: Findings) -> MissingWarning {
  if findings.if_it_fails is :dead_end(nearest) {
    return MissingWarning { step: at + 1, name, no_way_back: :if_it_fails, nearest }
  }

  :dead_end(nearest) = findings.once_done else panic("a point of no return lacks a way back")
  MissingWarning { step: at + 1, name, no_way_back: :once_done, nearest }
}
