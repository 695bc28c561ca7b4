// How far an incident has got through its edition's plan, and what the engineer may do next.
import ./knowledge { Knowledge }
import ./outlines { Outline }

pub type Status = running | finished

// Something for the engineer to do, as a position in the outline.
pub type Task = step(Size)

pub data Progress { known: Knowledge, steps_done: Size = 0 }

pub fn Progress.at_start(outline: Outline) -> Progress {
  Progress { known: Knowledge.of(outline.start) }
}

pub fn Progress.next(self, outline: Outline) -> Task? {
  if @steps_done < outline.steps.size { :step(@steps_done) } else { none }
}

pub fn Progress.status(self, outline: Outline) -> Status {
  if @next(outline) is none { :finished } else { :running }
}
