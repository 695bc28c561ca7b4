// Refuses a new document or note that has text which nobody could see, such as a warning that's
// only a zero-width space. Title and Prose can't have this rule, since rows that are saved may
// break it.
import error
import unicode
import ./documents { Entry }

const blank_braille = '\u{2800}'

fn is_visible(char: Char) -> Bool {
  unicode.char_width(char) > 0
    and not (char.is_space() or unicode.is_default_ignorable(char) or char == blank_braille)
}

pub fn refuse_if_unseen(field: Str, text: Str) {
  if not text.chars.any(char => is_visible(char)) {
    fail error.with_field(error.bad_request("must have a visible character"), field)
  }
}

pub fn refuse_unseen_text(title: Str, entries: [Entry]) {
  refuse_if_unseen("title", title)
  for at, entry in entries {
    match entry {
      :call(call) => if call.warning is some(text) { refuse_if_unseen("steps[{at}].warning", text) }
      :step(step) => {
        refuse_if_unseen("steps[{at}].instruction", step.action.value.instruction)
        if step.warning is some(text) { refuse_if_unseen("steps[{at}].warning", text) }
        for turn, undo in step.undo {
          refuse_if_unseen("steps[{at}].undo[{turn}].instruction", undo.instruction)
        }
      }
    }
  }
}
