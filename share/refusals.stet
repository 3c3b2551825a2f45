// Refusals that name every product at fault, so that one look at the form will do. Each fault is a
// whole sentence.
import calls { CallError }

// A fault is given once, though its product may be in several rows.
pub fn text(faults: [Text]) -> Text { Set.of(faults).keys().join(" ") }

// The forms that can be sent again as they are, once the person has seen what has changed.
pub table Form | advice: Str {
  bill         | "Check the bill, and try again."
  sheet        | "Check the sheet, and send it again if it's still right."
}

const out_of_date_code = "changed_elsewhere"

// For a form that was filled in before someone else's change.
pub fn out_of_date(form: Form, faults: [Text]) -> CallError {
  calls.invalid(text(faults + [Text(form.advice)])).with_code(out_of_date_code)
}

pub fn is_out_of_date(refusal: CallError) -> Bool { refusal.code == out_of_date_code }
