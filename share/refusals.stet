// Why a step over several half days was refused. It travels as a refusal of several fields, each
// named by its half day's number.
import calls { CallError }
import ./shifts { Shift }

pub data Refusal { shift: Shift, reason: Text, is_cured_by_moving_up: Bool = false }

pub fn as_error(refusals: [Refusal]) -> CallError {
  in_order = refusals.sorted_by(it => it.shift.number())
  calls.invalid_fields(in_order.map(it => calls.invalid(it.reason, field: "{it.shift.number()}")))
}

// Returns an empty list if the error isn't about particular half days.
pub fn listed_in(error: CallError) -> List<Refusal> {
  first = calls.Problem { field: error.field, message: error.message }
  ([first] + (error.others else [])).filter_map(problem => {
    number = try problem.field?.to_int()
    Refusal { shift: try Shift.from_number(number), reason: problem.message }
  })
}
