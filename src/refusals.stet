// Refusals that several routes give.
import error

// A 400 that names the request's field, such as "lines[2].sku".
pub fn bad_field(
  field: Str,
  take reason: error.Sentence,
  take code: error.Sentence = "",
) -> error.Error {
  error.with_field(error.bad_request(reason, code), field)
}
