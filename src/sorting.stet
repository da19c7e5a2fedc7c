// The order of most of the service's lists: by date, and then by code.
import time { Date }

// `rows` have to be by code already, as a table's are. The sort is stable, so it needn't compare
// codes, and only the claims call `code_of`.
pub fn by_date_then_code<T: Copy + Owned>(
  take rows: List<T>,
  date_of: pure fn(T) -> Date,
  code_of: pure fn(T) -> Text,
) -> List<T> {
  proved require every later in 0..rows.size {
    every earlier in 0..later { code_of(rows[earlier]) < code_of(rows[later]) }
  }

  claim is_permutation(result, old rows)
  claim every later in 0..result.size {
    every earlier in 0..later {
      (date_of(result[earlier]), code_of(result[earlier]))
        < (date_of(result[later]), code_of(result[later]))
    }
  }

  rows.sort_by(date_of)

  rows
}
