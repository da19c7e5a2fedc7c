// Brings up to date what an earlier release saved.
import server/rules
import ./access
import ./state { database }

// Has each answer that was saved without its modules cover those that its notice shows now. It has
// to finish before any request is served, so that no contract changes first. If it's cut short, the
// next start does the rest. One change may write 64 MiB, and an answer takes up to about 2 KB.
pub fn fill_in_answers(per_change: Int = 10_000) {
  for keys in access.answers_without_modules().chunks(per_change) {
    database.change(rules.no_caller(), (state, _) => {
      for (id, customer) in keys {
        modules = state.modules_shown(id, customer)
        _ = state.answers.update((id, customer), answer => { answer.modules = modules })
      }
    })
  }
}
