// Brings up to date what an earlier release saved.
import server/rules
import ./access
import ./state { database }

// Has each answer that was saved without its modules cover those that its notice shows now. It has
// to finish before any request is served, so that no contract changes first. If it's cut short, the
// next start does the rest. One change may write 64 MiB, and an answer takes up to about 2 KB.
pub fn fill_in_answers(per_change: Int = 10_000) {
  for keys in access.answers_without_modules().chunks(per_change) {
    database.change(rules.no_caller(), (state, _) => {
      for (id, customer) in keys {
        var answer = state.answers.get((id, customer)) else panic("an answer is never removed")
        if answer.modules is not none { panic("nothing else runs before the upgrade has ended") }
        answer.modules = state.modules_shown(id, customer)
        state.answers.put((id, customer), answer)
      }
    })
  }
}
