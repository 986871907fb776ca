// The question that's asked before a half-made piece is lost.
import router
import widgets/dialog
import ./bench
import ./cover

const question = "Leave this piece?"

// Returns true for a yes.
pub fn ask(detail: Str) -> Bool {
  await dialog.confirm(question, detail: detail, accept: "Leave it", decline: "Stay")
}

task ask_before_leaving_the_page {
  run while bench.piece.is_half_made() and not cover.is_kept()

  await router.ask_before_leaving(question)
}
