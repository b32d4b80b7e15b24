// Clear's question, which closes if the poses change while it's up.
import widgets/dialog
import ./book

pub action ask() {
  skip if running

  asked_about = copy book.poses
  question = "Clear {asked_about.size.with_noun("pose", "poses")} from the sheet?"
  detail = "You can undo this, but not after a reload."
  if await dialog.confirm(
    question,
    detail: detail,
    accept: "Clear the sheet",
    is_destructive: true,
  ) {
    book.clear(asked_about)
  }
}

task withdraw_question {
  restart on book.poses

  ask.stop()
}
