// The versions of the book that Undo and Redo lead to.
import extra/undo
import ../rules/book { Book }

var steps = undo.History<Book>.new(max_steps: 100)

pub live has_earlier = @steps.can_undo()
pub live has_later = @steps.can_redo()

pub fn record(before: Book) { @steps.record(before) }

// Goes back a step from `current`, and returns the version that's there.
pub fn step_back(take current: Book) -> Book {
  @steps.undo(edit current)
  current
}

pub fn step_forward(take current: Book) -> Book {
  @steps.redo(edit current)
  current
}

// Undo would erase another tab's work, so this is called whenever its book replaces this tab's.
pub fn clear() { @steps.clear() }
