// How a search learns that it's been canceled, and what it then fails with.

import tasks

// The search was stopped before it had tried everything.
pub data Canceled {}

pub Canceled is Shown {
  fn text(self) -> Text { "the search was canceled" }
}

// Lets other tasks run, and returns false if the search is canceled. Claims name this function,
// since they can't name one in `tasks`.
pub fn may_go_on() -> Bool { tasks.yield_now() }
