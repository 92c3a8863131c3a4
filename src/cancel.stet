// Lets a signal stop work that never waits, such as computing or reading a regular file.
import io
import tasks

// Fails as a wait would if this task has been canceled. A loop whose length depends on the book
// should call it every few milliseconds. Calling it for every policy would slow a fast loop down.
pub fn stop_if_canceled() {
  if not tasks.yield_now() { fail io.Error { path: "the book", reason: :canceled } }
}
