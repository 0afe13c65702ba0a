// How the tests with a plain model tell whether the server agreed to a request.
import calls

// Any refusal has to be for the request itself, and not for who sent it or for a bug.
pub fn is_accepted(call: fn() fails calls.CallError) -> Bool {
  call() catch refusal {
    expect refusal.kind is :invalid
    return false
  }

  true
}
