// Runs a link for the tests, on whichever radio they provide.
import ./beamlink { Link, Outcome }

// Returns each step's outcome. It stops early after one whose outcome is `until`.
pub fn run_steps(
  edit link: Link,
  count: Size,
  frame: Str = "frame",
  until: Outcome? = none,
) -> List<Outcome> {
  var outcomes = List<Outcome>()
  for _ in 0..count {
    outcome = link.step(frame)
    outcomes.push(outcome)
    if outcome == until { break }
  }

  outcomes
}
