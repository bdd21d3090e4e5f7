// The Chalk it here button, which is on the game's screen while the draft is being tried.
import icons { Icon }
import ./problem_lines { ProblemLines }
import ./studio
import ./trial

// This is the one edit that's made while the draft is being tried. Like any other, it may give
// the draft a problem. That goes above the button, since the window may end just below it.
pub view Chalking() {
  <div class="chalking">
    <div role="status">
      <ProblemLines/>
      if not studio.problems.is_empty() {
        <p>"You can play on, but there’s no link until that’s put right."</p>
      }
    </div>
    <button disabled={not trial.can_chalk} on.click={trial.chalk()}>
      <Icon name={icons.square_dashed}/>
      "Chalk it here"
    </button>
  </div>
}
