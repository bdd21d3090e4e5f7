// The draft's problems in words, for the editor and for Chalk it here.
import icons { Icon }
import ./studio

pub view ProblemLines() {
  for i, problem in studio.problems key i {
    <p class="problem"><Icon name={icons.triangle_alert}/>{problem.sentence(studio.shown)}</p>
  }
}
