// The notice that nothing can be signed, which leads to the oldest correction that's in the way.
import ./lab
import ./navigation

pub view ReasonsNeeded() {
  first = lab.unexplained.first() else return
  more = lab.unexplained.size - 1

  <div class="alert warning reasons-needed screen-only">
    <p>
      "None of this run's certificates can be signed, since "
      if more == 0 {
        "correction {first} cleared a failure and has no reason."
      } else {
        "correction {first} and {more.with_noun("other", "others")} cleared failures and have no reason."
      }
    </p>
    <button class="small" on.click={navigation.show_correction(first)}>
      "Explain correction {first}"
    </button>
  </div>
}
