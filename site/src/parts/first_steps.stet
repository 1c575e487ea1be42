// Tells the volunteer what to do next while there's nothing to propose.
import ../state

pub view FirstSteps() {
  <div class="panel first-steps">
    <p class="pictures" aria-hidden="true">"🚲 → ⛺ → 🎸"</p>
    <p>
      "Suppose that Ana wants Ben’s tent, Ben wants Chloe’s guitar, and Chloe wants Ana’s bike. "
      "No two of them can swap, but all three can. Rings like that appear here by themselves."
    </p>
    <ol>
      <li class.done={state.club.members.size >= 2}>
        <a href="#people">"Add your colleagues"</a> " and their offices."
      </li>
      <li class.done={state.places.size >= 2}>
        <a href="#things">"Add the things"</a> " that they offer."
      </li>
      <li>
        "For each thing, " <a href="#things">"record what its owner would accept"</a> "."
      </li>
    </ol>
  </div>
}
