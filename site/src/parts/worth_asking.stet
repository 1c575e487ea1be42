// Questions for the volunteer to ask, each of which would close a ring if the answer is yes.
import unicode
import ./clicks
import ../rules/club { Wish }
import ../rules/questions { Question }
import ../state
import ../state/changes
import ../words

const max_questions = 3

pub view WorthAsking() {
  live asked = questions.worth_asking(state.club, state.proposal, max_questions)

  if not @asked.is_empty() {
    <section class="panel questions" aria-label="One wish away" tabindex="-1">
      <h2>"One wish away"</h2>
      <ul>
        for question in @asked { <QuestionRow question={question}/> }
      </ul>
    </section>
  }
}

view QuestionRow(question: Question) {
  wish = question.wish
  name = words.short_name(state.club, state.club.item(wish.gives).owner)
  trade =
    "{words.owned_item(state.club, wish.gets)} for their {words.item_name(state.club, wish.gives)}"
  size = unicode.lower(words.size_label(question.circle))

  <li>
    <p class="question">"Would {name} take {trade}?"</p>
    <p class="muted">
      "That would make a {size} for {words.people_in(state.club, question.circle)}."
    </p>
    <div class="row">
      <button
        class="small"
        aria-label="{name} said yes to {words.item_name(state.club, wish.gets)}"
        on.click={if not clicks.is_repeat(event) { accept(wish, "{name} would take {trade}.") }}
      >
        "{name} said yes"
      </button>
      <button
        class="ghost small"
        aria-label="{name} said no to {words.item_name(state.club, wish.gets)}"
        on.click={if not clicks.is_repeat(event) { refuse(wish, "{name} wouldn’t take {trade}.") }}
      >
        "{name} said no"
      </button>
    </div>
  </li>
}

fn accept(wish: Wish, news: Str) {
  changes.attempt_and_tell(news, (edit club, _) => club.add_wish(wish))
}

fn refuse(wish: Wish, news: Str) {
  changes.attempt_and_tell(news, (edit club, _) => club.turn_down(wish))
}
