// The kinds that people are asking for, to read or to send round.
import icons { Icon }
import locale
import ./clipboard
import ../rules/demand { Demand }
import ../state
import ../words

pub view WantedList() {
  live demands = sorted_demands()

  <section class="panel wanted" aria-label="Wanted list">
    <h2>"Wanted"</h2>
    if @demands.is_empty() {
      <p class="muted">"Nobody is asking for a kind of thing."</p>
    } else {
      <ul>
        for each in @demands {
          <li>
            <span class="stacked"><strong>{each.kind}</strong><small>{askers(each)}</small></span>
            <span class="badge" class.warning={each.free == 0}>{supply(each)}</span>
          </li>
        }
      </ul>
      <button on.click={await clipboard.copy_to_send(as_text(@demands), "list")}>
        <Icon name={icons.copy_icon}/>
        "Copy the list"
      </button>
    }
  </section>
}

// Kinds with nothing free come first, and each group is alphabetical.
fn sorted_demands() -> List<Demand> {
  var demands = demand.of(state.club)
  locale.sort_by(edit demands, each => each.kind)
  demands.sorted_by(each => each.free > 0)
}

fn askers(each: Demand) -> Text {
  var members = copy each.askers
  locale.sort_by(edit members, id => state.club.member(id).name)
  words.names(state.club, members)
}

fn supply(each: Demand) -> Text {
  if each.free == 0 { "none free" } else { "{each.free} free" }
}

fn as_text(demands: [Demand]) -> Text {
  lines = demands.map(each => "• {each.kind} ({askers(each)}, {supply(each)})")
  "Wanted in the swap club:\n\n{lines.join("\n")}"
}
