// The club as it's saved in this browser, and what follows from it. Every change goes through here.
import json { Json }
import locale
import storage
import time { Date }
import widgets/toasts
import ./rules/club { Club }
import ./rules/example
import ./rules/plan
import ./rules/queue
import ./rules/refusal { Refusal }

data Saved is Json { club: Club, is_example: Bool = false }

pub var today = local_today()

var first_visit = example_saved()

live store = storage.slot("swap-circle", @first_visit)

pub live club = @store.value.club
pub live places = queue.of(@club)
pub live proposal = plan.propose(@club)

// The page may be left open overnight.
task follow_the_date {
  loop {
    await sleep(1m)
    @today = local_today()
  }
}

fn local_today() -> Date { locale.local_date(Clock.now()) else time.date(Clock.now()) }

fn example_saved() -> Saved {
  Saved { club: example.club_as_of(local_today()), is_example: true }
}

// Saves a change, or fails and saves none of it.
pub fn change(make_change: pure fn(edit Club, Date) fails Refusal) {
  day = @today
  @store.change(saved => {
    var changed = copy saved.club
    make_change(edit changed, day)
    saved.club = changed
  })
}

// This is for a button that has no form in which to show a refusal.
pub fn change_and_tell(news: Str, make_change: pure fn(edit Club, Date) fails Refusal) {
  change(make_change) catch refusal { return toasts.show(refusal.message, kind: :error) }
  toasts.show(news, kind: :success)
}
