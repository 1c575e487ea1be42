# Reviews

## 2027-01-09, of 1837e58 (after kinds could be renamed)

I tried the built page in Chromium. These went well:

- 840 random steps in 70 small clubs, with 140 renames, 73 merges, rings, withdrawals and Undo. Each
  rename, and the proposals after each step, matched a model that I wrote apart from the project's.
- Odd kind names, double clicks at five window sizes, forms left open while another tab saved, and
  saved clubs that were cut short or broke each of the first seven rules.
- Random clubs of up to 300 members and 600 things, and one with 500 completed rings.

"The tent club" below is the one in the ticket's cases. Ana has a Bike and a Lamp, Ben a Dome (kind
Tent), Cy a Guitar and Dev a Tipi (kind Tents). Ben would take the Guitar, Cy the Bike and Dev the
Lamp, and Ana has a request for any Tent, for either of her things.

### Bugs, worst first

**1. After a save has failed, Undo erases what another tab has saved since.**

- Input: open the tent club in tabs A and B. Fill the site's localStorage under another key. In A,
  rename Tent to Shelter, and A warns that it isn't saving. Remove the filler. In B, start the ring
  and tick Ana's and Ben's agreements, which are saved. In A, click Undo.
- Right answer: the ring and its agreements stay. README.md says that Undo lasts only until another
  tab saves, and without the failed save that's so.
- What it did: A said "Undone: Renamed Tent to Shelter." and dropped its warning. The ring was gone
  from both tabs, also after a reload. B gave no warning, its Undo was disabled, and no copy was
  left in storage. It's the same if B is only opened after the failed save.
- Before that Undo, A never showed B's ring, and went on proposing it. A's later changes weren't
  saved either, though there was room again. It blamed the browser, and didn't mention the other tab.

**2. A second unreadable club stops being offered after one click.**

- Input: put `{first` under `swap-circle` in localStorage, load the page, and tick an agreement in
  the example. Leave the notice alone. Then put `{second` there, reload, and tick one again. Click
  **Download it**.
- Right answer: `{second` can still be downloaded. README.md says that an unreadable club is offered
  until it's deleted, or another takes its place. The second is also the newer work.
- What it did: it downloaded `{first`, also after a reload. After **Delete it**, nothing was offered
  at all. `{second` was still in storage, under `swap-circle.unread.2`, out of the volunteer's reach.

**3. A club within the stated size takes 8 seconds for each change.** Its shape is unusual.

- Input: 99 members in one office, 198 things and 100 requests. Ana has 50 things of the kind Book,
  which she'd give for any Game, and 50 DVDs, which she'd give for any Puzzle. 49 people each have a
  Game, and ask for any DVD. 49 more each have a Puzzle, and ask for any Book. Add a member.
- Right answer: "No ring closes yet" within two seconds, which README.md gives for 100 members, 200
  things and 200 requests.
- What it did: it gave that answer, but froze for 8 s on the save, and for 7 s on loading. So did a
  club where one person has all of 50 Games and 50 Puzzles. With 20 Books, 20 DVDs and 30 people on
  each side, it took 0.5 s.

### For the owner to decide

I saw each of these. They may be as intended, but could hurt someone.

- **A rename that the browser won't store closes its form,** and says "Renamed Tent to Shelter."
  beside the page's warning. The ticket says that an unsaved rename's form stays open.
- **A merge can be refused,** which the ticket doesn't foresee, while rings are bringing someone a
  thing of each kind. The message doesn't say whose rings to complete or cancel.
- **A thing's form doesn't notice another tab's change to its wishes.** Pick the Dome in the Lamp's
  form. In another tab, record that Ana withdraws over the Dome. The form then saves without a word,
  and lifts her no for the Lamp. README.md says that a form is refused "whichever field that was".
- **The search's limit can pass over a long wait in a club of 41.** Ana would give a Bike for any
  Book, 20 people a Book for any Game, and 20 a Game for any Bike. Ben's Book has waited 80 days but
  was entered last, and the one ring goes to a Book that has waited 5. The page does say that a
  fairer set may exist.
- **The Wanted list advertises a request that has nothing left to give.** With both of Ana's things
  off offer, it still gives Tent (Ana, 1 free). Only the table beside it warns of that.
- **A note can change under an agreement.** Ana agreed to the Dome by request, and the ring stayed
  final when its note became "Poles missing".
- **Someone can be asked about a thing that they withdrew over,** for a thing that they add later.
- **A tab from before there were kinds erases every kind and request** with one save, and the newer
  tab gives no warning. If a ring rests on a request, the old tab can't read the club, and a click
  there puts the example in its place.
- **A killed browser lost a rename** that was made 3 seconds earlier, with no notice afterward. The
  owner has already chosen to keep this storage.
