# Reviews

## 2027-01-09, of 1837e58 (after kinds could be renamed)

I tried the built page in Chromium. These went well:

- 840 random steps in 70 small clubs, with 140 renames, 73 merges, rings, withdrawals and Undo. Each
  rename, and the proposals after each step, matched a model that I wrote apart from the project's.
- Odd kind names, double clicks at five window sizes, forms left open while another tab saved, and
  saved clubs that were cut short or broke each of the first seven rules.
- Random clubs of up to 300 members and 600 things, and one with 500 completed rings.

"The tent club" below is the one in the ticket's cases. Ana has a Bike and a Lamp, Ben a Dome (kind
Tent), Cy a Guitar and Dev a Tipi (kind Tents). Ben would take the Guitar, Cy the Bike and Dev the
Lamp, and Ana has a request for any Tent, for either of her things.

### Bugs, worst first

**1. After a save has failed, Undo erases what another tab has saved since.**

- Input: open the tent club in tabs A and B. Fill the site's localStorage under another key. In A,
  rename Tent to Shelter, and A warns that it isn't saving. Remove the filler. In B, start the ring
  and tick Ana's and Ben's agreements, which are saved. In A, click Undo.
- Right answer: the ring and its agreements stay. README.md says that Undo lasts only until another
  tab saves, and without the failed save that's so.
- What it did: A said "Undone: Renamed Tent to Shelter." and dropped its warning. The ring was gone
  from both tabs, also after a reload. B gave no warning, its Undo was disabled, and no copy was
  left in storage. It's the same if B is only opened after the failed save.
- Before that Undo, A never showed B's ring, and went on proposing it. A's later changes weren't
  saved either, though there was room again. It blamed the browser, and didn't mention the other tab.

**2. A second unreadable club stops being offered after one click.**

- Input: put `{first` under `swap-circle` in localStorage, load the page, and tick an agreement in
  the example. Leave the notice alone. Then put `{second` there, reload, and tick one again. Click
  **Download it**.
- Right answer: `{second` can still be downloaded. README.md says that an unreadable club is offered
  until it's deleted, or another takes its place. The second is also the newer work.
- What it did: it downloaded `{first`, also after a reload. After **Delete it**, nothing was offered
  at all. `{second` was still in storage, under `swap-circle.unread.2`, out of the volunteer's reach.

**3. A club within the stated size takes 8 seconds for each change.** Its shape is unusual.

- Input: 99 members in one office, 198 things and 100 requests. Ana has 50 things of the kind Book,
  which she'd give for any Game, and 50 DVDs, which she'd give for any Puzzle. 49 people each have a
  Game, and ask for any DVD. 49 more each have a Puzzle, and ask for any Book. Add a member.
- Right answer: "No ring closes yet" within two seconds, which README.md gives for 100 members, 200
  things and 200 requests.
- What it did: it gave that answer, but froze for 8 s on the save, and for 7 s on loading. So did a
  club where one person has all of 50 Games and 50 Puzzles. With 20 Books, 20 DVDs and 30 people on
  each side, it took 0.5 s.

### For the owner to decide

I saw each of these. They may be as intended, but could hurt someone.

- **A rename that the browser won't store closes its form,** and says "Renamed Tent to Shelter."
  beside the page's warning. The ticket says that an unsaved rename's form stays open.
- **A merge can be refused,** which the ticket doesn't foresee, while rings are bringing someone a
  thing of each kind. The message doesn't say whose rings to complete or cancel.
- **A thing's form doesn't notice another tab's change to its wishes.** Pick the Dome in the Lamp's
  form. In another tab, record that Ana withdraws over the Dome. The form then saves without a word,
  and lifts her no for the Lamp. README.md says that a form is refused "whichever field that was".
- **The search's limit can pass over a long wait in a club of 41.** Ana would give a Bike for any
  Book, 20 people a Book for any Game, and 20 a Game for any Bike. Ben's Book has waited 80 days but
  was entered last, and the one ring goes to a Book that has waited 5. The page does say that a
  fairer set may exist.
- **The Wanted list advertises a request that has nothing left to give.** With both of Ana's things
  off offer, it still gives Tent (Ana, 1 free). Only the table beside it warns of that.
- **A note can change under an agreement.** Ana agreed to the Dome by request, and the ring stayed
  final when its note became "Poles missing".
- **Someone can be asked about a thing that they withdrew over,** for a thing that they add later.
- **A tab from before there were kinds erases every kind and request** with one save, and the newer
  tab gives no warning. If a ring rests on a request, the old tab can't read the club, and a click
  there puts the example in its place.
- **A killed browser lost a rename** that was made 3 seconds earlier, with no notice afterward. The
  owner has already chosen to keep this storage.

## 2027-01-09, of ca569f3 (a second look at the same code)

I tried the built page in Chromium, mostly where the review above hadn't. I didn't repeat its bugs,
and the code hasn't changed since. These went well:

- 2,400 random steps in 240 small clubs. The suggested questions, and the Map's possible rings and
  what they'd displace, matched a model that I wrote apart from the project's. Each of 227 yeses
  led to a proposal with that trade, and each of 344 withdrawals turned out as its preview had said.
- 14,000 random clicks and entries, shared between two tabs, with no panic and no unreadable club.
- Dates typed by key, a held Enter or Backspace, Back while a confirmation was open, coming back to
  a cached page, 50 Undos, table filters, blocked storage, and a screen 340 pixels wide.
- Downloading and restoring a backup with odd names, and restoring the same file twice.
- Clubs of 100 members and 200 things, with up to 40 named wishes a thing, or with 200 requests and
  300 canceled rings. The slowest click took 0.4 s.

### Bugs, worst first

None of these loses anything that was already saved.

**1. A wish that's typed but not picked is dropped, and the form says that it saved.**

- Input: in the tent club, open the Lamp. Under **Would accept for it**, type `Tipi`, which matches
  just Dev's Tipi. Press Tab, and the field still shows "Tipi". Click **Save**.
- Right answer: the wish is saved, and Ana and Dev's swap is proposed, or else the form stays open
  and says that nothing was picked. The volunteer has entered a wish, and is told that it worked.
- What it did: the form closed with "Changed Lamp.", as it does when the wish is saved. There was no
  wish, and no swap. Enter on text that matches nothing, such as `Kayak`, also closed the form with
  that kind of message. In a new request of Ana's, picking the Bike and typing `Lamp` saved just the
  Bike.
- With that text as the only change, Escape, Back and a reload each threw it away without asking.
  README.md says that a form asks before any of them loses what's typed.

**2. Looking for a thing by its owner's name says that there's none.**

- Input: in the example, open the Road bike. Under **Would accept for it**, whose prompt is "Type a
  thing or a name", type `Ben Okafor`, or `Okafor`.
- Right answer: Ben's Two-person tent. It's on offer, and that's his name as Things and People give it.
- What it did: it said "Nothing on offer matches that." `Ben` finds the tent. So does `Ben Okafor`,
  but only once a second Ben has joined.

**3. A backup with one wrong digit is restored, and then Rings panics.** It takes a damaged or
edited file.

- Input: in the example, record that Jo withdraws because she no longer wants the Record player.
  Download a backup, change `"declined":22` to `"declined":92`, and restore it. Open **Rings**.
- Right answer: "That file isn’t a backup, or it has been damaged", since there's no member 92, or
  else a page that works.
- What it did: it said "Restored a backup." Rings then showed "Something went wrong.", also after a
  reload, and the called-off ring was missing from History. The other ring could still be ticked.
  I damaged 67 other numbers in that club's rings and requests, and none of those caused a panic.

### For the owner to decide

I saw each of these. They may be as intended, but could hurt someone.

- **Two things with one name and owner can't be told apart in a ring.** Ana has two called Book,
  with the notes "Dune" and "Emma", and Ben wishes for the second. The picker offers "Ana’s Book"
  twice, and the ring and its message just say "Ana gives Book to Ben". She could bring the wrong one.
- **The picker doesn't search kinds.** In the tent club, `Tent` gives "Nothing on offer matches
  that", though the Dome is a Tent.
- **Copies of the page in two folders of one host share one club.** Starting an empty club in the
  second, and confirming, emptied the first. README.md only says that it works from any folder.
- **An old date goes to the front without a question.** A slip of 1026 for 2026 was saved, and put
  Dev first with a wait of 365,282 days. The year 26 is refused.
- **Two members can both be called just "Ana",** if one's name was pasted with an invisible mark
  (U+200E) in front. With Ana Ruiz and such an Ana Lopez, the question was "Would Ana take…".
- **While the saved club can't be read, Download a backup gives the example,** under a backup's
  usual name. The notice's own **Download it** is the one for the saved club.
- **An unreadable club of 3 MB stops all saving.** There's no room to set it aside, and it has no
  **Delete it**. The page does warn that it isn't saving.
- **Two tabs that save within about 5 ms can lose one of the two changes.** With 50 ms between them,
  none was lost, so one person is unlikely to meet this.
