# Staff Swap Circle

This is a page for the volunteer who runs a company's swap club. Ana wants Ben's tent, but Ben wants
a guitar that belongs to someone else. The page finds a ring of three or four people in which
everyone gets something that they want, and follows it through to the last handover. It finds direct
swaps too.

It has no server, and keeps the club in the browser. It's written in Stet, whose pages are
experimental, and has only been tried in Chromium.

## Running it

Run the first of these commands, which needs Node 22.15 or later, and open the address that it
gives.

    stet run --watch    # serves the page at http://127.0.0.1:8080
    stet test           # runs the tests, some of them in Chromium
    stet prove          # proves the claims
    stet release        # writes site/dist, which you can put in any folder of a file host

## An example: your first ring

The first visit shows an example club. These steps replace it with a club of three, and a test in
site/src/app.tests follows them.

1. Click **Start your own**. The page says "Nobody is waiting for a swap".
2. Under **People**, click **Add a member**. Enter the name `Ana` and the office `Leeds`, and press
   Enter. The page says "Added Ana." Add `Ben` and `Cy` in the same office.
3. Under **Things**, click **Add a thing**. Choose Ana as its owner, enter `Bike` under **What is
   it?**, and click **Save**. The page says "Added Bike." Add a `Tent` for Ben and a `Guitar` for
   Cy.
4. Click **Bike**. Type `Tent` under **Would accept for it**, pick Ben's Tent from the list, and
   click **Save**. The page says "Changed Bike." In the same way, accept the `Guitar` for the Tent,
   and the `Bike` for the Guitar.
5. Open **Proposals**. It says "Everyone who’s waiting can swap", and shows a "Ring of three". Click
   **Start ring**, and the page says "Started a ring for Ana, Ben and Cy."
6. Under **Rings**, tick **Agreed** for all three. The page says "Everyone has agreed, so the ring
   is final."
7. Tick **Handed over** for all three. The page says "🎉 Everything has changed hands. The ring is
   complete." Its history says "Ana got Tent, Ben got Guitar, Cy got Bike."

## What else it does

- **Proposals** suggests up to three questions, each of which would close a ring for someone who has
  none.
- If someone backs out, click **Withdraws…** under **Rings**. You see what would follow before you
  record it, and then get the replacement rings.
- Under **Wanted**, you can record who would like any thing of a kind, such as any Tent, and copy
  the list to send round. The pencil beside a kind renames it, or merges it into another.
- The **Map** draws the wishes, and lets you start a ring other than the proposed one.
- **Undo** takes back a change, and **Club** downloads and restores a backup.

**Download a backup regularly,** such as after each day's changes. The club is kept only in this
browser's storage, so clearing the browser's data erases it.

## The rules, and how sure they are

A *wish* names the thing that someone would accept for one of their own, a *request* names only its
kind, and a *no* is a trade that they turned down. A ring is *active* from its start until it's
completed or called off. A thing is *free* while it's on offer and in no active ring.

A rule that's **proved** holds for every club that the code in site/src/rules can make. One that's
**only tested** has been tried on chosen or random cases. The proofs say nothing of a call that
panics or never ends. Nor do they cover Undo, restoring a backup or starting afresh, which replace
the whole club, and so can take back a completed ring, an agreement or a no.

All that the page shows is only tested, and so is that each control records the change that it
names. How typed text is understood is only tested too. That includes whether it's blank, which kind
it means, and so which name a rename gives and whether it's a merge.

### What's true of every club

These are proved. A saved club or a backup is also checked against them as it's read, and is refused
if it breaks one.

- A ring has two to four different people. Each gives one thing and gets one thing, and each thing
  that's given goes to exactly one other person.
- Unless a ring has been called off, each person gives a thing of their own, and gets one that they
  said they'd accept for it, by name or by kind, and haven't said no to for it.
- No thing is in two active rings, and one that has been swapped is in no active ring.
- An active ring is final exactly when everyone in it has agreed. Nothing is marked as handed over
  before that, or in a ring that has been called off.
- A member who has left has nothing on offer and is in no active ring.
- Nobody wishes for a thing of their own, and a trade that was turned down isn't also a wish.
- No member, office or thing has a blank name, and no two members or offices share one.
- A request lists one or more things, all its member's own, and a member has at most one open
  request for a kind. Active rings only bring someone two things of one kind if they have a wish for
  each.

### Members, offices and things

These are proved.

- No member or thing is ever deleted, and nor is a ring that has ended. So the history makes sense,
  and people can come back.
- Editing the details of a member, a thing or an office changes no other record. A name or a note
  that you leave alone stays exactly as it was, and never causes a refusal. An office's exact name
  always finds that office.
- A thing keeps its name while it's in an active ring and the person who would get it has agreed,
  and for good once it has been swapped. To mend a typo, untick that person's agreement before the
  ring is final.

These are only tested.

- An office can be removed only when it's empty.
- Capitals, extra spaces and invisible characters don't make a typed name or kind a new one, and one
  that shows nothing is blank. A saved club may have such lookalikes already, even "Tent" and "tent"
  as two kinds, and they stay as they are.
- If someone has two things of one name, the page adds their notes, as in "Book (Dune)" and "Book
  (Emma)". The other thing counts even if it's off offer or swapped. The Map's drawing cuts a long
  label short, and gives all of it when you choose the thing.

### Wishes and noes

These are proved.

- A wish can be entered exactly when it's for someone else's thing, and stays until it's removed or
  turned down. It can't be removed while its trade is in a ring that's active or completed, even if
  a request covers that trade too.
- If someone withdraws because they no longer want a thing, that's a no to it for each thing that
  they have in the register, on offer or not. Those wishes go, and no others. No ring can then bring
  them that thing, until a wish of theirs for it is entered afresh.
- A no to a suggested question covers only the trade that was asked about.
- A no stands until its wish is entered afresh, which lifts it for that one trade.

### Rings

These are proved.

- A ring can be started exactly when each of its things is free, each owner has a wish or a request
  that covers what they'd get, no bulky thing would go to another office, and nobody would get a
  thing for an open request for which an active ring is already bringing them one.
- A ring starts with no agreements, and its trades never change afterward. Once it's completed or
  called off, nothing in it changes. Its people and the details of its things can still be edited.
- Agreements can be ticked until a ring is final, and handovers while it's final.
- An active ring can be called off, even a final one, unless something is marked as handed over.
  After that it has to be finished, or the things returned and their boxes unticked.
- Ticking an agreement or a handover, or canceling a ring, changes only that ring, though the last
  handover also meets requests. Taking a thing off offer, or leaving the club, calls off just the
  rings that the thing or the person is in. A step that's refused changes nothing.

These are only tested.

- If someone moves after a ring has started, or a thing is then marked as bulky, the ring goes on.
  Its card and its message give a warning until that thing is handed over.
- After a withdrawal, a ring that takes over someone's request counts as a replacement, even if it
  has none of the same things.

### Proposals and questions

These are proved.

- Every proposal can be started, and no two share a thing or bring someone a thing for the same open
  request, whether by the request or by name. This is checked on every call, by a proved step that
  drops any ring from the search that doesn't qualify.
- No ring could be added to the proposals within those limits, so something is proposed whenever a
  ring can be started. After the search, a plain, proved one adds any ring that still fits.

These are only tested. On small random clubs, the proposals are compared with a model that tries
every set of rings, also after swaps, withdrawals, requests and merges.

- People take turns, the longest wait first. Each gets a direct swap if one can be had, or else a
  ring of three or four, so long as nobody ahead of them ends up worse off. So a newcomer gets no
  ring that would break up two older members' swap, unless each of those has another direct swap.
  Things that are left over then go into any rings that still fit.
- A person's wait begins with their oldest free thing, and begins again when they complete a swap. A
  thing's own wait begins again when it's put back on offer, and a ring that's called off restarts
  nobody's. People who are already in an active ring go behind the rest, and a tie goes to whoever
  was added first.
- Among rings of one size, those with fewer trips between offices are tried first.
- No question is suggested for a trade that was turned down, or that a request covers. Nor is one
  suggested for a ring that would bring someone a second thing for a request, beside the proposals
  and the active rings.
- A yes makes the ring that was named possible, but a shorter or fairer one through the same wish
  may be proposed in its place.

### Requests

These are proved.

- A request names a member, a kind, and the things that they'd give. It's refused for a member who
  has left. An open one can be changed or removed, unless that would leave its member in an active
  ring with neither a wish nor a request for what they'd get.
- It counts as a wish, from each thing that it lists, for everyone else's things of that kind,
  including those added later. It doesn't cover a trade that was turned down, and never covers a
  thing that its member has withdrawn over.
- It's met when a ring that brings its member a thing of that kind is completed, even by a named
  wish. It then covers nothing, and they can make a new one. Their named wishes stay.
- Nothing else changes an open request, except renaming its kind. So a ring that's called off leaves
  it open.

These are only tested.

- If two rings are bringing someone things of one kind when they make a request for it, both go on.
- A met request stays on record, and only renaming its kind changes it.
- A trade that rests on a request alone says so in the proposal, the ring and its message, and gives
  the thing's note.
- The Wanted list gives each kind that has an open request, who is asking, and how many things of
  that kind are free. Kinds with none come first, and each group is alphabetical. A member who has
  left is left out, and their requests count again if they rejoin.
- The Map counts every trade that a request covers. If over 2,000 rest on a request alone, it draws
  those only for rings, proposals and the chosen thing, and says so.

### Kinds

A thing can have one kind, which is never guessed from its name. Any kind that's in use can be
renamed. If another kind has the new name, the two are merged. One Undo takes back either.

These are proved.

- A thing's kind can't be set, changed or cleared while it's in an active ring, or once it's
  swapped, except by renaming that whole kind.
- A rename reaches every thing, open request and met request of that kind, even things in rings and
  swapped things. It leaves other things and requests alone, and every member, wish, no and ring.
- A rename is refused exactly when the kind isn't in use, the new name is blank, or it's a merge
  while active rings are bringing someone a thing of each kind, and they haven't named both. Then
  nothing changes. To make that merge, complete or cancel one of those rings first.
- After a rename to a name that no other kind has, exactly the same rings can be started.
- After a merge, each trade that a request covered is still covered, and someone who had an open
  request for each kind has one, which lists the things of both. Some rings may no longer be
  possible, since a request brings only one thing at a time.

These are only tested.

- A kind keeps its first spelling until it's renamed or falls out of use. A new name is tidied as a
  new kind's is, and may differ only in its capitals. The old name is forgotten, and a merge takes
  the other kind's spelling.
- A name that no other kind has leaves the same rings proposed, in the same order.
- Before a merge, the page says how many things and open requests would move, names anyone who asked
  for both kinds, and waits for a yes. It counts things that are swapped or off offer, and the
  requests of members who have left.

### Forms

These are only tested.

- Saving a form changes only what was changed in it, which may include a thing's wishes or a new
  office. If it's refused, it stays open with what was typed, and nothing in it is saved.
- A form asks before Escape, Back or a reload loses what's typed.
- A form isn't saved if another tab has changed its record since it opened. A thing's record is its
  details, without its wishes. A kind's is its name, and which things and open requests it has.
- A field for picking things looks for each word that you type in a thing's name, as it's shown, and
  in its owner's full name.
- Text in any field is either saved, or stops the save. So while a field for picking things holds
  text other than spaces, the form names that field and isn't saved, and the text counts as typing.

### Saving, Undo and backups

It's proved that the page runs its check for other tabs' saves before it writes the club. That the
check works is only tested, and so are these.

- Undo takes back up to 50 changes, until the page is reloaded or another tab saves. It never erases
  what another tab has saved, even after a save has failed.
- If the browser won't save a change, the page says so and offers a backup until a save succeeds.
- If another tab saves meanwhile, its work stands. The tab with the unsaved changes says so and
  still offers them as a download, but refuses every change, Undo and restore until it's reloaded.
- A saved club or a backup can't be read if it lacks its list of offices, members, things, wishes,
  noes or rings. Its lists of open and met requests have to be both there, or both missing. A club
  from before there were requests has neither, and gets the proposals and questions that it got
  then.
- The latest saved club that couldn't be read is offered as a download until you delete it, or a
  later one takes its place. Earlier ones aren't kept. If an earlier version of the page has set
  several aside, the one with the highest number is taken for the latest.

### Speed

This is only tested. test/large_club.mjs times nine clubs of 100 members, 200 things and 200
requests in Chromium. Each click in them has to be answered within two seconds, and the slowest has
taken about one. Other clubs of that size can be much slower, as the limits below say.

## Known limits

These can lose or spoil work.

- A thing's form doesn't notice another tab's change to its wishes, so saving it can lift a no that
  was just recorded.
- A backup whose withdrawal names a member who doesn't exist is restored, and Rings then shows
  "Something went wrong."
- A browser that's killed can lose the last minute of changes, and two tabs that save within about
  5 ms can lose one of the two.
- A tab that has been open since before there were kinds erases every kind and request when it
  saves. If a ring rests on a request, it puts the example in the club's place. Reload any such tab.
- Copies of the page in two folders of one host share one club.
- A form closes with its usual message even if the browser won't store the change. Only the page's
  warning says otherwise.
- While the saved club can't be read, **Download a backup** gives the example, so use the notice's
  **Download it**. An unreadable club of 3 MB can't be set aside or deleted, and stops all saving.

These can slow you down or mislead you.

- A club of 99 in which one person has 100 things took 8 to 14 seconds to load or change.
- Comparing sets of rings has a limit on its work, though finding them doesn't. In a tangled club,
  even one of 41, the search can pass over a long wait. The page says that a fairer set may exist.
- A mistyped year, such as 1026, is accepted, and puts that person first.
- A thing's note can change after someone has agreed to get it.
- Someone can be asked about a thing that they turned down or withdrew over, in exchange for a thing
  that they add later.
- The Wanted list includes a request that has nothing left to give.
- A refused merge doesn't say whose rings are in the way.
- A field for picking things doesn't search their kinds.
- Two things can't be told apart if they have the same owner, name and note. Two members can both be
  shown as "Ana" if one's name begins with an invisible character.

## The code

- site/src/rules has the club, its claims and the search, with no vars or views. Begin with
  club.stet, ring.stet and plan.stet. The files named club_… are the parts of club.stet.
- site/src/state.stet has all that the screens derive from the club.
- site/src/state keeps the club. Every change goes through changes.stet, and store.stet writes it to
  the browser in the form that saved.stet gives.
- site/src/screens has the six screens, and site/src/parts has their pieces. Each form is a
  `FormDialog` with a function that saves it.
- Tests sit beside what they test, and those that cross several screens are in site/src. They share
  rules/helpers.tests to make clubs, and page_helpers.tests to work the page.
- The spec functions, rules/model.tests and rules/sweep.stet repeat other code in order to check it,
  so keep them apart from what they check.

The page uses Stet's look, data tables, zoomable frame, undo, dialogs, toasts, menus, comboboxes,
file button, avatars and icons. It leaves out widgets/tabs, since the screens are links that work
with Back, and widgets/relative_time, since waits are compared in whole days. A single owner or
thing is picked with the browser's own select and not `SearchableSelect`, since that already finds a
name by its first letters and suits a phone.
