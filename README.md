# Staff Swap Circle

A page for the volunteer who runs a company's swap club. Ana wants Ben's tent, but Ben wants a
guitar that belongs to someone else. The page finds the ring of three or four people that makes
everyone happy, and follows it through to the last handover.

It has no server, and keeps the club in the browser. It's written in Stet, whose pages are
experimental, and has only been tried in Chromium.

    stet run --watch    # serves it at http://127.0.0.1:8080, and needs Node 22.15 or later
    stet test           # runs the tests, some of them in Chromium
    stet prove          # proves the claims
    stet release        # writes site/dist, which works from any folder of a file host

## Using it

The first visit shows an example club. **Start your own** empties it.

1. Under **People**, add members and their offices.
2. Under **Things**, add what they offer, and what they'd accept for each thing. A thing can have a
   kind, such as Tent.
3. Under **Wanted**, record who'd like any thing of a kind, and copy the list to send round. In the
   example, Ana would take any Tent, Gus is waiting for a Kayak, and Hana has had her Lamp.
4. **Proposals** shows rings that don't overlap. Start the ones that you like. For people who have
   no ring, it suggests a question that would close one.
5. Under **Rings**, tick each agreement, and then each handover. If someone withdraws, you see what
   would follow before you record it, and then get the replacement rings.
6. The **Map** draws the wishes, and lets you start a ring other than the proposed one.

**To rename a kind,** go to **Wanted**, find it under **Kinds**, click its pencil, and save the new
name. To merge two, such as Tent and Tents, rename the one that should go to the other's name, and
confirm. One Undo takes back either.

**If someone has two things of one name,** give each a note, and the page calls them "Book (Dune)"
and "Book (Emma)". Capitals, extra spaces and invisible characters don't make a name different, and
the other thing counts even if it's off offer or swapped. Nothing more is added, so two whose notes
are the same, or both blank, still can't be told apart. The Map's drawing cuts a long label short,
and gives all of it when you choose the thing.

**Undo** takes back up to 50 changes, until the page is reloaded or another tab saves. **Club**
downloads and restores a backup.

**Download a backup regularly,** such as after each day's changes. The club is kept only in this
browser's storage. Clearing the browser's data erases it, and a browser that's killed can lose the
last minute of changes.

- A form asks before Escape, Back or a reload loses what's typed. It isn't saved if another tab has
  changed its record since it opened, whichever field that was. A kind's record is its name, and
  which things and open requests it has.
- A field for picking things looks for each word that you type in a thing's name, as it's shown, and
  in its owner's full name.
- While a field for picking things holds text other than spaces, its form isn't saved, and names the
  field. Pick a thing or clear the text. That text counts as typing when you leave the form.
- If the browser won't save a change, the page says so and offers a backup until a save succeeds.
- If another tab saves meanwhile, its work stands. The tab with the unsaved changes says so and
  still offers them as a download, but refuses every change, Undo and restore until it's reloaded.
- A saved club or a backup can't be read if it lacks its list of offices, members, things, wishes,
  noes or rings, or if it breaks one of the first seven rules below. Its lists of open and met
  requests have to be both there, or both missing, as in a club from before there were requests.
- An earlier version of the page drops kinds and requests when it saves, so reload any tab that has
  been open since before they came.
- The latest saved club that couldn't be read is offered as a download until you delete it, or a
  later one takes its place. Earlier ones aren't kept. If an earlier version of the page has set
  several aside, the one with the highest number is taken for the latest.

## The rules

These are proved, for every club that the code in site/src/rules can make. A saved club or a backup
is checked against the first seven as it's read, and is refused if it breaks one. A *wish* names
the thing that someone would accept, a *request* names only its kind, and a *no* is a trade that
they turned down. A ring is *active* from its start until it's completed or called off.

The proofs don't cover how typed text is understood. Whether it's blank, which kind it means, and so
which name a rename gives and whether it's a merge, are only tested.

- A ring has two to four different people. Each gives one thing and gets one thing, and each thing
  that's given goes to exactly one other person.
- Unless a ring has been called off, each person gives a thing of their own, and gets one that they
  said they'd accept for it, by name or by kind, and haven't said no to for it.
- No thing is in two active rings, and one that has been swapped is in no active ring.
- An active ring is final exactly when everyone in it has agreed. Nothing is marked as handed over
  before that, or in a ring that has been called off.
- A member who has left has nothing on offer and is in no active ring. Nobody wishes for a thing of
  their own, and a trade that was turned down isn't also a wish.
- No member, office or thing has a blank name, and no two members or offices share one.
- A request lists one or more things, all its member's own, and a member has at most one open
  request for a kind. Active rings only bring someone two things of one kind if they have a wish for
  each.
- A ring can be started exactly when each of its things is free, each owner has a wish or a request
  that covers what they'd get, no bulky thing would go to another office, and nobody would get a
  thing for an open request for which an active ring is already bringing them one.
- A request covers just the trades that "Kinds and requests" below says, and is added, changed,
  removed and met just when it says. Nothing else changes an open one, except renaming a kind.
- A thing keeps its kind while it's in an active ring, and once it's swapped, unless that whole kind
  is renamed or merged.
- Renaming a kind reaches every thing, open request and met request of that kind. It leaves other
  things and requests alone, and every member, wish, no and ring.
- A rename is refused exactly when the kind isn't in use, the new name is blank, or it's a merge
  that "Kinds and requests" refuses. Then nothing changes.
- After a rename to a name that no other kind has, exactly the same rings can be started. That the
  same ones are proposed is only tested.
- After a merge, each trade that a request covered is still covered. Some rings may no longer be
  possible, though, since a request brings only one thing of the merged kind at a time.
- A ring starts with no agreements, and its trades never change afterward. Once it's completed or
  called off, nothing in it changes. Its people and the details of its things can still be edited.
- A thing keeps its name while it's in an active ring and the person who would get it has agreed,
  and for good once it has been swapped. To mend a typo, untick that person's agreement before the
  ring is final.
- Ticking an agreement or a handover, or canceling a ring, changes only that ring, though the last
  handover also meets requests. Taking a thing off offer, or leaving the club, calls off just the
  rings that the thing or the person is in.
- Agreements can be ticked until a ring is final, and handovers while it's final. An active ring can
  be called off unless something is marked as handed over. A step that's refused changes nothing.
- A wish can be entered exactly when it's for someone else's thing, and stays until it's removed or
  turned down.
- If someone withdraws because they no longer want a thing, that's a no to it for each thing that
  they have in the register, on offer or not. Those wishes go, and no others. No ring can then bring
  them that thing, until a wish of theirs for it is entered afresh.
- A no to a suggested question covers only the trade that was asked about.
- A no stands until its wish is entered afresh, which lifts it for that one trade.
- No member or thing is ever deleted.
- Editing the details of a member, a thing or an office changes no other record. A name or a note
  that you leave alone stays exactly as it was, and never causes a refusal. An office's exact name
  always finds that office. A form can also change a thing's wishes or add an office, and that it
  saves just those is only tested.
- Every proposal can be started, and no two share a thing or bring someone a thing for the same open
  request. This is checked on every call, by a proved step that drops any ring from the search that
  doesn't qualify.
- No ring could be added to the proposals within those limits, so something is proposed whenever a
  ring can be started. After the search, a plain, proved one adds any ring that still fits.

The proofs stop at site/src/rules, and say nothing of a call that panics or never ends. Undo,
restoring a backup and starting afresh replace the whole club, so they can take back a completed
ring, an agreement or a no.

These are only tested.

- **Who is favored.** People take turns, the longest wait first. Each gets a direct swap if one can
  be had, or else a ring of three or four, so long as nobody ahead of them ends up worse off. Things
  that are left over then go into any rings that still fit. On small random clubs, the result is
  compared with a model that tries every set of rings, also after rings, swaps and withdrawals, and
  with requests.
- **Waits.** A wait begins with a person's oldest free thing, and begins again when they complete a
  swap. People who are already in an active ring go behind the rest, and a tie goes to whoever was
  added first. A ring that's called off costs the others nothing.
- **Offices.** Among rings of one size, those with fewer trips between offices are tried first. The
  bulky rule stops once a ring has started. If someone then moves, or a thing is marked as bulky,
  the ring goes on, and its card and its message give a warning until that thing is handed over.
- **Questions.** A trade that was turned down isn't suggested again, though the same thing may be
  suggested for one that's added later. A yes makes the ring that was named possible, but a shorter
  or fairer one through the same wish may be proposed in its place.
- **Lookalikes.** Extra spaces and invisible characters don't make an entered name a new one, or
  keep it from being blank. A saved club or a backup may have lookalikes already, even "Tent" and
  "tent" as two kinds, and they stay as they are.
- **Things of one name.** Which things get their note is compared with a model on random clubs, and
  every screen is read for a missing note as a swap goes through.
- **Renaming.** A name that no other kind has leaves the same proposals in the same order, on small
  random clubs and on one that's too tangled to search in full. After a merge, the proposals are
  compared with the model. Asking before a merge, and its counts, are tested through the page.
- **Older clubs.** A club from before there were requests opens with the same proposals and
  questions. One saved club is read back, and seven large ones are compared with that release.
- **Speed.** With 100 members, 200 things and 200 requests, a click is answered within two seconds.
  test/large_club.mjs times nine such clubs in Chromium, where the slowest click has taken 1 s.
- **Two tabs.** Undo never erases what another tab has saved, even after a save has failed. Two tabs
  take random steps while the storage fills and empties.
- **Forms.** Saving a form changes only what was changed in it. If it's refused, it stays open with
  what was typed, and nothing in it is saved. Text in any field is either saved, or stops the save.
- The Wanted list, which questions a request rules out, and that only a rename changes a met
  request.
- All that the page shows, that each control records the change that it names, Undo, saving, and
  the check for a missing list.

Comparing sets of rings has a limit on its work, though finding the rings doesn't. In a large or
very tangled club the search may miss a fairer set, and the page then says so.

## Kinds and requests

Someone who'd like a tent, any tent, makes a request for that kind of thing.

- **Kinds.** A thing can have one kind, which is never guessed from its name. Capitals, extra spaces
  and invisible characters don't make a new kind, so it keeps its first spelling until it's renamed
  or falls out of use. A single thing's kind can't be set, changed or cleared while it's in an
  active ring, or once it's swapped.
- **Renaming.** Any kind that's in use can be renamed. The new name reaches every thing and request
  of that kind, even things in rings, swapped things and met requests, and the old one is forgotten.
  It's tidied as a new kind's is, can't be blank, and may differ only in its capitals. A name that
  no other kind has leaves the same rings proposed, in the same order.
- **Merging.** If another kind has the new name, the two become one, spelled as that other kind is.
  The page first says how many things and open requests would move, and asks. It counts things that
  are swapped or off offer, and the requests of members who have left. Someone who has an open
  request for each kind is left with one, which lists the things of both, and the page says so.
- **A merge is refused** while active rings are bringing someone a thing of each kind, unless they
  have named them both. Otherwise a request would bring them a second thing. Complete or cancel one
  of those rings first.
- **Requests.** A request names a member, a kind, and one or more of their own things that they'd
  give. It's refused for a member who has left, or who has one open for that kind. An open one can
  be changed or removed, unless that would leave its member in an active ring with neither a wish
  nor a request for what they'd get. A wish for a trade in a ring still can't be removed, even if a
  request covers it too.
- **What a request covers.** It counts as a wish, from each thing that it lists, for everyone else's
  things of that kind, including those added later. It doesn't cover a trade that was turned down,
  and never covers a thing that its member has withdrawn over. A wish that names that thing brings
  it back for that one trade.
- **One at a time.** While a request is open, the proposals bring its member at most one thing of
  that kind, whether by the request or by name. While an active ring is bringing them one, no other
  such ring is proposed or can be started. Rings that have already started go on. No question is
  suggested for a trade that a request covers, or for a ring that this limit would bar beside the
  proposals.
- **Met.** A request is met when a ring that brings its member a thing of that kind is completed,
  even by a named wish. It then covers nothing, and stays on record unchanged, but for its kind's
  name. Their named wishes stay, and they can make a new request. A ring that's called off leaves
  the request open.
- **A trade that rests on a request alone** says so in the proposal, the ring and its message, and
  gives the thing's note.
- **The Wanted list** gives each kind that has an open request, who is asking, and how many things
  of that kind are free, which is on offer and in no started ring. Kinds with none come first, and
  each group is alphabetical. A member who has left is left out, and their requests count again if
  they rejoin.
- **The Map** counts every trade that a request covers. If over 2,000 rest on a request alone, it
  draws those only for rings, proposals and the chosen thing, and says so.
- **After a withdrawal,** a ring that takes over someone's request counts as a replacement, even if
  it has none of the same things.

## Rules that the owner has settled

- **Direct swaps.** A person only goes without a direct swap for someone who is ahead of them. So a
  newcomer gets no ring if it would break up two older members' swap, unless each of those has
  another direct swap.
- **Waits restart** when a person completes a swap. A thing's own wait restarts when it's put back
  on offer. A ring that's called off restarts nobody's.
- **Someone can leave a final ring until its first handover.** After that the ring has to be
  finished, or the things returned and their boxes unticked.
- **A started ring goes on if a bulky thing would now cross offices,** with a warning.
- **Nothing is deleted.** Members who leave, things that are withdrawn and rings that have ended all
  stay, so that the history makes sense and people can come back. Only a wish or an empty office can
  be removed.
- **A completed ring stays closed,** except by Undo or a restore.
- **A yes to a question sometimes brings a different ring** from the one that was named.

## The code

- site/src/rules has the club, its claims and the search, with no vars or views. Begin with
  club.stet, ring.stet and plan.stet. What a request means for rings is in club_cover.stet, and
  renaming a kind is in club_kinds.stet.
- site/src/state.stet saves the club, and every change goes through it.
- site/src/screens has the six screens, and site/src/parts has their pieces.

It uses Stet's look, data tables, zoomable frame, undo, dialogs, toasts, menus, comboboxes, file
button, avatars and icons. It leaves out widgets/tabs, since the screens are links that work with
Back, and widgets/relative_time, since waits are compared in whole days. A single owner or thing is
picked with the browser's own select and not `SearchableSelect`, since that already finds a name by
its first letters and suits a phone.
