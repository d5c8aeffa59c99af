# Seeds Aging in the Vault

You curate a seed bank from 2030 to 2080. It has 240 heirloom varieties, each dying at a rate that
nobody knows, and a handful of plots in which to regrow them. A test tells you how a lot is doing,
and uses up the seeds that it sprouts.

    stet run --watch    # serves the page at http://127.0.0.1:8080
    stet release        # writes the site to site/dist

It's written in Stet, whose pages are experimental, and it has been tried only in Chromium. There's
no server, and the game is saved in the browser.

## How to play

Each year the console proposes what to regrow, ship, test, deposit and recall. Change what you like,
and press **Close the year**. **Let it run** accepts the proposals until a freezer fails. In a
double click, or any longer burst, only the first click can close a year or start a run.

- **The picture at the top** has a seed for each variety, placed by the years that it has left.
  Click one, or a lot in any list, for its chart, its ledger and its orders.
- **A list for choosing a lot** offers only its first 60. Typing a name finds the rest.
- **Regrowing** replaces a lot with fresh seed, if enough plants come up and the crop doesn't fail.
- **Shipping** earns goodwill, which funds from 4 to 10 plots. A grower keeps what you send for 20
  years, counting the one in which it's sent, and sends seed back if the lot is given up. Weak seed
  is sent double, by the rules below.
- **A freezer fails** once in every eight years, and ages all but the ten lots that you rescue.
- **The Arctic** keeps a second copy of a variety, which you can recall. Its rules are below.
- **In 2080** an audit shows how every lot really aged, and compares you with the console alone and
  a locked door. In all three scores, a variety is handed on if its lot or its box in the Arctic is
  recoverable, or if a grower is keeping it to the end of 2080 or later. If its lot is past
  recovery, it's listed under "Safe in the Arctic" when its box is recoverable, and otherwise under
  "Alive only with a grower" or "Past recovery". Every game is compared with today's console, even
  one that began under older rules.

A vault's number decides all of its luck, so a friend can play the same one. Press `?` for the guide
and the keys.

**No year closes while you're in a text field, or while a list, a dialog or a lot's sheet is open.**
Any of those pauses a run at once, and it stays paused until you start it again. The Register's
"Rows per page" counts for as long as it has the focus. Changing tabs, or looking at a lot in the
side panel, leaves a run going.

## Weak seed

- **A shipment has twice the seeds that were asked for** when its lot's "Would sprout" figure is 49%
  or less. At 50% or more, it has what was asked. That goes for the console's shipments and yours.
- **A lot that hasn't the seeds for double,** after your other orders, sends just what was asked,
  and one that hasn't even that is refused. You're asked first if the seeds that would go cut into
  the reserve.
- **Your shipment is double even if the lot's own sowing then goes short.** The page warns you
  first, and you can send nothing.
- **The console** answers each request that it can fill as asked from spare seeds. It never touches
  a reserve, so where the extra seeds would, it sends just what was asked. To send double from that
  lot, take the shipment back and ship it yourself. It ships double even from a lot that it's
  sowing, from the seeds above the reserve.
- **A planned shipment keeps its size,** whatever else you plan or drop, and whatever that year's
  test or sowing shows.
- **Extra seed earns no extra goodwill,** and changes nothing that a grower keeps or sends back.

The letter says what was asked. For a double shipment it adds how many go and why, and until one is
planned it goes by what you'd send. Its "from reserve" is the part of this shipment that the reserve
gives, after your other orders. The lot's panel, its ledger and the yearbook give the seeds that
really go, and a double shipment is one line.

## The Arctic

- **A deposit** sends a box of exactly one reserve, 160 or 320 of a lot's seeds, and a plan has five
  at most. The rules on counts and reserves treat it as a shipment, but it needs no request and
  earns no goodwill. A variety has one box at most, so a new one replaces the old.
- **A box** has the same hidden life as the batch that it came from. Its age is that at which it
  left, before that year's thaw, plus a quarter of the years since, rounded up. No freezer failure
  touches it, and it can't be tested, sown or shipped. Its estimate goes by every test and sowing of
  that batch, before or after it left, and by no other batch's. A lot's status still goes by the
  seed at home.
- **A recall** brings a box back at the year's end, after the lot's orders, sowing and thaw. You may
  recall any number, even for lots that are given up. What's left of the lot is retired, and the box
  becomes the lot. It keeps its life, its estimate and the age that it had in the year of the
  recall, so it's one year older in the next. If the lot gave a harvest that year, the recall lapses
  and the box stays. A grower sends seed back only if the lot is still given up after any recall.
- **A lot can't have both planned,** so choosing one drops the other. The page asks first if your
  choice would throw away seed that likely has more years left today than what replaces it.
- **The console** turns to the Arctic after its plots, shipments and tests, and only for lots with
  no plot. It recalls each Critical or Lost lot whose box would be Secure or Fading at home today,
  unless you're depositing it. Then it deposits, most urgent first, lots that have no box, would
  likely sprout 75% or more, and would still have at least 200 spare seeds.
- **When a freezer fails,** the console gives no place in the cabinet to a lot that's being
  recalled, by it or by you. That place goes to the next most urgent lot. It takes out no rescue
  that's already planned, and you may still rescue a recalled lot yourself. A lot that you recall
  when it already has a place in the cabinet keeps that place, with no notice.

Add and drop deposits and recalls under **This year**, or in a lot's panel, which also shows its
box. The Register has the year in which each box was sent, Freezers marks the jars that have one,
and the yearbook lists each year's deposits and returns.

## The rules that it keeps

An *order* is a test, a shipment or a deposit in this year's plan. A lot's *reserve* is the seed
that's kept back to sow a full plot, and what's left beyond that and its orders is *spare*.

The proofs share these limits. They don't cover what the page draws or says, or that it passes on
the choice that you pressed. They take the console's estimates as given, and don't rule out a crash.
Those about the page rely on Stet's experimental model of one.

**Seeds used in tests, plantings, shipments and deposits are subtracted exactly.** This is proved:

- A lot's count always equals the sum of its ledger, and a line is never changed once it's written.
- A test sets aside the size of sample that was chosen, a shipment what one of this year's requests
  asks for or twice that, and a deposit one reserve. No seed is promised twice, and none leaves or
  arrives until the year is closed.
- Closing a year gives each order and sowing a line of its own, with the true year, number of seeds
  and destination, and records no other use. A sowing gets the seeds that its plot asks for, or else
  all that the lot's orders leave.
- From one year to the next, the count falls by just those seeds, unless fresh seed or a recalled
  box replaces the lot. The ledger shows that as old seed retired and new seed stored.
- Fresh seed comes in just two ways. A harvest needs 20 plants, or 40 of an open-pollinated crop,
  and gives from one to four times the reserve. A grower sends back exactly one reserve, just when
  the lot is given up during the 20 years for which they keep it.

How many seeds sprout, whether a crop fails, who counts as a grower and when a lot is given up are
only tested.

**Weak seed is sent double, and earns nothing more for it.** This much is proved:

- When a shipment is planned, it's double just if the estimate is under 50% and there are enough
  seeds. The console needs that many spare, and you need that many after your other orders.
- Weak seed never makes a request harder to answer, since what was asked is always enough.
- Closing the year sends just the seeds that were planned, in one line.
- Next year's goodwill goes by who is answered, and not by how many seeds they get. Nor does the
  number change how long a grower keeps a variety, or that they send back one reserve.

It's only tested that the console tries every request, and that you can have every seed that your
other orders leave, for a shipment or any other order.

**The Arctic never makes seed, or makes it younger.** This much is proved:

- A box has exactly one reserve, and a variety has one box at most. Each box that's sent leaves the
  Arctic once at most, and whole, whether it's recalled or discarded.
- A box comes back just when it's recalled and its lot gives no harvest, and the lot then has just
  the seeds that were sent. Only a deposit or a return changes how many seeds the Arctic has.
- A box is of the batch that was at home when it left, and that same seed comes back. Nothing that
  happens meanwhile changes its hidden life, or the age at which it left.
- Seed that comes back has the age at which it left, plus a quarter of the years since, rounded up,
  and from then on is never younger than it left.
- No lot has both a deposit and a recall planned. If yours would throw away seed that likely has
  more years left than what replaces it, the page asks and gets a yes first.

Ages are proved for one line of a ledger at a time. That a whole ledger gives the right ages, and
that each estimate goes by the right tests and sowings, are only tested.

**Automatic tests, shipments and deposits never touch the reserve needed for regrowing.** This much
is proved:

- The reserve is 160 seeds, or 320 for an open-pollinated crop, whatever the estimate. A sowing may
  use it, and never asks for more.
- While the console has any order on a lot, all the lot's orders together leave its reserve whole,
  whatever you add.
- A proposal takes nothing out of the plan, and each order that it adds is marked as the console's.
- You may cut into a reserve, but the page asks and gets a yes first.
- The part of your order that's counted as from the reserve is just what the reserve would lose, so
  it's never more than the order. That a letter shows this figure is only tested.
- The console withdraws an order only if keeping it would cut into the reserve, beside all of yours
  and those that it keeps. It never withdraws one of yours, and no order changes its size.

When your order leaves too little for all of the console's on that lot, it takes them in turn:
shipment, test, deposit. It keeps each one that still leaves the reserve whole, and tells you of
just those that it withdraws. That order of turns, and the telling, are only tested.

When you say yes to one of the page's questions, it checks that the lot is still as it described,
and that a shipment is still the same size. Those checks are only tested.

The console ships from a lot that it's also sowing, from the seeds above the reserve, since the
sowing is what the reserve is for. If that crop fails, there may be too few seeds for a second try.
But holding a shipment back unless a second reserve would outlast the sowing kept about two
varieties fewer a term, over 150 vaults.

**Lots that can cross-pollinate are never proposed for neighboring plots in the same season.** It's
proved that no field has such neighbors, whether you or the console planted it. Plots that touch at
a corner are neighbors. Which plots touch, and which crops cross, are proved to match lists written
by hand. Each variety's crop is only tested.

Two varieties of a crop that pollinates itself may be neighbors. Wheat, barley, rice, lettuce,
beans, peas and tomatoes are taken never to cross, though real ones now and then do.

**The console never proposes to rescue a lot that's being recalled.** That's proved of every
proposal, whoever planned the recall, and so is that a proposal takes out no rescue. It's only
tested that the places go to the most urgent of the other lots.

**A plan keeps to its limits.** This is proved:

- It has at most 18 tests, 10 rescues and 5 deposits, and uses only funded plots.
- Changing one lot's orders, recall or rescue leaves the other lots and the field alone. Changing a
  plot changes no other, apart from one that its lot moves out of.
- A lot gets a plot only if its orders leave enough seeds for a harvest. If you then order those
  seeds, after the warning, it keeps the plot.

**No year closes while you're busy.** It's proved that every click, key and run asks whether a text
field, a list, a dialog or a sheet is in use, and is told no, before it closes a year. A run asks
again each year, though the proof would accept an earlier answer. It's only tested that the answer
is right, and that a run pauses at once. Each browser tab only knows about itself, so typing in one
doesn't pause a run in another.

**A saved game is checked as it loads.** It's refused if a count doesn't match its ledger, or its
plan breaks the rules on reserves, neighbors, shipments, deposits, recalls or those limits. A box is
recorded only in the ledger, and a save is refused if one there isn't a reserve, is sent on top of
another, or leaves without having been sent. A save from before the Arctic loads with its plan
unchanged, and no boxes.

A save is refused if a planned shipment is neither what was asked nor twice that. One from before
weak seed was sent double loads with its plan unchanged, and its past years read as they did.

A save is also refused if its year is before 2030 or after 2080, or if a ledger has a line that's
dated after that year, or before the line above it. It's proved that the game never writes such
dates. No other date is checked, so a ledger that's been edited to begin absurdly long ago loads,
and can hang the page when that lot is opened.

If a tab has missed another tab's change, it drops your next change, says so and catches up. The
compiler checks that nothing writes the save without going through that comparison, which is itself
only tested. A browser has no lock on this storage, so one of two changes that are made within
milliseconds of each other can still be lost. A browser that's killed can lose its last minute of
saves.

**The audit never calls a variety lost while a grower has it, or its box is recoverable.** This much
is proved:

- It finds a variety lost just if neither its lot nor its box is recoverable, and no grower is
  keeping it to the end of 2080 or later.
- If only its box is recoverable, it's safe in the Arctic. If neither is, but a grower has it, it's
  alive only with a grower.

Whether a lot or a box is recoverable is only tested. So is that the score is the rest of the 240.

**Everything else is only tested:**

- that the console proposes anything useful, puts the most urgent lots first, and chooses the right
  deposits and recalls
- the estimates, whose range holds the truth about eight times in ten
- what each shipment earns, thaws and the sprouts in each line, for which whole terms are compared
  with a plain model
- when freezers fail, and what's requested
- that a double click closes one year. A page test can't click three times in a burst, so longer
  ones have only been tried outside the tests, in Chromium
- saving, and what the page draws and says, such as the letters, the field's layout and the audit

## The model

Germination falls along an S-curve from 96%. Each batch's life is drawn at random around its crop's
typical one, and the console estimates it from the ledger alone. The point of no recovery is where a
plot's sowing would raise, on average, under half a stand. That's 12.5% germination, or more if the
reserve has been cut into. A lot counts as lost when the console is nine-tenths sure that it's past
that point. You may still sow it, if it has the seeds, and be lucky.

A lot that has come back from the Arctic is charted as its box aged. Tests and sowings of the seed
that stayed home are hollow dots there, since that seed was older.

The varieties' names are real. The lives are made up, and are much shorter than in a real seed bank.

## The code

- site/src/rules/ has the rules and their claims, with no vars or views. Start with lot.stet,
  field.stet and vault.stet. The console is planner.stet, and the hidden truth is nature.stet.
  aging.stet reads each lot's and box's age out of the ledger.
- site/src/session.stet has the saved game, and revisions.stet has what the curator can do to it.
  The claims about every handler are at the top of app.stet.
- site/src/views/ has each part of the screen, beside its styles and its tests.

The page uses Stet's look, icons, data tables, tabs, dialogs, toasts, tooltips, combobox and
shortcuts. It leaves these parts:

- extra/sortable, since the field isn't a list to reorder. Its plots stay put, and some refuse a
  lot.
- extra/undo, since a closed year is meant to be final, and any plan can go back to the proposal.
- extra/panes, since the lot's panel has one good width, and is a sheet in a narrow window.
- widgets/menus, since the few commands fit in the top bar.
