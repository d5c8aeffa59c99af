# Seeds Aging in the Vault

This is a game in which you curate a seed bank from 2030 to 2080. The vault has 240 heirloom
varieties, each dying at a rate that nobody knows, and only a few plots in which to regrow them. A
test tells you how a variety is doing, but uses up the seeds that it sprouts. Each year a console
proposes a plan, and you revise it. Your aim is to hand on more varieties than the console would
have alone.

The varieties' names are real. Their lives are made up, and are much shorter than in a real bank.

## Run it and play a term

    stet run --watch    # serves the page at http://127.0.0.1:8080
    stet release        # writes the site to site/dist

The page has no server, and saves the game in the browser. It's written in Stet, whose pages are
experimental, and it has been tried only in Chromium.

A *lot* is the vault's seed of one variety, and its *reserve* is the part that's kept back for
regrowing it. The picture at the top of the page has a seed for each lot, placed by the years that
it has left. Click one, or a lot in any list, to open its panel, which has its chart, its ledger and
its orders. **This year** has the plan, **Yearbook** has past results, and **Freezers** and
**Register** show every lot. Press `?` for the guide and the keys.

Your first visit opens vault 1, where a term can go like this:

1. It's 2030. The console proposes to fill 7 plots, answer 3 of 4 requests for seed, run 18 tests
   and send 5 boxes to the Arctic.
2. Press `/`, type "walla" and press Enter. Walla Walla onion has 985 seeds, but only 23% would
   sprout, and it has 2 years left. The console plans to sow 320 of them in plot A2.
3. Under Ship, press the button on the letter for Chak-hao rice, which the console didn't answer.
   You're warned that this leaves 36 seeds of a reserve of 160. Press **Use the reserve**.
4. Press **Close the year**. All 7 sowings give new seed, and the onion now has 724 fresh seeds.
5. Press **Let it run**. The console accepts its own plans until Freezer 1 fails in 2037. Press it
   again there, and at each of the next five failures.
6. In 2080 you hand on 195 varieties. The console alone would have kept 203, and a locked door 24.

**New vault** starts another term. A vault's number decides all of its luck, so a friend can play
the same one.

## The rules

### Lots and estimates

- A lot's *ledger* records every seed that comes in or goes out. None leaves or arrives until the
  year is closed.
- The reserve is 160 seeds, or 320 for an open-pollinated crop, whatever the estimate.
- A *batch* is the seed of one harvest or collection. Its germination falls along an S-curve from
  96%, over a life that's drawn at random around its crop's typical one. The console estimates that
  life from the ledger alone, and its range holds the truth about eight times in ten.
- The *point of no recovery* is where a plot's sowing would raise, on average, under half a stand.
  That's 12.5% germination, or more if the reserve has been cut into.
- A lot is Secure, Fading or Critical by the years that its seed at home likely has left. It's Lost,
  or *given up*, when the console is nine-tenths sure that it's past recovery. You may still sow it,
  if it has the seeds, and be lucky.

### Orders and the reserve

An *order* is a test, a shipment or a deposit in this year's plan. The seeds that a lot has beyond
its orders and its reserve are *spare*.

- A plan has at most 18 tests, and each takes 20, 50 or 100 seeds.
- No seed is promised twice, and an order keeps its size whatever else you plan or drop, and
  whatever that year's test or sowing shows.
- The console orders only spare seeds. While it has any order on a lot, all that lot's orders
  together leave the reserve whole.
- You can order every seed that your other orders leave, but you're asked first if that cuts into
  the reserve. A yes to any question counts only if the lot and the year are still as described.
- If your order leaves too little for all of the console's on that lot, they take turns: shipment,
  test, deposit. The console keeps each one that still leaves the reserve whole, and tells you of
  those that it withdraws. It never withdraws one of yours.
- Changing one lot's orders, recall or rescue leaves the other lots and the field alone.

### Regrowing

- A lot can have a funded plot if its orders leave enough seeds for a harvest. If you then order
  those seeds, after the warning, it keeps the plot. Changing a plot changes no other, apart from
  one that its lot moves out of.
- A sowing may use the reserve, and never asks for more. It gets the seeds that its plot asks for,
  or else all that the lot's orders leave.
- A harvest needs 20 plants, or 40 of an open-pollinated crop, and a crop that doesn't fail. It
  gives from one to four times the reserve, and the old seed is retired.
- Lots that can cross-pollinate are never neighbors, whoever plants them. Plots that touch at a
  corner are neighbors. Wheat, barley, rice, lettuce, beans, peas and tomatoes are taken never to
  cross, though real ones now and then do.

### Shipping

- A shipment answers one of this year's requests, and earns goodwill, which funds 4 to 10 plots.
- A *grower* keeps what you send for 20 years, counting the one in which it's sent. If the lot is
  given up in that time, and still is after any recall, they send back exactly one reserve.
- Seed is *weak* when its "Would sprout" figure is 49% or less. A shipment of weak seed has twice
  what was asked, if whoever plans it can order that many. Any other has just what was asked, or is
  refused if it can't have even that. The extra seed earns no goodwill, and changes nothing that a
  grower keeps or sends back.
- Your shipment is double even if the lot's own sowing then goes short. Once you've been warned,
  your only other choice is to send nothing. To send double where the console held back for the
  reserve's sake, take its shipment back and ship it yourself.
- A letter says what was asked, and for a double shipment, how many go and why. Until a shipment is
  planned, the letter goes by what you'd send. Its "from reserve" is the part of that shipment that
  the reserve gives, after your other orders. The lot's panel, its ledger and the yearbook give the
  seeds that really go, in one line.

### Freezer failures

- A freezer fails once in every eight years, and ages all its lots but those that are rescued to the
  spare cabinet, which has ten places.
- You may rescue a lot that's being recalled. A lot that you recall when it already has a place in
  the cabinet keeps that place, with no notice.

### The Arctic

- A *deposit* sends a box of exactly one reserve, and a plan has five at most. It needs no request,
  and earns no goodwill. A variety has one box at most, so a new one replaces the old.
- A box has the same hidden life as the batch that it came from. Its age is that at which it left,
  before that year's thaw, plus a quarter of the years since, rounded up. No freezer failure touches
  it, and it can't be tested, sown or shipped. Its estimate goes by every test and sowing of its
  batch, before or after it left, and by no other batch's.
- A *recall* brings a box back at the year's end, after the lot's orders, sowing and thaw. You may
  recall any number, even for lots that are given up. If the lot gave a harvest that year, the
  recall lapses and the box stays.
- Otherwise what's left of the lot is retired, and the box becomes the lot. It keeps its life, its
  estimate and the age that it had in the year of the recall, so it's one year older in the next.
  It's charted as the box aged, with hollow dots for the tests and sowings of the older seed that
  stayed home.
- A lot can't have both a deposit and a recall planned, so choosing one drops the other. You're
  asked first if your choice would throw away seed that likely has more years left today than what
  replaces it.

Plan either under This year, or in a lot's panel, which also shows its box. The Register has the
year in which each box was sent, Freezers marks the jars that have one, and the yearbook lists each
year's deposits and returns.

### What the console proposes

A proposal takes nothing out of the plan. It fills what room is left, in this order:

1. It gives the plots to the most urgent lots.
2. It answers each request that it can fill as asked from spare seeds. It does so even from a lot
   that it's sowing, double or not, so if that crop fails there may be too few seeds for a second
   try. Keeping a second reserve for that cost about two varieties a term, over 150 vaults.
3. It tests the most urgent lots that have no plot and whose estimates are in doubt.
4. It recalls each Critical or Lost lot that has no plot, if its box would be Secure or Fading at
   home today, unless you're depositing it.
5. It deposits, most urgent first, lots that have no plot and no box, would likely sprout 75% or
   more, and would still have at least 200 spare seeds.
6. If a freezer has failed, it rescues the most urgent of its lots that have no plot and aren't
   being recalled, by it or by you.

### The audit

- In 2080 an audit shows how every lot really aged, and compares you with the console alone and a
  locked door. Every game is compared with today's console, even one that began under older rules.
- In all three scores, a variety is handed on if its lot or its box is recoverable, or if a grower
  is keeping it to the end of 2080 or later.
- A lot that's past recovery is listed under "Safe in the Arctic" if its box is recoverable, or else
  under "Alive only with a grower" if a grower has it, or else under "Past recovery".

### Working the page

- A closed year is final. A *run* accepts each proposal until a freezer fails or the term ends.
- No year closes while you're *busy*, which is while you're in a text field, or a list, a dialog or
  a lot's sheet is open. The sheet is what a narrow window has in place of the side panel. The
  Register's "Rows per page" counts for as long as it has the focus.
- Being busy pauses a run at once, and it stays paused until you start it again. So does a click in
  the plan or among a lot's orders, or closing a year yourself. A run also stops if its browser tab
  is hidden when the next year is due. Moving among the page's four tabs, or looking at a lot in the
  side panel, leaves it going, and so does typing in another browser tab.
- A held key counts once. In a double click, or any longer burst, only the first click can close a
  year or start a run.
- A list for choosing a lot offers only its first 60. Typing a name finds the rest.

### Saves

- A save is refused if a count doesn't match its ledger, or if its plan breaks the rules on
  reserves, neighbors, deposits, recalls or a plan's limits, or has a shipment that's neither what
  was asked nor twice that. It's refused if a box in a ledger isn't one reserve, is sent on top of
  another, or leaves without having been sent.
- A save is also refused if its year is before 2030 or after 2080, or if a ledger has a line that's
  dated after that year, or before the line above it. No other date is checked, so a ledger that's
  been edited to begin absurdly long ago loads, and can hang the page when that lot is opened.
- A save from an earlier version loads with the plan and the past that it had. One from before the
  Arctic has no boxes.
- If a browser tab has missed another's change, it drops your next change, says so and catches up. A
  browser has no lock on this storage, so one of two changes that are made within milliseconds of
  each other can still be lost. A browser that's killed can lose its last minute of saves.

## What's proved, and what's only tested

    stet prove --thorough               # proves the claims
    stet test --thorough --scripts      # runs the tests

No proof covers what the page draws or says, or that it passes on the choice that you pressed. The
proofs take the console's estimates as given, and don't rule out a crash. Those about the page rely
on Stet's experimental model of one.

**Seeds are subtracted exactly.** It's proved that a lot's count is the sum of its ledger, whose
lines never change, and that the game writes no date that a save is refused for. Closing a year is
proved to give each order and sowing one true line, and to lower the count by just those seeds,
unless a harvest, a grower's seed or a box replaces the lot. The sizes of all of these are proved,
as are the plants that a harvest needs, the years in which a grower sends seed back, and that no
seed is promised twice or moved early. How many seeds sprout, whether a crop fails, who counts as a
grower and when a lot is given up are only tested.

**The console's orders never touch a reserve.** That's proved whatever you add, and so is the
reserve's size. It's proved that a proposal only adds to the plan, in the console's name, and that
the console withdraws only its own orders, and only where keeping them would cut into the reserve.
The page is proved to get a yes before you cut into one, and the figure for "from reserve" to be
just what the reserve would lose. The console's turns, its notice of a withdrawal, and the check
that a yes still applies are only tested. So is that you can have every seed that your other orders
leave. That a shipment still has the size that you agreed to is checked on every call.

**Lots that can cross are never neighbors.** That's proved of every field. Which plots touch, and
which crops cross, are proved to match lists written by hand. Each variety's crop is only tested.

**A plan keeps to its limits.** The limits on tests, rescues, deposits and funded plots are proved.
So are the seeds that a lot needs to get a plot, and that a change to one lot or plot leaves the
others alone.

**Weak seed goes double, for nothing more.** It's proved when a shipment is double, that what was
asked is always enough to answer a request, and that goodwill and growers don't go by the number
sent. That the console tries every request is only tested.

**The Arctic never makes seed, or makes it younger.** The rules on a box's size, on when it comes
back, and on choosing between a deposit and a recall are proved. So is that each box leaves the
Arctic whole, and once at most. Its batch and its age are proved for one line of a ledger at a time.
That a whole ledger gives the right ages, and that each estimate goes by the right tests and
sowings, are only tested.

**The console never proposes to rescue a recalled lot.** That's proved whoever planned the recall.
That the places go to the most urgent of the other lots is only tested.

**The audit never calls a variety lost while a grower has it, or its box is recoverable.** Which of
its three lists a variety goes in is proved. Whether a lot or a box is recoverable is only tested,
and so is that the score is the rest of the 240.

**No year closes while you're busy.** It's proved that every click, key and run asks whether you're
busy, and is told no, before it closes a year. A run asks again each year, though the proof would
accept an earlier answer. That the answer is right, and that a run pauses at once, are only tested.

**The save is compared with the screen before it's written.** The compiler checks that nothing
writes it any other way. The comparison is only tested.

**Everything else is only tested.** That includes the estimates, whether the console chooses well,
when freezers fail, what's requested, saving and loading, and the example above. Whole terms are
compared with a plain model, for what each shipment earns, the thaws and the sprouts in each line.
Held keys and double clicks are tested, but a page test can't click three times in a burst, so
longer ones have only been tried outside the tests, in Chromium.

## Where things are in the code

The code is in site/src/, and a file's tests are beside it, in a .tests file of the same name.

**rules/** has the rules and their claims, with no vars or views. Read it in this order:

- lot.stet has a lot and the rules that it always keeps, and ledger.stet has its ledger's lines. Its
  three parts are lot_planning.stet for orders and recalls, lot_year.stet for carrying them out, and
  lot_claims.stet for the words that claims use.
- field.stet has the plots, vault.stet has all the lots and the year's plan, and game.stet has a
  whole term, which is what's saved.
- planner.stet is the console, and forecast.stet has its estimates. nature.stet has the hidden
  truth, and aging.stet reads each lot's and box's age out of the ledger.

**The page** begins in app.stet, which also has the claims about every handler.

- session.stet keeps the saved game, and desk.stet keeps what you're looking at.
- revisions.stet has your changes to the plan, questions.stet has what you're asked first, and
  refusals.stet words why a lot is turned down.
- pace.stet has all that may spend a year or stop a run. commands.stet lists the keys.
- views/ has each part of the screen, beside its styles. Shared parts include tray.stet,
  chapter.stet and lot_picker.stet.

**The tests** share helpers.tests, which names lots, makes vaults and opens the page. The plain
model is in rules/game.tests. saves.tests and two_tabs.tests cover the save, and old_saves.tests
loads the files in old_saves/, which earlier versions wrote.

The page uses Stet's look, icons, data tables, tabs, dialogs, toasts, tooltips, combobox and
shortcuts. It leaves these parts:

- extra/sortable, since the field isn't a list to reorder. Its plots stay put, and some refuse a
  lot.
- extra/undo, since a closed year is meant to be final, and any plan can go back to the proposal.
- extra/panes, since the lot's panel has one good width, and is a sheet in a narrow window.
- widgets/menus, since the few commands fit in the top bar.
