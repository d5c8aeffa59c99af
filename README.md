# Seeds Aging in the Vault

You curate a seed bank from 2030 to 2080. It has 240 heirloom varieties, each dying at a rate that
nobody knows, and a handful of plots in which to regrow them. A test tells you how a lot is doing,
and uses up the seeds that it sprouts.

    stet run --watch    # serves the page at http://127.0.0.1:8080
    stet release        # writes the site to site/dist

It's written in Stet, whose pages are experimental, and it has been tried only in Chromium. There's
no server, and the game is saved in the browser.

## How to play

Each year the console proposes what to regrow, ship and test. Change what you like, and press
**Close the year**. **Let it run** accepts the proposals until a freezer fails.

- **The picture at the top** has a seed for each variety, placed by the years that it has left. Click
  one, or a lot in any list, for its chart, its ledger and its orders.
- **Regrowing** replaces a lot with fresh seed, if enough plants come up and the crop doesn't fail.
- **Shipping** earns goodwill, which funds from 4 to 10 plots. A grower keeps what you send for 20
  years, and sends seed back if you lose the variety.
- **A freezer fails** once in every eight years, and ages all but the ten lots that you rescue.
- **In 2080** an audit shows how every lot really aged, and compares you with the console alone.

A vault's number decides all of its luck, so a friend can play the same one. Press `?` for the guide
and the keys.

## The rules that it keeps

**Seeds used in tests, plantings and shipments are subtracted exactly.** It's proved that a lot's
count always equals the sum of its ledger, and that no seed is promised twice. It's also proved that
closing a year takes from each lot just the seeds in the plan. The count falls by that many, unless
a harvest then replaces the lot, which the ledger shows as old seed retired and new seed stored.
Seed that a grower sends back replaces a lot in the same way.

**Automatic tests and shipments never touch the reserve needed for regrowing.** The reserve is a
full plot's sowing: 160 seeds, or 320 for an open-pollinated crop. It doesn't depend on the console's
estimate. It's proved that no sowing asks for more than that, that a proposal leaves the reserve
whole in every lot that it orders from, and that this stays true for as long as any of the console's
orders stands, whatever the curator adds. The curator may cut into a reserve. The page asks first,
which is only tested, and the console then withdraws its own orders for that lot.

**Lots that can cross-pollinate are never proposed for neighboring plots in the same season.** It's
proved that no field has such neighbors, whether the console or the curator planted it. Plots that
touch at a corner are neighbors. Which plots touch, and which crops cross, are only tested, against
lists written by hand.

The proofs are about calls that return, and don't rule out a panic. Everything else is only tested:

- that the console proposes anything useful, which is tried by playing whole terms
- the estimates, whose range holds the truth about eight times in ten
- the limits on dishes, and the growers, goodwill and freezer failures
- saving, and what the page draws and says, which tests read back from a hand-made vault

## The model

Germination falls along an S-curve from 96%. Each batch's life is drawn at random around its crop's
typical one, and the console estimates it from the ledger alone. The point of no recovery is where a
plot's sowing would raise, on average, under half a stand. That's 12.5% germination, or more if the
reserve has been cut into. A lot counts as lost when the console is nine-tenths sure that it's past
that point. You may still sow it, if it has the seeds, and be lucky.

The varieties' names are real. The lives are made up, and are much shorter than in a real seed bank.

## The code

- site/src/rules/ has the rules and their claims, with no vars or views. Start with lot.stet,
  field.stet and vault.stet. The console is planner.stet, and the hidden truth is nature.stet.
- site/src/session.stet has the saved game, and revisions.stet has what the curator can do to it.
- site/src/views/ has each part of the screen, beside its styles and its tests.

The page uses Stet's look, icons, data tables, tabs, dialogs, toasts, tooltips, combobox and
shortcuts. It leaves these parts:

- extra/sortable, since the field isn't a list to reorder. Its plots stay put, and some refuse a lot.
- extra/undo, since a closed year is meant to be final, and any plan can go back to the proposal.
- extra/panes, since the lot's panel has one good width, and is a sheet in a narrow window.
- widgets/menus, since the few commands fit in the top bar.
