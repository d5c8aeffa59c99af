# Reviews

The bugs in these two reviews have since been fixed, and the owner has answered their questions.
README.md has the rules as they are now.

## 2027-01-09, of commit 7f78129

I read the rules and views, and played the built page in Chromium. I tried:

- two whole terms of random revisions, about 1,400 presses in all. A separate script checked each
  year's counts, ledger lines, reserves and neighbors in the save, and found nothing wrong.
- saves that were cut short or edited to break a rule, full storage, reloads, and two tabs
- held keys, odd vault numbers, and searches with accents and apostrophes
- every page of the Register at 1,100 and 1,250 wide, in 2030, 2045 and 2070
- a search of the console's plans for rules that meet, which led to the cases below

### Bugs

**1. The console withdraws an order that the reserve doesn't need.**

- Input: in vault 1, accept every proposal until 2035. Howden pumpkin has 710 seeds and a reserve of
  320, and the console plans to ship 50 and test 50. Drop the deposit of Danvers carrot, to make
  room, and press Deposit in the pumpkin's panel.
- Right answer: one of the two orders stays. The box takes 320, which leaves 70 above the reserve,
  and that's enough for either. README.md says "No order is withdrawn unless the reserve needs it",
  and called that proved.
- What it did: it withdrew both, each "to spare the reserve", and the panel then showed "70 spare".
  Next year's goodwill fell from 70 to 67, and its plots from 9 to 8. Pressing Ship put the shipment
  back with no question, and left 20 spare.
- Also in a new vault 37, on depositing Turkey Red wheat (488 seeds, shipping 120, testing 50). The
  reserve would be 2 seeds short, and both orders go, which leaves 168 spare.

**2. A letter says that more seeds come from the reserve than the shipment, or the lot, has.**

- Input: in vault 5, accept every proposal until 2035, and read the school's letter for Tom Thumb
  lettuce. The lot has 65 seeds, its reserve is 160, and 60 would go.
- Right answer: 60 from the reserve. On other letters that figure is the part of the shipment that
  the reserve gives, as with "124 from reserve" for 150 of Chak-hao rice's 186 in a new vault 1.
- What it did: the letter reads "65 seeds", "We send 60" and "155 from reserve". In 2064, Thousand
  Headed kale's reads "176 seeds", "We send 60" and "204 from reserve". The question that follows
  Ship, and the ledger, had the right numbers for the lettuce.

### For the owner to decide

- **You can't send a weak lot's shipment single, even when double kills the lot.** That Tom Thumb
  lettuce has a plot. The 30 that were asked would leave 35 seeds to sow, but Ship sends 60, after a
  warning. The plot then sows 5, and the lot is lost. Should a lot's own sowing count among "my
  other orders"?
- **Doubling takes more from a second try at sowing.** You settled that the console ships from a lot
  that it's sowing, but that was before weak seed went double. In vault 2 in 2043, with every
  proposal accepted, it ships 300 of Shetland cabbage for a request of 150. Voles eat the crop, and
  169 seeds are left, where a single shipment would have left 319. The retry raised 41 plants, and
  needed 40.
- **A run goes on behind a lot's sheet.** In a window under 1,100 wide, press Let it run and then
  click a seed in the picture. The sheet opens, and Pause can't be pressed until it's shut. In vault
  1, four years were closed in the five seconds that it was open. Should opening it pause the run,
  as opening the finder or the guide does?

I also tried two limits that README.md gives, and you've accepted the first. When two tabs each
dropped a different test at the same instant, one change was lost without a message, five times in
five. A ledger that's edited to begin a million years ago loads, and its lot takes a few
seconds to open.

## 2027-01-09, of commit a557730

A second review of the same code, which looked where the one above didn't. I played the released page
in Chromium, and tried:

- typing and clicking during a run, double clicks, and keys in the Register's drop-downs
- games from four earlier versions of the page, at five points of a term. Each loaded, and played on
  to the audit.
- all 50 pages of a yearbook against the save, and all 240 panels at the end of two terms
- the Register's sorting and search, a phone 320 wide and on its side, and blocked or cleared storage
- the console's rescues and estimates over 40 terms, in a test that I didn't commit. The range held
  the truth about eight times in ten, for old seed, fresh seed and boxes alike.

### Bugs

**1. Typing in the Register during a run can spend years, starting with that of a freezer failure.**

- Input: in a new vault 1, open the Register, press Let it run, and click in Search. When the year
  shows 2036, type "barley" at an ordinary pace, so that 2037 arrives between the "a" and the "r".
- Right answer: the run stops in 2037, when Freezer 1 fails, and that year waits for the curator.
  README.md says that a run lasts until a freezer fails, and that a closed year is final. The letters
  were meant for the search, and the owner has already called it a fault when a typed name spends
  years (the ticket in d02d0f3).
- What it did: in 2037 the page left the Register for This year, in the middle of the word. The "r"
  then started a new run, which closed 2037 at once and went on to 2045. That's eight years, and the
  choice of which ten lots to rescue.
- Also with "brandywine" in Search, and with "onion" in the open Crop filter. Each "n" that came
  after the failure closed a year, which left the vault in 2039, with no alarm on the page. A reload
  brought nothing back.

### For the owner to decide

- **The console rescues seed that it's about to retire.** In vault 22 in 2041, with every proposal
  accepted, Marrow Stem kale has a place in the full cabinet, and is also recalled, so the place
  saves nothing. The alarm names Baltic Red kale as likely to be past recovery if left, and it's lost.
  Giving it that place saves it, and Marrow Stem ends the year with the same box. In vaults 1 to 40,
  a place went to a recalled lot in 29 of 240 failures, and in six of those the alarm named another
  lot. This follows your rule that the Arctic comes last. Should a recall free its place?
- **"Add a recall" stops at 60 lots without saying so, and given-up lots come last.** In vault 1 in
  2076, with every proposal accepted, 82 lots have boxes. Danvers carrot is given up, its box has 3
  years left, and the console doesn't recall it. The list says "Most urgent first", and ends with lots
  that have about 30 years left, but the carrot appears only if you type its name. Should it come
  first?
- **A double click on Close the year closes two years.** In vault 1 in 2036 it goes to 2038, straight
  past the freezer failure. A held key closes only one. Should the second click count?
- **An older game is scored against today's console.** A term of vault 1 that was finished before the
  Arctic, with every proposal accepted, said "just what the console would have kept". It now says
  "34 fewer than the console would have kept without you", with 169 against 203. One from before weak
  seed went double now says "2 more". Should the audit say that the rules have changed?
