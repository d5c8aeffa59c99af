# Reviews

## 2027-01-09, of commit 7f78129

I read the rules and views, and played the built page in Chromium. I tried:

- two whole terms of random revisions, about 1,400 presses in all. A separate script checked each
  year's counts, ledger lines, reserves and neighbors in the save, and found nothing wrong.
- saves that were cut short or edited to break a rule, full storage, reloads, and two tabs
- held keys, odd vault numbers, and searches with accents and apostrophes
- every page of the Register at 1,100 and 1,250 wide, in 2030, 2045 and 2070
- a search of the console's plans for rules that meet, which led to the cases below

### Bugs

**1. The console withdraws an order that the reserve doesn't need.**

- Input: in vault 1, accept every proposal until 2035. Howden pumpkin has 710 seeds and a reserve of
  320, and the console plans to ship 50 and test 50. Drop the deposit of Danvers carrot, to make
  room, and press Deposit in the pumpkin's panel.
- Right answer: one of the two orders stays. The box takes 320, which leaves 70 above the reserve,
  and that's enough for either. README.md says "No order is withdrawn unless the reserve needs it",
  and called that proved.
- What it did: it withdrew both, each "to spare the reserve", and the panel then showed "70 spare".
  Next year's goodwill fell from 70 to 67, and its plots from 9 to 8. Pressing Ship put the shipment
  back with no question, and left 20 spare.
- Also in a new vault 37, on depositing Turkey Red wheat (488 seeds, shipping 120, testing 50). The
  reserve would be 2 seeds short, and both orders go, which leaves 168 spare.

**2. A letter says that more seeds come from the reserve than the shipment, or the lot, has.**

- Input: in vault 5, accept every proposal until 2035, and read the school's letter for Tom Thumb
  lettuce. The lot has 65 seeds, its reserve is 160, and 60 would go.
- Right answer: 60 from the reserve. On other letters that figure is the part of the shipment that
  the reserve gives, as with "124 from reserve" for 150 of Chak-hao rice's 186 in a new vault 1.
- What it did: the letter reads "65 seeds", "We send 60" and "155 from reserve". In 2064, Thousand
  Headed kale's reads "176 seeds", "We send 60" and "204 from reserve". The question that follows
  Ship, and the ledger, had the right numbers for the lettuce.

### For the owner to decide

- **You can't send a weak lot's shipment single, even when double kills the lot.** That Tom Thumb
  lettuce has a plot. The 30 that were asked would leave 35 seeds to sow, but Ship sends 60, after a
  warning. The plot then sows 5, and the lot is lost. Should a lot's own sowing count among "my
  other orders"?
- **Doubling takes more from a second try at sowing.** You settled that the console ships from a lot
  that it's sowing, but that was before weak seed went double. In vault 2 in 2043, with every
  proposal accepted, it ships 300 of Shetland cabbage for a request of 150. Voles eat the crop, and
  169 seeds are left, where a single shipment would have left 319. The retry raised 41 plants, and
  needed 40.
- **A run goes on behind a lot's sheet.** In a window under 1,100 wide, press Let it run and then
  click a seed in the picture. The sheet opens, and Pause can't be pressed until it's shut. In vault
  1, four years were closed in the five seconds that it was open. Should opening it pause the run,
  as opening the finder or the guide does?

I also tried two limits that README.md gives, and you've accepted the first. When two tabs each
dropped a different test at the same instant, one change was lost without a message, five times in
five. A ledger that's edited to begin a million years ago loads, and its lot takes a few
seconds to open.
