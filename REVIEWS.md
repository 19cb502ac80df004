# Reviews

## 9 January 2027, of 24d5204

Two bugs. The first stops a long season from being saved, and the second needs a hand-edited backup.

### What was tried

All of it was on the built page, in Chromium.

- Four random seasons, of about 1,280 steps in all, were played through the screens against a separate
  model. They had marks, reissues, doubts, enrolling, exclusions, deaths, strikes, restores, Undo and
  changes to the wait. The standings, who can join, the holds, the groups and the CSV all agreed.
- Double clicks, fast typing, Back with a form or a question open, bad addresses, odd numbers, and odd
  names in the filters and the CSV.
- Erasing and then opening a backup, killing the browser, a full browser, two tabs, a tab on an older
  build (which refused to save over a death), and 22 damaged registers.
- Size. With 300 bees, 20 experiments and 19,000 visits, no step took 2 s. Bees and Experiments took
  about 5 s with 700 bees and 40 experiments, and so did suggesting a mark from 26 paints.

### Bugs

**1. A register from an earlier release can run out of room at about half the stated size, and erasing
doesn't give the room back.**

- Input: a register of 300 bees and 10,801 visits, saved by the page as it was at 2cf9dfa. Open it in
  today's page, and go on logging visits at the bench. Then erase it, and open a backup of 15,000 visits.
- Right answer: all of that is saved. README.md says that the browser has room for about 20,000 visits,
  and that erasing makes room. A browser that never held the older register saves that backup, and
  saves a register of 21,001 visits.
- What it did: visit 11,485 got "This browser couldn't save the latest changes". After the erase, the
  backup got the same message, and a reload showed 0 bees. From the first save on, the browser's storage
  also held all 2.6 million characters of the older register, under a key that ends in
  `marked-bees.replaced`. They were still there after the erase, and no screen shows or clears them.
- In small: put site/src/older_register.json in storage, log one visit, and that key appears.

**2. A backup is accepted though one of its visits names a bee who isn't there.**

- Input: a register of two bees, hand-edited so that a visit has `"also_fit":[99]`.
- Right answer: it's refused, as it is with 99 under `candidates` or `dead_fit`. README.md said that a
  visit which names something that isn't there is refused. It now gives this exception, which should go
  if the bug is fixed.
- What it did: it opened, and no screen broke.

### For the owner to decide

Each of these was seen, and could hurt a user. Most are deliberate, or are among README.md's limits.

1. **A mark that was read whole today can be reissued today.** RWB is presumed gone, and OWB is living.
   Log RWB in poor light. OWB gets the trial, and RWB can be issued at once. That's also so if RWB is
   recorded as dead and her wait is over. Her pane then warns that her mark has been seen, but the
   marking dialog doesn't, and once it's issued her death can't be taken back.
2. **A trial is credited though an unknown bee fits too.** Log RGB, which fits nobody and is held. R?B
   at E1 is then RWB's trial, and the bench says "No other living bee fits."
3. **A misread bee stays naive.** RWB is logged at E1 as OWB, in good light. She can still join E1 and E3.
4. **Renaming artwork lets a trained bee pass for naive.** She sees the artwork Orchid. Rename it Daisy,
   and add a new Orchid. She can join a study that shows Orchid. Paints in use can't be renamed, but
   cards can. Likewise, recolor Red and add Scarlet in Red's old color, and RWB's very dots can be chosen
   as SWB, with only "Only one dot clearly tells her from Bee 1."
5. **Poor light switches itself off.** Turn it on, mark a newcomer, and go back to the bench. RWB was
   ambiguous with OWB a moment before, and is now a trial.
6. **A visit that's logged by mistake is for good once you leave the bench.** Undo is gone when you come
   back, so a slip of the station bars her from that experiment.
7. **A wrong clock or a short wait reissues a living bee's mark for good.** With the clock a year ahead,
   a mark from this morning is issued again, with no warning about the clock. Once it's put right, her
   visits go to the newcomer, and every screen says that the clock is behind. A clock that's behind and
   a wait of one day free marks too, but each gets a warning.
8. **Two tabs can lose visits, or issue one mark twice.** Of 20 visits that two tabs logged in pairs at
   the same instant, 11 were kept, with no warning. In a full browser, both tabs issued GGG, and the
   second had no warning until it had done so.
9. **Opening an older backup frees the marks that were issued since.** Its question gives the counts of
   bees and visits, but doesn't say that.
10. **One dot can bring back every bee who's long gone.** Three bees were last seen 400 days ago. Log R??,
    and all three count as alive for another wait.
11. **A yes to Reinstate lifts whichever exclusion she has by then,** even a new one from another tab.

## 9 January 2027, a second look, of 9fc2571

One minor bug, in the tables' search. The code is as it was for the review above, whose bugs and gaps
weren't tried again.

### What was tried

All of it was on the release build, in Chromium, and kept to what that review didn't cover.

- A tab that was frozen, or reached by Back, while another tab logged visits. Its backup had them.
  Blocked storage got the warning, and every screen opened after the network was lost.
- A season saved by the first finished page (065ec47). Its CSV kept every cell, and its struck-out trial
  could be restored.
- Opening a backup by keyboard, with a byte order mark, with the chooser left open for over a minute or
  while another tab saved, and over a register that can't be read.
- Forms left open as the minute turned, Escape pressed many times, and names with invisible or broken
  characters. With 1 to 27 bees and five window sizes, a second click on a choice never lands on Undo or
  on a station.
- Searching and sorting the tables, Sydney's time zone, three other locales, and a screen 320 pixels wide.
- Issuing the last of the 729 marks, a visit with 729 candidates, and 30 bees in a study of 999 trials.

### Bugs

**1. Minor: searching for a bee by the name in her row gives the wrong rows.**

- Input: in the made-up season, log VVV at the bench. On Visits, search for `unknown`, and then for
  `Bee 2` and `Bee 7`.
- Right answer: the visit whose row says "An unknown bee", then no visits, and then Bee 7's 30, as her
  pane's link gives. A bee who has no name is known in the log by her number.
- What it did: `unknown` got "No results". `Bee 2` got all 293 of the season's visits, though she made
  none. `Bee 7` got 196, and **Download these as CSV** had all 196. On Bees, `Bee 2` lists all 17 bees.

### For the owner to decide

Each of these was seen, and could hurt a user. E1, E2 and E3 are as in TICKET.md.

1. **The bench changes its station when you come back to it,** to that of the latest visit from any tab.
   Log a trial at E1, choose Feeder, mark a newcomer, and go back to the bench. Her code and `0` now log
   "Didn't land at E1", which bars her from E1 and E3. With a second tab logging at E2, **Open her pane**
   and Back moved the first tab from E1 to E2, and her next trial was logged as exposure there. On a
   phone, the chosen station can be off the edge of the screen, as the fourth of four was.
2. **A suggested mark isn't kept while she's being painted.** Press **Suggest another** for GGO, and then
   Escape. The dialog closes without asking, and opens again on GGR. Two tabs also both suggest GGR, and
   the second is told that it's taken only once the first has issued it.
3. **A dead bee's held mark gets no room around it.** Record the death of RRR, the only bee. The next
   suggestion is its look-alike RRO, which "can't be confused". Take the death back, and in poor light
   the two can't be told apart. The mark is held in case of just that mistake.
4. **Visits and the CSV don't show the observer's doubts.** With both switches on, YOV is logged as RWB's
   trial. Nothing says why, and a trial in poor light looks like any other, so it can't be left out of
   an analysis.
5. **Correcting a death can cost another bee her trials.** Its kind, note and dropped results can't be
   edited. RWB is dead, and R?B is then RGB's trial. Take the death back and record it again, to keep
   RWB in E1's results. RGB's trial is struck out for good, after a question that gives the count.
6. **The bench can hide the warning that a trainee has strayed.** It's under her strip of trials, in a
   box that scrolls. In a window 1,280 pixels wide, it's cut in half with the usual 30 planned trials,
   and out of sight with 60, while the bench says in green that a choice is her next trial.
7. **The bench doesn't warn that a trainee will lose later studies.** At E1, a free bee gets "That leaves
   fewer experiments for Bee 2". One who's training in E2 doesn't, though she too has then seen Rings.
8. **Opening a pane can empty the list beside it.** Search Bees for `Flower shapes` to see who can join
   it, and open one of them. The list says "No results" until her pane is closed.
