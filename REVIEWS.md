# Reviews

## 9 January 2027, of 24d5204

Two bugs. The first stops a long season from being saved, and the second needs a hand-edited backup.

### What was tried

All of it was on the built page, in Chromium.

- Four random seasons, of about 1,280 steps in all, were played through the screens against a separate
  model. They had marks, reissues, doubts, enrolling, exclusions, deaths, strikes, restores, Undo and
  changes to the wait. The standings, who can join, the holds, the groups and the CSV all agreed.
- Double clicks, fast typing, Back with a form or a question open, bad addresses, odd numbers, and odd
  names in the filters and the CSV.
- Erasing and then opening a backup, killing the browser, a full browser, two tabs, a tab on an older
  build (which refused to save over a death), and 22 damaged registers.
- Size. With 300 bees, 20 experiments and 19,000 visits, no step took 2 s. Bees and Experiments took
  about 5 s with 700 bees and 40 experiments, and so did suggesting a mark from 26 paints.

### Bugs

**1. A register from an earlier release can run out of room at about half the stated size, and erasing
doesn't give the room back.**

- Input: a register of 300 bees and 10,801 visits, saved by the page as it was at 2cf9dfa. Open it in
  today's page, and go on logging visits at the bench. Then erase it, and open a backup of 15,000 visits.
- Right answer: all of that is saved. README.md says that the browser has room for about 20,000 visits,
  and that erasing makes room. A browser that never held the older register saves that backup, and
  saves a register of 21,001 visits.
- What it did: visit 11,485 got "This browser couldn't save the latest changes". After the erase, the
  backup got the same message, and a reload showed 0 bees. From the first save on, the browser's storage
  also held all 2.6 million characters of the older register, under a key that ends in
  `marked-bees.replaced`. They were still there after the erase, and no screen shows or clears them.
- In small: put site/src/older_register.json in storage, log one visit, and that key appears.

**2. A backup is accepted though one of its visits names a bee who isn't there.**

- Input: a register of two bees, hand-edited so that a visit has `"also_fit":[99]`.
- Right answer: it's refused, as it is with 99 under `candidates` or `dead_fit`. README.md said that a
  visit which names something that isn't there is refused. It now gives this exception, which should go
  if the bug is fixed.
- What it did: it opened, and no screen broke.

### For the owner to decide

Each of these was seen, and could hurt a user. Most are deliberate, or are among README.md's limits.

1. **A mark that was read whole today can be reissued today.** RWB is presumed gone, and OWB is living.
   Log RWB in poor light. OWB gets the trial, and RWB can be issued at once. That's also so if RWB is
   recorded as dead and her wait is over. Her pane then warns that her mark has been seen, but the
   marking dialog doesn't, and once it's issued her death can't be taken back.
2. **A trial is credited though an unknown bee fits too.** Log RGB, which fits nobody and is held. R?B
   at E1 is then RWB's trial, and the bench says "No other living bee fits."
3. **A misread bee stays naive.** RWB is logged at E1 as OWB, in good light. She can still join E1 and E3.
4. **Renaming artwork lets a trained bee pass for naive.** She sees the artwork Orchid. Rename it Daisy,
   and add a new Orchid. She can join a study that shows Orchid. Paints in use can't be renamed, but
   cards can. Likewise, recolor Red and add Scarlet in Red's old color, and RWB's very dots can be chosen
   as SWB, with only "Only one dot clearly tells her from Bee 1."
5. **Poor light switches itself off.** Turn it on, mark a newcomer, and go back to the bench. RWB was
   ambiguous with OWB a moment before, and is now a trial.
6. **A visit that's logged by mistake is for good once you leave the bench.** Undo is gone when you come
   back, so a slip of the station bars her from that experiment.
7. **A wrong clock or a short wait reissues a living bee's mark for good.** With the clock a year ahead,
   a mark from this morning is issued again, with no warning about the clock. Once it's put right, her
   visits go to the newcomer, and every screen says that the clock is behind. A clock that's behind and
   a wait of one day free marks too, but each gets a warning.
8. **Two tabs can lose visits, or issue one mark twice.** Of 20 visits that two tabs logged in pairs at
   the same instant, 11 were kept, with no warning. In a full browser, both tabs issued GGG, and the
   second had no warning until it had done so.
9. **Opening an older backup frees the marks that were issued since.** Its question gives the counts of
   bees and visits, but doesn't say that.
10. **One dot can bring back every bee who's long gone.** Three bees were last seen 400 days ago. Log R??,
    and all three count as alive for another wait.
11. **A yes to Reinstate lifts whichever exclusion she has by then,** even a new one from another tab.
