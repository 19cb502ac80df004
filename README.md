# Marked Bee Register

This page is a vision lab's register of paint-marked honeybees. It issues marks that are hard to
confuse, narrows a half-seen mark down to its candidates, and keeps trained bees out of the wrong study.
It runs in the browser, with no server. It's written in Stet, whose pages are experimental.

    stet run        # serves it at http://127.0.0.1:8080, and needs Node 22.15 or later
    stet release    # writes site/dist, for a host that answers every address with index.html

## An example

A mark is three dots: left thorax, right thorax and abdomen. Its code has a letter for each paint, and
`?` for a dot that wasn't seen. A test in site/src/app.tests follows these steps.

1. Open the page, which starts with a made-up season. Press **Start your own register**, and then
   **Erase and start**. The bench says "No bee has been marked yet".
2. On **Patterns**, add Rings and Spokes, each with the figure of that name. On **Experiments**, set up
   one called Shapes, in which group A is rewarded at Rings and group B at Spokes.
3. On **Bees**, press **Mark a newcomer**. The page suggests RRR, and says "No other mark is being worn,
   so this one can't be confused." Press **Issue this mark**. Under Shapes, her pane says "She can
   join."
4. Press **Enroll**, and then **Enroll her**. A lot is drawn, so the page says either "Bee 1 is in Group
   A, rewarded at Rings." or "Bee 1 is in Group B, rewarded at Spokes." Always enroll a bee before she
   visits an experiment, since a visit counts as seeing its patterns.
5. At the **Bench**, choose Shapes, and type `RRR` under the picture. It says "It's Bee 1" and "A choice
   is her trial 1 of 30." Type `1` to log that she chose Rings. The visit is listed as a "Trial".
6. On **Bees**, mark another newcomer, and pick Red, Green and Blue yourself. The page says "Hard to
   confuse. Any two of her dots tell her from every living bee." Issue the mark.
7. At the **Bench**, type `R??`. It says "2 bees could fit", "Look at her right thorax next." and "That
   leaves fewer experiments for Bee 2." Type `2` for Spokes. The visit is listed under "Bee 1 or Bee 2"
   as "Possible exposure", and Bee 2's pane now says "She may have seen Rings."

At the bench, you can also pick the dots, and `0` logs a visit with no choice. **Visits** has the log,
and downloads it as CSV. **Paints** says which colors look alike. **Settings** has the waiting period
and backups. The register lives only in this browser, so download a backup often.

## The rules

All that the screens show and pass to the rules is only tested, including a typed code, the time and the
die's roll. Tests also play random seasons against a plain model of the rules.

The proofs go by what was logged and by this device's clock, so a misread mark or a wrong clock can
defeat them. They hold within one register, and not across erasing it, opening a backup, or tabs that
can't save.

A bee's **wait** starts when she's marked. It starts again whenever she's a candidate for a visit, or
her death is taken back. Unless she's recorded as dead, she counts as **living** until the waiting
period has passed, and is then **presumed gone**. That period starts at 60 days.

### Holds on marks

These are proved:

- **A mark is held until its bee's wait is over,** even if she's recorded as dead. So two living bees
  never wear one mark, unless the clock goes back.
- **A mark is also held for the waiting period after a visit at which it was read whole,** whoever the
  candidates were. It's held as it was read, and Undo takes that back. Only a mark that fit nobody is
  put down to an unknown bee.
- **A held mark isn't suggested, issued or counted as free.** Any other is granted if its paints are in
  stock, however close it is to another.
- The end that's worked out for the hold on a bee's mark is the last moment at which it's held, unless
  it has been reissued. Neither recording a death nor taking it back shortens a hold.
- **The waiting period can be changed at any time,** and both kinds of hold follow it, so a shorter one
  can free marks at once. A longer one is refused only if a bee whose mark has been reissued would count
  as living again.
- The clock is found to be behind just when some mark or visit is over a day ahead of it.

These are only tested:

- A refusal gives the hold's end and the mark's latest reading, and names an unknown bee only if that
  reading fit nobody. If a bee's own wait holds the mark, it names her, and adds any reading since her
  last sign.
- Settings warns if a shorter wait would free marks. It counts the dead apart from the living, and a
  mark that was only read as a bee who may be alive.
- While the clock is behind, every screen warns of that, and the page goes on working.

A reissued mark can't be given back. Marks are freed early by a wait that's too short, by a clock that's
ahead, which gets no warning, or by being issued while it's behind. Erasing forgets the marks that are
flying, and opening an older backup frees those that were issued since, which its question doesn't say.

### Choosing a mark

Two marks are **close** if fewer than two dots clearly differ. Look-alike paints and swapped sides don't
count as differences. These are proved:

- **No free mark is further from the living bees' marks than the one that's suggested,** apart from any
  that you've passed over. If two marks aren't close, any two dots that are read correctly tell them
  apart.
- The check for unknown bees near a new mark finds just the close marks that fit nobody within the
  waiting period.

The warnings that a mark is close to a living bee's or an unknown bee's are only tested. One that's
close to any other held mark, such as a dead bee's, gets no warning, and a suggestion keeps clear of
only the living bees' marks. A suggested mark isn't kept while she's being painted: Escape drops it
without asking, and two tabs suggest the same one.

### Sightings

These are proved:

- **The candidates for a sighting are the living bees who fit.** If there's none, they're those who fit
  and are presumed gone. A bee who's recorded as dead, or whose mark has been reissued, is never one.
- **A dot that wasn't seen fits any paint.** Poor light lets any dot be a look-alike, a doubt about the
  sides lets the thorax's two change places, and both can apply.
- **A sighting with several candidates credits no bee with a trial.** One with a single candidate is
  hers for certain, however few dots were seen.
- **A trial is a choice in the experiment that she's in the middle of,** until she has done the planned
  number. It adds one to her count, and to no other. Any other visit to an experiment is only exposure.
- **A visit to an experiment exposes every bee who fits it when it's logged:** she may have seen both
  patterns. That leaves out bees who are recorded as dead, or whose marks have been reissued.
- **If a living bee fits, one who's presumed gone is only exposed.** Her wait doesn't start again, even
  if her whole mark was read, and the living bee can still earn the trial.

These are only tested:

- Visits can't be backdated. A mark that fits nobody is logged as an unknown bee.
- A bee's visits are those that have her as a candidate. One that only exposed her shows just among the
  patterns that she may have seen.
- On Visits and Bees, a search for `Bee 7` or `bee 7` finds just that bee's rows, and naming two bees
  finds the visits that have both. Any other word narrows the search, and `unknown` finds the unknown
  bees' visits.
- On a phone, the bench's dots, the line that says who fits, the station and the choices are in view
  together, with the bees who fit below. It may need scrolling for Undo, for the pattern that she's
  rewarded at, or for the choices if there are more than nine paints.

These are the limits:

- A misread bee stays naive. A mark that fits nobody exposes nobody, and if it was only half seen, it
  holds nothing either.
- An unknown bee is never a candidate, so a half-seen mark can earn a trial though it fits hers too.
- One dot can bring back every bee who's long gone, if it fits them and no living bee.
- Visits and the CSV don't show the observer's doubts about the light or the sides.

### Experiments, patterns and paints

An experiment shows two patterns. Group A is rewarded at one, group B at the other, and an optional
control group at both. These are proved:

- **A bee can't join an experiment if she's been exposed to one of its patterns,** or to one that it
  rules out. Nor can she if it's closed, or if she's dead, excluded or presumed gone, is in the middle
  of another, has joined it before or has had her mark reissued. Otherwise she can.
- **The lists of who can join are exact,** and the list of what a bee may have seen counts every visit
  that exposed her.
- **A newcomer goes in a smallest group,** and a fair die settles a tie. So groups that were within one
  bee of each other stay so when she joins. A group counts every bee who joined it, unless her exclusion
  or her death drops her from that experiment.
- **An experiment's design can't change once a bee has joined or visited it.** Nor can the figures on
  the cards that it shows or rules out, and no figure but the lab's own artwork is listed under two
  names.
- **A paint keeps its name and letter once a bee's mark or a logged visit uses it.** Its color,
  look-alikes and stock aren't locked. No two paints have the same letter or color.
- Paints, patterns and experiments are never deleted. Saving one leaves the others alone, apart from
  which paints look like it.

These are only tested:

- The page works out scores, curves, the CSV, a bee's standing and stage, the reason for keeping her
  out, and how many living bees may have seen a pattern. It refuses a duplicate name, and accepts a
  valid paint, pattern or experiment.
- A trainee who may have seen a ruled-out pattern elsewhere is flagged, and still earns trials. In the
  CSV, `strayed` is 1 for each of her trials after that, and 0 for any other trial, even if its bee has
  been dropped. It's blank for a trial that's struck out, and for every other visit.
- A bee who's short of trials and has joined another experiment can't make them up. She stays "Stopped
  early", unless they're restored.

These are the limits:

- The page can't see the lab's real paints and cards. It takes each piece of the lab's own artwork to be
  different, and a paint whose color is edited to be the same paint. So renaming artwork can let a
  trained bee pass for naive, and adding a paint in another's old color can repeat a living bee's dots.
- The bench doesn't say that a visit elsewhere costs a trainee later studies, and a long strip of trials
  can push the warning that she has strayed out of sight.
- Opening a pane can empty the list beside it, if the search was for an experiment that she can join.

### Exclusions, deaths and corrections

Her pane has **Exclude** and **Record her death**, which **Reinstate** and **She's alive** take back. On
Visits, you can **Strike out** a trial and **Restore** it. These are proved:

- **No change removes a bee, an enrollment or a visit,** except that Undo removes the latest visit. A
  bee's name and notes change only when they're edited.
- **Excluded bees keep their records,** and earn no new trials. An exclusion stays as it was written
  until she's reinstated.
- **A death is recorded only if the body has her whole mark,** she isn't already dead, and her mark
  hasn't been reissued. Nothing else stops it. She then earns no trials, and no visit changes.
- **A death can be taken back until her mark is reissued.** Her wait starts again, and Undo never takes
  that away. An exclusion stands.
- An exclusion or a death that's taken back joins her history, with that date, and never changes.
- **Taking back a death exposes her to every visit that fit her while she was recorded as dead.** Their
  candidates don't change, and nor does any other visit. A trial among them may have been hers, so it's
  struck out for good, even if it was struck out by hand first.
- **Any other struck-out trial can be restored, if its bee has fewer than the planned number** in that
  experiment, and not otherwise. Her standing doesn't matter, and nor does the experiment being closed.
  The trial then counts as it did, and no other visit, count, record or hold changes.
- **A struck-out trial is still exposure,** so neither striking nor restoring changes what any bee may
  have seen.

These are only tested:

- Whoever excludes a bee, or records her death, chooses which results she's dropped from. That frees her
  place in the group. To change an exclusion, reinstate her and exclude her again.
- A dead bee's standing is "Dead", ahead of any other. An unfinished study that she isn't dropped from
  is "Stopped early".
- If her whole mark is seen again, the bench and her pane say so. If it fits nobody, it counts as an
  unknown bee's, even after her death is taken back.
- The page asks before it takes back a death, and says how many trials that strikes out. It also asks
  before it restores a trial, and any refusal and its reason come after the yes.

Undo is gone once you leave the bench, so a visit that was logged at the wrong station then stands. A
death can't be edited, and taking it back to record it again can cost another bee her trials.

### Tabs

A browser's tabs share one register. It's proved that merging a form's field with what another tab has
saved loses neither change, and is refused only if both changed it, in different ways. The rest is only
tested:

- Each form merges all its fields, and the page asks before unsaved work is dropped.
- A yes counts only for the register that it was asked about. A yes to **She's alive** does nothing if
  another tab has since changed her death, or the number of trials at stake. Nor does a yes to
  **Restore**, if another tab has changed that visit.
- Each tab keeps its own station and **Poor light** switch, across other screens, Back and a reload,
  whatever other tabs log. Coming back to a closed experiment gives Feeder, and reopening it doesn't
  move the bench again. A new tab starts at the latest visit's station with Poor light off, and so does
  every tab once the register is erased or replaced. Random sessions in two tabs test this against a
  model. The doubt about the sides clears after each visit.

These are the limits:

- Two tabs that save together may lose a change. In Chromium that took under 20 ms with 300 visits, and
  up to 0.2 s with 18,000.
- Until a failed save works, that tab and the others don't share changes, and may both issue one mark.
  So keep to one.
- A yes to **Reinstate** lifts whichever exclusion she has by then, even a new one from another tab.
- A duplicated tab starts with the other's station and Poor light switch.

### Saving and backups

It's proved that the page asks before it erases the register or opens a backup. Any other save goes
through the rules, apart from a tab's own station and switch, and the removal of an old copy, which is
never the register.

It's also proved that no change can make a register fail the checks that run whenever one is read. Those
refuse a register or a backup that has:

- one mark on two living bees, or a mark that was reissued within a day;
- a bee who's in an experiment twice, in a group that it doesn't have, or in one that rules out a
  pattern that she was trained on earlier;
- a visit that doesn't show its experiment's patterns, that's later than a candidate's last sign, or
  that was in good light and has a candidate who doesn't fit;
- a visit that keeps a bee as dead when she isn't, or a death that was taken back after her last sign;
- a trial that's ambiguous, has no choice of a pattern on show, or is by a bee who hasn't joined;
- a figure or a paint that's listed twice;
- a mark, an enrollment, a visit or a design that names something which isn't there.

Saving itself is only tested. The browser has room for about 20,000 visits, and the page keeps no second
copy. If a save fails, the page says so, and the browser asks before it's closed. Only erasing makes
room, and that gives it all back. If what's saved can't be read, the page only offers to download it,
erase it or open a backup.

A hand-edited backup is trusted, since the checks don't replay the season. It can leave out a visit or a
candidate, or have uneven groups, more trials than were planned, or a bee who joined after she had
merely seen a pattern. It can expose a bee who isn't there, and its dates are believed too.

A very large lab is slow. Bees and Experiments took about 5 s with 700 bees and 40 experiments, and so
did suggesting a mark from 26 paints.

### Registers from older pages

What older pages left out is worked out when their register is opened, and kept from the next save.

- **They didn't save which presumed-gone bees fit a visit.** It's proved that each visit that had a
  candidate exposes every bee who fits it, was marked over a day before it and still has her mark. That
  it exposes nobody else is only tested. It can be wrong about a visit in poor light, if the look-alikes
  have changed since. A bee who was let in despite such a visit stays in, and is flagged if it was at
  another experiment.
- **They didn't save why a trial was struck out.** It's put down to a death if the trial also fit a bee
  whose death was taken back, unless the dates allow that she was only presumed gone then. So it can be
  wrong if the clock was. It's proved that a trial can't be restored if it's dated between such a death
  and its taking back, and that it counts as struck out by hand if no other bee who fit has had a death
  taken back. The remaining cases are only tested.

Their visits hold marks too, but a mark that was issued anyway stays. The page removes the spare copy
that earlier releases left, so such a register has as much room as any. But a hidden copy of one that
they couldn't read may be all that's left of it, and keeps its room until you erase or open a backup.

An old register may be refused while the clock is wrong. It's left intact, and opens once the clock is
right. A page from before deaths were recorded drops them if it saves, so reload every open tab after a
release.

## The code

All of it is in site/src. Start at rules/register.stet, which marks, enrolls and logs.

- rules/ has the rules and their claims, with no vars or views. register/ makes the register's other
  changes, and upgrades an older one. holds.stet says why a mark is held, issuing.stet which to issue,
  and identity.stet who a sighting could be. records.stet says what a change has to keep, and
  soundness.stet what a saved register has to meet.
- notebook.stet has the changes that screens make, and notebook/ saves them in the browser. edits.stet
  and questions.stet allow for other tabs, and bench_setup.stet keeps what's each tab's own.
- screens/ has the screens, which share parts/, words.stet and bee_search.stet.
- testing/ has the shorthand, registers, saves and steps that tests share.

Run one file's tests as in `stet test site/src/screens/visit_log.tests`. Check a change with `stet prove
--thorough`, and then `stet test --thorough --scripts`.

The page uses Stet's look, data tables, dialogs, toasts, tooltips, relative times, icons and file
button. It leaves these:

- extra/undo, since a general Undo could free a mark that's already on a bee.
- widgets/shortcuts, whose plain keys don't work inside the field where a code is typed.
- widgets/combobox and widgets/menus, since paints and patterns are few, and are picked by sight.
- widgets/tabs, since each screen has an address, and the bench's stations share one panel.
- extra/panes, since a bee's pane needs no resizing, and takes the list's place on a phone.
