# Marked Bee Register

A vision lab's register of paint-marked honeybees. It issues marks that are hard to confuse, narrows
a half-seen mark down to its candidates, and keeps trained bees out of the wrong study. It runs in
the browser, with no server. It's written in Stet, whose pages are experimental.

    stet run        # serves it at http://127.0.0.1:8080, and needs Node 22.15 or later
    stet release    # writes site/dist, for a host that answers every address with index.html

## Using it

A first visit opens a made-up season to play with. **Start your own register** clears it.

1. Add **Patterns**, and set up an **Experiment** that shows two of them. Group A is rewarded at one,
   group B at the other, and an optional control group at both.
2. **Mark a newcomer** at the feeder. The page suggests three dots: left thorax, right thorax and
   abdomen. You can choose others, and it warns you if they're close to a living bee's, or to a mark
   that's held for an unknown bee.
3. Her pane shows which experiments she can still join, and why not the rest. **Enroll** her before
   she visits one, since a visit counts as seeing its patterns.
4. At the **Bench**, pick the dots that you saw and log what she chose. By keyboard, type her code,
   such as `R?B`, and then `1`, `2`, or `0` for no choice. On a phone, the dots, the line that says
   who fits, the station and the choice buttons are in view together, and the bees who fit are listed
   below them.
5. If she's found dead or collected, **Record her death** on her pane, with the code on the body. If
   her whole mark is seen again, the bench and her pane say so, and **She's alive** takes it back.

Each tab keeps its own station and **Poor light** switch, across other screens, Back and a reload,
whatever other tabs log. Coming back to a closed experiment gives Feeder, and reopening it doesn't move
the bench again. A new tab starts at the latest visit's station with Poor light off, and so does every
tab once the register is erased or replaced. The doubt about the sides clears after each visit.

On **Visits** and **Bees**, a search for `Bee 7` or `bee 7` finds just that bee's rows. On Visits, those
have her as a candidate, and naming two bees finds the visits that have both. Any other word narrows the
search, and `unknown` finds the unknown bees' visits.

**Visits** has the log, and downloads it as CSV. There you can **Strike out** a trial that was logged
wrongly, and **Restore** it if that was a slip. **Paints** says which colors look alike. **Settings**
has the waiting period, which starts at 60 days, and backups. The register lives only in this
browser, which has room for about 20,000 visits, whichever release saved them. The page keeps no
second copy, and removes the one that earlier releases left. Erasing gives all the room back.

If a save fails, the page says so, and the browser asks before it's closed. Until a save works, that
tab and any others don't share changes, so keep to one. If what's saved can't be read, the page only
offers to download it, erase it or open a backup. While the clock is more than a day behind the latest
mark or visit, every screen warns of that, and the page goes on working.

## The rules that it keeps

These are proved of the code in site/src/rules. They go by what was logged and by this device's clock,
so a misread mark or a wrong clock can defeat them. They hold within one register, and not across
erasing it, opening a backup, or tabs that can't save. **Limits** says more about those.

A bee's **wait** starts when she's marked. It starts again whenever she's a candidate for a visit, or
her death is taken back. Unless she's recorded as dead, she counts as **living** until the waiting
period has passed, and is then **presumed gone**.

### Marks

- **A mark is never reissued until its bee's wait is over,** even if she's recorded as dead. So two
  living bees never wear one mark, unless the clock goes back.
- **The waiting period can be changed at any time,** and a shorter one can free marks at once. A longer
  one is refused only if a bee whose mark has been reissued would count as living again.
- **No mark is issued within the waiting period after a visit at which it was read whole,** whoever the
  candidates were. It's held as it was read, and Undo takes that back. Only a mark that fit nobody is
  put down to an unknown bee.
- **A held mark isn't suggested, issued or counted as free.** Any other is granted if its paints are in
  stock, however close it is to another.
- **No free mark is further from the living bees' marks than the one that's suggested,** apart from any
  that you've passed over. Look-alike paints and swapped sides don't count as differences. If two marks
  differ in two dots, any two dots that are read correctly tell them apart.
- **A paint keeps its name and letter once a bee's mark or a logged visit uses it.** Its color,
  look-alikes and stock aren't locked. No two paints have the same letter or color.

### Sightings

- **The candidates for a sighting are the living bees who fit.** If there's none, they're those who fit
  and are presumed gone. A bee who's recorded as dead, or whose mark has been reissued, is never one.
- **A dot that wasn't seen fits any paint.** Poor light lets any dot be a look-alike. A doubt about the
  sides lets the two on the thorax change places. Both doubts together allow both.
- **A sighting with several candidates credits no bee with a trial.** A trial adds one to one bee's
  count, in the experiment that she's in the middle of.
- **A visit to an experiment exposes every bee who fits it when it's logged:** she may have seen both
  patterns. That leaves out bees who are recorded as dead, or whose marks have been reissued.
- **If a living bee fits, one who's presumed gone is only exposed.** Her wait doesn't start again, even
  if her whole mark was read, and the living bee can still earn the trial.

### Experiments

- **A bee can't join an experiment if she's been exposed to one of its patterns,** or to one that it
  rules out. Nor can she if it's closed, or if she's dead, excluded or presumed gone, is in the middle of
  another, has joined it before or has had her mark reissued. Otherwise she can.
- **The lists of who can join hold just the bees who can.** The list of what a bee may have seen counts
  every visit that exposed her.
- **An experiment's design can't change once a bee has joined or visited it.** Nor can the figures on the
  cards that it shows or rules out, and no figure is listed under two names. That doesn't protect the
  lab's own artwork, which the page knows only by a name that can be changed.
- **A newcomer goes in a smallest group,** and a fair die settles a tie. So groups that were within one
  bee of each other stay so when she joins. A group counts every bee who joined it, unless her exclusion
  or her death drops her from that experiment.

### Records

- **No change removes a bee, an enrollment or a visit,** except that Undo takes back the latest visit. A
  bee's name and notes change only when they're edited.
- **Excluded bees keep their records,** and earn no new trials. An exclusion stays as it was written
  until she's reinstated. It then joins her past exclusions, with that date, and those never change.
- **A death is recorded only if the body has her whole mark,** she isn't already dead, and her mark
  hasn't been reissued. Nothing else stops it. She then joins nothing, earns no trials and doesn't count
  as living. No visit changes.
- **A death can be taken back until her mark is reissued.** Her wait starts again, and Undo never takes
  that away. An exclusion stands. The death joins her past deaths, with that date, and those never
  change. Neither recording a death nor taking it back shortens any mark's hold.
- **Taking back a death exposes her to every visit that fit her while she was recorded as dead.** Their
  candidates don't change, and nor does any other visit. A trial among them may have been hers, so it's
  struck out for good, even if it was struck out by hand first.
- **Any other struck-out trial can be restored, if its bee has fewer than the planned number** in that
  experiment, and not otherwise. Her standing doesn't matter, and nor does the experiment being closed.
  The trial is then as it was, and adds one to her count. No other visit or count changes, and nor does
  any bee's record or any mark's hold.
- **A struck-out trial still counts as exposure,** so neither striking nor restoring changes what any bee
  may have seen.

### Also proved

- Saving a paint, a pattern or an experiment leaves the others alone, apart from which paints look like
  that one.
- The clock is found to be behind when some mark or visit is over a day ahead of it, and only then.
- The end that's worked out for the hold on a bee's mark is the last moment at which it's held, unless
  it has been reissued.
- The check for unknown bees near a new mark finds just the marks that fit nobody within the waiting
  period, and differ from it in fewer than two dots.
- Merging a form's field with what another tab has saved loses neither change, and is refused only if
  both changed it, in different ways. That each form merges all its fields is only tested.
- The page asks before it erases the register or opens a backup. Any other save goes through the rules,
  apart from a tab's own station and switch, and the removal of an old copy, which is never the register.
- When an older page's register is opened, each visit that had a candidate exposes every bee who fits
  it, was marked over a day before it and still has her mark. That it exposes nobody else is only tested.
- In such a register, a struck-out trial can't be restored if it also fit another bee, and is dated
  between her death and its taking back. It counts as struck out by hand if no other bee who fit has had
  a death taken back. The remaining cases are only tested.

### Checked each time that a saved register or a backup is read

It's proved that no change can make a register fail these checks. It's refused if it has:

- one mark on two living bees, or a mark that was reissued within a day;
- a bee who's in an experiment twice, in a group that it doesn't have, or in one that rules out a
  pattern that she was trained on earlier;
- a visit that doesn't show its experiment's patterns, that's later than a candidate's last sign, or
  that was in good light and has a candidate who doesn't fit;
- a visit that keeps a bee as dead when she isn't, or a death that was taken back after her last sign;
- a trial that's ambiguous, has no choice of a pattern on show, or is by a bee who hasn't joined;
- a figure or a paint that's listed twice;
- a mark, an enrollment, a visit or a design that names something which isn't there. The bees whom a
  visit only exposes aren't checked.

### Only tested

- All that the screens show and pass to the rules, including a typed code, a search, the time and the
  die's roll, and the layout on a phone.
- Saving, the room that it takes, and sharing between tabs.
- That a tab's station and Poor light switch change only when its observer changes them, apart from a
  closed experiment or a replaced register. Random sessions in two tabs are played against a model.
- The scores, curves and CSV, a bee's standing and her stage in a study, the dates that a refusal or a
  pane shows for a held mark, and how many living bees may have seen a pattern.
- The warnings that a new mark is close to a living bee's, that a trainee has strayed, and that a dead
  bee's mark has been seen.
- Asking before unsaved work is dropped, a trial is restored or a death is taken back, and the number of
  trials that the last question gives. That a yes counts only for the register that it was asked about.
- Which reason is given for keeping a bee out, or for refusing to restore a trial.
- Refusing duplicate names, and accepting a valid paint, pattern or experiment.

Random seasons are also played against a plain model of the rules.

## Limits

- **A hand-edited backup is trusted.** The checks above don't replay the season. So such a file can
  leave out a visit or a candidate, or have uneven groups, more trials than were planned, or a bee who
  joined after she had merely seen a pattern. It can expose a bee who isn't there, and its dates are
  believed too.
- **A clock that's ahead is trusted,** and frees marks early. One that's behind only gets the warning,
  so marks that are issued meanwhile are freed early once it's put right. A wait that's too short frees
  them too, after a warning. A mark that's been reissued can't be given back.
- **Opening an older backup frees the marks that were issued since,** and its question doesn't say so.
- **A misread bee stays naive.** A mark that fits nobody exposes nobody, and if it was only half seen, it
  holds nothing either. One that fit a dead bee does expose her, if her death is taken back.
- **An unknown bee is never a candidate.** So a half-seen mark can earn a trial though it fits hers too.
- **One dot can bring back every bee who's long gone,** if it fits them and no living bee.
- **Undo is gone once you leave the bench.** A visit that was logged at the wrong station then stands.
- **Visits and the CSV don't show the observer's doubts** about the light or the sides.
- **A suggested mark isn't kept while she's being painted.** Escape drops it without asking, and two tabs
  suggest the same one.
- **A dead bee's held mark gets no room around it,** so its look-alike may be suggested with no warning.
- **A death can't be edited.** Taking it back to record it again can cost another bee her trials.
- **A yes to Reinstate lifts whichever exclusion she has by then,** even a new one from another tab.
- **The bench can miss a warning about a trainee.** It doesn't say that a visit elsewhere costs her later
  studies, and a long strip of trials can push the warning that she has strayed out of sight.
- **Opening a pane can empty the list beside it,** if the search was for an experiment that she can join.
- **A page from before deaths were recorded drops them if it saves.** So reload every open tab after a
  release.
- **An old register may be refused while the clock is wrong.** It's left intact, and opens once the
  clock is right.
- **Older pages didn't save which presumed-gone bees fit a visit.** That's worked out from the saved
  dates and look-alikes when such a register is opened, and kept from the next save. It can be wrong
  about a visit in poor light, if the look-alikes were changed in between. A bee who was let in despite
  such a visit stays in, and is flagged if it was at another experiment.
- **Older pages didn't save why a trial was struck out.** That's worked out from the dates too. It's put
  down to a death if the trial also fit a bee whose death was taken back, unless the dates allow that she
  was only presumed gone then. So it can be wrong if the clock was.
- **Two tabs that save together may lose a change.** In Chromium that took under 20 ms with 300 visits,
  and up to 0.2 s with 18,000. Tabs that can't save may both issue one mark.
- **A duplicated tab isn't a new one.** It starts with the other's station and Poor light switch.
- **A very large lab is slow.** Bees and Experiments took about 5 s with 700 bees and 40 experiments, and
  so did suggesting a mark from 26 paints.
- **A phone may need scrolling at the bench:** for Undo, for the pattern that she's rewarded at, or for
  the choices if there are more than nine paints.
- **Only erasing makes room in a full browser,** which forgets the marks that are flying.
- **The first releases kept a copy of a register that they couldn't read.** No screen shows it. It may be
  all that's left of that register, so it keeps its room until you erase or open a backup.
- **The page can't see the lab's real paints and cards.** It takes each piece of the lab's own artwork
  to be different, and a paint whose color is edited to be the same paint. So renaming artwork can let a
  trained bee pass for naive, and adding a paint in another's old color can repeat a living bee's dots.

## Where the brief was silent

- A bee who's past the waiting period is a candidate only if no living bee fits. Logging her starts
  her wait again.
- A visit that she fit meanwhile shows among the patterns that she may have seen. It isn't listed among
  her visits, which are those that have her as a candidate. The same goes for a visit that she fit
  while she was recorded as dead, once that's taken back.
- A bee trains in one experiment at a time. A trial is a choice that she makes there, until she has
  done the planned number. Any other visit to an experiment is only exposure. A sighting with one
  candidate is hers for certain, however few dots were seen.
- A trainee who may have seen a ruled-out pattern elsewhere is flagged, and still earns trials. In the
  CSV, `strayed` is 1 for each of her trials after that, and 0 for any other trial, even if its bee has
  been dropped. It's blank for a trial that's struck out, and for every other visit.
- Whoever excludes a bee, or records her death, chooses which results she's dropped from. That frees her
  place in the group. To change an exclusion, reinstate her and exclude her again.
- A dead bee's standing is "Dead", ahead of any other. An unfinished study that she isn't dropped from
  is "Stopped early". Settings warns if a shorter wait frees her mark, and counts her apart from the
  living.
- If her whole mark is seen and fits nobody, it's held as an unknown bee's, so marks near it get that
  warning. That stays so if her death is taken back.
- A yes to **She's alive** does nothing if another tab has since changed her death, or the number of
  trials that would be struck out.
- A yes to **Restore** does nothing if another tab has since changed that visit. If the trial can't be
  restored, the refusal comes after the yes.
- A bee who's short of trials and has joined another experiment can't make them up. She stays "Stopped
  early", unless they're restored.
- Visits are logged as they happen, and can't be backdated. A mark that fits nobody is logged as an
  unknown bee.
- The hold on a mark that was read follows the waiting period when that's changed, and Settings counts
  each such mark as a bee who may be alive. It isn't counted as being worn, so one that's close to it
  may be suggested, with a warning if it fit nobody. Close means that fewer than two dots clearly differ.
- Visits that were saved by earlier releases hold marks too, but a mark that was issued anyway stays.
- A refusal gives the mark's latest reading, and names an unknown bee only if that one fit nobody. If a
  bee's own wait holds the mark too, it names her, and adds any reading since her last sign.
- Paints, patterns and experiments are edited, put out of stock or closed, and never deleted.

## The code

site/src/rules has the rules, with no vars or views, and register.stet is the place to start.
records.stet says what a change has to keep, and soundness.stet what a saved register has to meet.
notebook.stet keeps the register in the browser, and edits.stet and questions.stet allow for what other
tabs save meanwhile. bench_setup.stet keeps what's each tab's own. screens/ has the screens, and parts/
has the drawings.
Check a change with `stet prove --thorough`, and then `stet test --thorough --scripts`.

The page uses Stet's look, data tables, dialogs, toasts, tooltips, relative times, icons and file
button. It leaves these:

- extra/undo, since a general Undo could free a mark that's already on a bee.
- widgets/shortcuts, whose plain keys don't work inside the field where a code is typed.
- widgets/combobox and widgets/menus, since paints and patterns are few, and are picked by sight.
- widgets/tabs, since each screen has an address, and the bench's stations share one panel.
- extra/panes, since a bee's pane needs no resizing, and takes the list's place on a phone.
