# Marked Bee Register

A vision lab's register of paint-marked honeybees. It issues marks that are hard to confuse, narrows
a half-seen mark down to its candidates, and keeps trained bees out of the wrong study. It runs in
the browser, with no server. It's written in Stet, whose pages are experimental.

    stet run        # serves it at http://127.0.0.1:8080, and needs Node 22.15 or later
    stet release    # writes site/dist, for a host that answers every address with index.html

## Using it

A first visit opens a made-up season to play with. **Start your own register** clears it.

1. Add **Patterns**, and set up an **Experiment** that shows two of them. Group A is rewarded at one,
   group B at the other, and an optional control group at both.
2. **Mark a newcomer** at the feeder. The page suggests three dots: left thorax, right thorax and
   abdomen. You can choose others, and it warns you if they're close to a living bee's, or to a mark
   that's held for an unknown bee.
3. Her pane shows which experiments she can still join, and why not the rest. **Enroll** her before
   she visits one, since a visit counts as seeing its patterns.
4. At the **Bench**, pick the dots that you saw and log what she chose. By keyboard, type her code,
   such as `R?B`, and then `1`, `2`, or `0` for no choice. On a phone, the dots, the line that says
   who fits and the choice buttons are in view together, and the bees who fit are listed below them.
5. If she's found dead or collected, **Record her death** on her pane, with the code on the body. If
   her whole mark is seen again, the bench and her pane say so, and **She's alive** takes it back.

**Visits** has the log, and downloads it as CSV. There you can **Strike out** a trial that was logged
wrongly, and **Restore** it if that was a slip. **Paints** says which colors look alike. **Settings**
has the waiting period, which starts at 60 days, and backups. The register lives only in this
browser, which has room for about 20,000 visits.

If a save fails, the page says so, and the browser asks before it's closed. Until a save works, that
tab and any others don't share changes, so keep to one. If what's saved can't be read, the page only
offers to download it, erase it or open a backup. While the clock is more than a day behind the latest
mark or visit, every screen warns of that, and the page goes on working.

## The rules that it keeps

These are proved of the code in site/src/rules, for the times and ids that the page passes to it.

- **A mark is never reissued while its bee may be alive.** It's refused until the waiting period has
  passed since she was marked, since every visit that lists her as a candidate, and since any death of
  hers was taken back. The period can be changed at any time, except that it can't be lengthened while
  that would bring back a bee whose mark has gone to another, which it never does for a dead bee. So
  two living bees in the register never wear one mark, unless the clock goes back.
- **A whole mark that was seen and fit nobody is held too,** as it was read, for the waiting period.
  Undo takes that back. A mark that's held in either way isn't suggested, issued or counted as free.
  Any other is granted, if its paints are in stock.
- **The suggested mark is free, and no free mark is further from those being worn,** apart from any
  that you've passed over. Look-alike paints and swapped sides don't count as differences. If two
  marks are two dots apart, any two dots that are read correctly tell them apart.
- **The candidates for a sighting are just the living bees who fit,** or if there's none, those who
  fit and were presumed gone. A bee who's recorded as dead, or whose mark has been reissued, is never
  one. A dot that wasn't seen fits any paint. Poor light lets any dot be a look-alike, a doubt about
  the sides lets the two on the thorax change places, and both doubts together allow both.
- **An ambiguous sighting credits no bee with a trial.** At an experiment, it's recorded as showing
  both patterns to every candidate. A trial adds one to one bee's count, in the experiment that she's
  in the middle of.
- **A visit exposes just the bees who fit it when it's logged,** apart from the dead and those whose
  marks have been reissued. If one is presumed gone and a living bee fits too, she isn't a candidate,
  her wait doesn't start again, and the living bee can still earn the trial.
- **A bee can't join an experiment if she may have seen one of its patterns,** or one that it rules
  out. Nor can she if she's dead, excluded, presumed gone, in the middle of another or has joined it
  before, if her mark has been reissued, or if it's closed. Otherwise she can. The lists of who can
  join hold just those bees, and the list of what she may have seen counts every visit that exposes her.
- **An experiment's design can't change once a bee has joined or visited it,** and nor can the figures
  on the cards that it shows or rules out. No figure is listed under two names, and no two paints have
  one letter or color.
- **A paint keeps its name and letter once a bee's mark or a logged visit uses it.** That doesn't stop
  a change to its color, look-alikes or stock.
- **A newcomer goes in a smallest group,** so enrolling keeps even groups within one bee of each other.
  A group counts every bee who joined it, unless her exclusion or her death drops her from that very
  experiment. Groups that tie are each picked by an equal share of a die's faces.
- **Excluded bees keep their records,** and earn no more trials. No change removes a bee, an
  enrollment or a visit, except that Undo takes back the latest visit. A trial that's struck out
  still counts as exposure. A bee's name and notes change only when they're edited, and her exclusion
  stays as it was written until she's reinstated. It then joins her past exclusions, with that date,
  and those never change.
- **A death is recorded just when the body has her whole mark,** she isn't already dead, and her mark
  hasn't been reissued. She then joins nothing, earns no trials and doesn't count as alive. Her mark is
  no longer worn, but it's held until her wait ends. No visit changes.
- **A death can be taken back until her mark is reissued.** Every visit that fit her when it was logged,
  while she was recorded as dead, then exposes her, and any trial among them is struck out. Their
  candidates don't change, and nor does any other visit. Her wait starts again, and Undo never takes
  that away. An exclusion stands. The death joins her past deaths, with that date, and those never
  change. Neither step shortens any mark's hold.
- **A trial that was struck out by hand can be restored,** just when she has fewer than the planned
  number in that experiment, whatever her standing and even if it's closed. It's then as it was before
  the strike, and adds one to her count there. No other visit or count changes, and nor does any bee's
  record, what she may have seen, or whether any mark is held.
- **A trial that fit a bee while she was recorded as dead can't be restored once that's taken back,**
  even if it was struck out by hand first. It may have been hers, so it's nobody's trial.

It's proved that saving a paint, a pattern or an experiment leaves the others alone, apart from which
paints look like that one, and that the clock is found to be behind just when some mark or visit is
over a day ahead of it. It's proved that an older register's visit exposes every bee who fits it, was
marked over a day before it and still has her mark, unless it fit nobody. That it leaves out the rest
is only tested.

It's proved that an older register's struck-out trial can't be restored if it also fit a bee, and is
dated between her death and its taking back. It's taken to be struck out by hand if no other bee who fit
has had a death taken back. What's decided in the remaining cases is only tested.

It's proved that the unknown bees' marks which are found to be close to a new one are just those that
are held, and that fewer than two dots tell from it.

It's also proved that merging one field of a form loses neither its change nor another tab's, and is
refused just when they change it differently. That each form merges all its fields is only tested.

Erasing the register or opening a backup replaces all of it, so those rules don't span that. It's
proved that the page asks first, and the compiler checks that it saves in only one other place, which
is where it calls the rules. That a yes counts only for the register that it was asked about is
tested.

**Checked each time that a saved register or a backup is read.** It's proved that no change can make a
register fail these checks. It's refused if it has:

- one mark on two bees who may both be alive, or a mark that was reissued within a day;
- a bee who's in an experiment twice, in a group that it doesn't have, or in one that rules out a
  pattern that she was trained on earlier;
- a visit that doesn't show its experiment's patterns, that's later than a candidate's last sign, or
  that was in good light and has a candidate who doesn't fit;
- a visit that keeps a bee as dead when she isn't, or a death that was taken back after her last sign;
- a trial that's ambiguous, has no choice of a pattern on show, or is by a bee who hasn't joined;
- a figure or a paint that's listed twice, or a mark, an enrollment, a visit or a design that names
  something which isn't there.

**Only tested:** all that the screens show and pass to the rules, including the time and the die's
roll; saving, sharing between tabs, and asking before unsaved work is dropped; the scores, curves and
CSV; which reason is given for keeping a bee out, and the dates given for a held mark; the warning about
a trainee who strays; how many living bees may have seen a pattern; a bee's standing and her stage in a
study; the warnings that a dead bee's mark has been seen; asking before a death is taken back, and the
number of trials that the question gives; asking before a trial is restored, and which reason is given
for refusing; the layout on a phone; refusing duplicate names; and that a valid paint, pattern or
experiment is accepted. Random seasons are also played against a plain model of the rules.

## Limits

- **A hand-edited backup is trusted.** The checks above don't replay the season. So such a file can
  leave out a visit or a candidate, or have uneven groups, more trials than were planned, or a bee who
  joined after she had merely seen a pattern. Its dates are believed too.
- **A clock that's ahead is trusted,** and frees marks early. One that's behind only gets the warning,
  so marks that are issued meanwhile are freed early once it's put right.
- **A mark that fits nobody exposes nobody,** though it may be a misread bee. If it was only half seen,
  it holds nothing either. One that fit a dead bee does expose her, if her death is taken back.
- **A page from before deaths were recorded drops them if it saves.** So reload every open tab after a
  release.
- **An old register may be refused while the clock is wrong.** It's left intact, and opens once the
  clock is right.
- **Older pages didn't save which presumed-gone bees fit a visit.** That's worked out from the saved
  dates and look-alikes when such a register is opened, and kept from the next save. It can be wrong
  about a visit in poor light, if the look-alikes were changed in between. A bee who was let in despite
  such a visit stays in, and is flagged if it was at another experiment.
- **Older pages didn't save why a trial was struck out.** That's worked out from the dates too. It's put
  down to a death if the trial also fit a bee whose death was taken back, unless the dates allow that she
  was only presumed gone then. So it can be wrong if the clock was.
- **Two tabs that save together may lose a change.** In Chromium that took under 20 ms with 300 visits,
  and up to 0.2 s with 18,000.
- **A phone may need scrolling at the bench:** for Undo, for the pattern that she's rewarded at, or for
  the choices if there are more than nine paints.
- **Only erasing makes room in a full browser,** which forgets the marks that are flying.
- **The page can't see the lab's real paints and cards.** It takes each piece of the lab's own artwork
  to be different, and a paint whose color is edited to be the same paint.

## Where the brief was silent

- A bee who's past the waiting period is a candidate only if no living bee fits. Logging her starts
  her wait again.
- A visit that she fit meanwhile shows among the patterns that she may have seen. It isn't listed among
  her visits, which are those that have her as a candidate. The same goes for a visit that she fit
  while she was recorded as dead, once that's taken back.
- A bee trains in one experiment at a time. A trial is a choice that she makes there, until she has
  done the planned number. Any other visit to an experiment is only exposure. A sighting with one
  candidate is hers for certain, however few dots were seen.
- A trainee who may have seen a ruled-out pattern elsewhere is flagged, and still earns trials. In the
  CSV, `strayed` is 1 for each of her trials after that, and 0 for any other trial, even if its bee has
  been dropped. It's blank for a trial that's struck out, and for every other visit.
- Whoever excludes a bee, or records her death, chooses which results she's dropped from. That frees her
  place in the group. To change an exclusion, reinstate her and exclude her again.
- A dead bee's standing is "Dead", ahead of any other. An unfinished study that she isn't dropped from
  is "Stopped early". Settings warns if a shorter wait frees her mark, and counts her apart from the
  living.
- If her whole mark is seen and fits nobody, it's held as an unknown bee's, so marks near it get that
  warning. That stays so if her death is taken back.
- A yes to **She's alive** does nothing if another tab has since changed her death, or the number of
  trials that would be struck out.
- A yes to **Restore** does nothing if another tab has since changed that visit.
- A bee who's short of trials and has joined another experiment can't make them up. She stays "Stopped
  early", unless they're restored.
- Visits are logged as they happen, and can't be backdated. A mark that fits nobody is logged as an
  unknown bee.
- An unknown bee's hold follows the waiting period when that's changed. Her mark isn't counted as
  being worn, so one that's close to it may be suggested, with a warning. Close means that fewer than
  two dots clearly differ.
- Paints, patterns and experiments are edited, put out of stock or closed, and never deleted.

## The code

site/src/rules has the rules, with no vars or views, and register.stet is the place to start.
records.stet says what a change has to keep, and soundness.stet what a saved register has to meet.
notebook.stet keeps the register in the browser, and edits.stet and questions.stet allow for what other
tabs save meanwhile. screens/ has the screens, and parts/ has the drawings.
Check a change with `stet prove --thorough`, and then `stet test --thorough --scripts`.

The page uses Stet's look, data tables, dialogs, toasts, tooltips, relative times, icons and file
button. It leaves these:

- extra/undo, since a general Undo could free a mark that's already on a bee.
- widgets/shortcuts, whose plain keys don't work inside the field where a code is typed.
- widgets/combobox and widgets/menus, since paints and patterns are few, and are picked by sight.
- widgets/tabs, since each screen has an address, and the bench's stations share one panel.
- extra/panes, since a bee's pane needs no resizing, and takes the list's place on a phone.
