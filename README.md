# Break the Greedy Rule

A page that teaches olympiad students to distrust a tempting algorithm until they can prove it. The task is to pick as many nonoverlapping intervals as possible.

1. **Break the rules.** Drag intervals until a rule scores less than the best possible, and watch the page trim your counterexample. The coach has hints.
2. **Run random tests,** and see a wrong rule pass nearly all of them.
3. **Pick a best answer of your own,** and scroll to swap it into that of earliest finish first.
4. **Add weights,** which break that rule too, and see the dynamic program that works instead.
5. **Build a rule of your own,** with or without weights. Attack it, test it, try the swap on it, ask the coach whether it's right, and keep its counterexample in your notebook.
6. **Copy a trimmed case from your notebook** as a test. Tick "Leave gaps" if your task counts intervals that touch as overlapping.

Drag an interval to move it, an end to stretch it, or along an empty row to draw one. On a keyboard, ← and → move an interval, and stretch it if Shift is held. ↑ and ↓ change its weight, Delete removes it, Ctrl+Z undoes, and Escape abandons a drag. To move a preference, drag its handle, or press Space on it, then the arrows, then Space. Your work is kept in your browser, which can lose the last minute of it if it's killed.

It's written in Stet, whose pages are experimental. It has only been tried in Chromium.

    stet run --watch    # serves the page, and needs Node 22.15 or later
    stet prove          # proves the claims
    stet test           # runs the tests, some of which need Chromium
    stet test --scripts # also runs test/, which needs Python and Chromium
    stet release        # writes the site to site/dist

## The rules that it keeps

- A counterexample is accepted only when the rule scores strictly below the exact optimum.
- Trimming always leaves a case that still defeats the rule, and no step turns a sure loss into a loss by a tie.
- The page calls a case a *sure loss* just when no way of settling ties, at any turn, reaches the optimum. Any other counterexample *loses by a tie*. Intervals tie when all the rule's preferences like them equally.
- Every swap in the proof keeps the same number of intervals and creates no overlap.
- The borrowed answer is a best one, and is the rule's own only when there's no other.
- All of that holds for every rule that a reader can build: one to three preferences, each on a different measure, where a later one only settles the ties of those before it.
- In "Try the swap", every swap also keeps the total, and the swaps reach the end only if the rule scores the optimum.
- The coach calls a rule right only if no board defeats it, and has a sure loss for every other. Nothing gives the answer away before "Is it right?".
- The notebook has room for six rules of your own. Only keeping or removing one changes them, and they never strike out the page's rules or count among them.
- With "Leave gaps" ticked, two intervals of a case in the gallery overlap just when they did without it, and none touch unless its card says so. The case still defeats its rule, and a sure loss stays one.
- What's copied from a card is always the case in its picture. Ticking and unticking "Leave gaps" change no saved work.
- Undo and Redo never erase what another browser tab saved, and that tab's saves never take away Undo for work that they left alone.
- Every picture shows where its intervals start and end, in any theme.

The brief and the tickets left these open, so they were decided here.

- Intervals that only touch don't overlap. A board has up to 12, on whole hours from 0 to 24, with weights from 1 to 9.
- A rule's ties go to the earlier finish, then the greater weight, then the earlier letter. A counterexample may depend on that, and the page says when there's a tie. Fewest overlaps first counts again after each pick.
- Trimming removes intervals, spare hours and spare weight. It keeps an hour or a weight if cutting it would add a tie. Ties are counted over all the turns, one for each interval that the rule liked as much as its pick, so a cut may trade one tie for another. An interval is removed whatever that does to the count.
- Once a case is a sure loss, at the start or after any step, a cut has to leave a sure loss. So it may keep intervals without which the rule would still lose, but only by a tie, and the trimming then says so. Even a full board with many ties is trimmed with no wait to notice.
- Hours come off singly. Weights come off until no group of intervals can each lose one unit at once, so they needn't end as the least possible. A run of either kind of cut is shown as one step.
- The end of a trimming, and each case in the gallery, says whether it's a sure loss or loses by a tie. If it loses by a tie, the page gives its order of ties, and warns that a program with other ties may pass it.
- For the page's own rules, any edit by hand that leaves a counterexample replaces the one that's kept, wherever the board came from. A board from "Show me one", "Open a failing board" or "Put it on my board" is kept only if the rule has none yet. That holds through Undo, Redo and a reload. A board that a drag only passes through isn't kept.
- "Put it on my board" letters what's left from A, in the same order, so no tie changes.
- A drag is abandoned if its board is replaced meanwhile, from the toolbar or from another tab.
- A pick is dropped when its interval is removed, or comes to overlap a pick with an earlier letter.
- Undo and Redo bring back a board with the counterexample that was kept at the time, and with its picks unless you've changed them since. They never make a broken rule stand again.
- A save in another browser tab empties Undo and Redo only for a board that it changed, or whose rule's kept counterexample it replaced. A pick empties neither, and nor does changing, keeping or removing a rule of your own. So a pick from that tab is dropped like any other if Undo or Redo removes its interval or makes it overlap, and the opposite step brings it back.
- Until your picks are a best answer, the proof borrows one, and says so. "Pick for me" picks the same one. It's found by working back from the end of the day, and if that gives the rule's own letters, any other best answer is taken instead. Your own best answer is never replaced.
- "On to the proof" arrives at the proof's first step, however tall the window is.
- The first weighted board follows the proof's board until you change it. Undo and Reset don't make it follow again.
- "How the rule plays" gives each pick's value on each preference, as it was at that turn. A rate has up to two decimals, and says "about" if it's rounded.
- A trimming's buttons stay in view on a 375 by 700 phone. If the rest doesn't fit, it scrolls between them.
- Notices are hidden while a trimming or "Try the swap" is open, so none covers its controls. One that hasn't run out by then shows again afterward, as that of a failed save does.
- In a high-contrast theme, an interval that's taken or picked is filled, and any other is an outline. Yours have stripes, and one that's blocked by a pick or swapped out of the proof is dashed.

For a rule of your own:

- A preference can't be changed to a measure that another one has. Move or remove that one instead.
- Changing the rule leaves the board and its Undo alone. Undo, Redo and Reset never change the rule.
- The test results and the coach's answer last until the rule changes, the other tab is opened or the page is reloaded. Editing the board leaves them.
- The random tests' weights run from 1 to 9, and further rounds add to the count.
- The coach's sure loss depends only on the first preference. With weights, they're all 1 whenever some such board is a sure loss for that preference alone.
- "Try the swap" borrows a best answer that does without one of the rule's picks, trying those in the order that they're taken. It needs a board that isn't empty.
- "Carry on" closes the trimming and stays in the chapter, where the counterexample can still be kept.
- Two rules are the same if they have the same preferences in the same order, even where others would play alike. A replaced entry keeps its place in the gallery.

For "Leave gaps", which is unticked whenever the page is loaded:

- Each gap is one hour. The rest of the day moves along, and intervals that run across the gap grow with it. Letters, weights and the order of the copied lines stay the same, and a case in which nothing touches stays as it is.
- Growing can change what a rule makes of lengths and rates. Other hours are added only if the rule would otherwise be right, or a sure loss would become a loss by a tie, and never just to avoid a tie. They go anywhere but in a gap, as few as will do, and as late in the day as they can.
- If that can't be done by hour 24, the card shows and copies the case as it was, and says that intervals touch.
- A card's scores, ties and kind of loss are those of the case that it shows. So gaps may turn a loss by a tie into a sure loss.

## Limits

- Removing a kept rule is final. There's no question first, and no Undo.
- Only its card warns of a case without gaps. Copying that case reports its usual success.
- Saved work that can't be read is set aside with no notice, and the page looks as it does on a first visit.
- On a phone on its side, a trimming scrolls, so its rows and its caption may not be in view together.

## What's proved

The claims are in site/src/core, and hold for every board. They're about the values that are handed to the views, so none says what's drawn, what a button does or how long anything takes. Most say nothing of a call that panics, and only a rule's picks, the optimum and "Try the swap" are proved not to. Hours, weights, letters and positions are checked at run time wherever they aren't proved to be in range, and saved work is checked as it's read.

Judging and trimming, for the page's rules and every rule that can be built:

- **The optimum is exact.** It's the score of a legal schedule, and no legal schedule scores more (optimum.stet).
- **A board is accepted just when the rule scores below that optimum** (counterexample.stet).
- **Every rule plays as its preferences say,** at every turn, and settles its ties as above. Its picks are a legal schedule, and it doesn't stop while anything fits. Each turn lists just the intervals that it rules out, and just those that tied (greedy.stet, preference.stet).
- **A case counts as a sure loss just when the rule scores below the optimum however its ties are settled** (counterexample.stet, luck.stet).
- **Every step of a trimming defeats the same rule, and a sure loss stays one.** Squeezing hours or lowering weights never raises the count of ties. All that is checked as each cut is made, and what's proved is that no cut is kept without passing (trim.stet).
- **Each step makes the case smaller, in just the way that it names.** It removes intervals, squeezes hours or lowers weights (trim.stet, cut.stet).
- **Trimming ends, and no cut is left to make,** though a different case may be smaller (trim.stet).
  - Removing any of the intervals that are left would let the rule be right, or turn a sure loss into a loss by a tie.
  - So would cutting any one hour, or lowering any group of weights by one, unless that would erase an interval or raise the count of ties.
  - "No interval can be spared" means that no smaller subset defeats the rule, even by a tie.

The proof, which is for earliest finish first without weights:

- **No schedule has more intervals than the rule takes,** so nothing defeats it (exchange.stet).
- **Your picks never overlap,** even after their board has changed (answer.stet).
- **The proof can begin from just those answers that the picker calls best.** Its board never has weights, whatever was saved (exchange.stet, notebook.stet).
- **The borrowed answer is a best one,** so the proof always has one to begin from. It's the rule's own only if there's no other. "Pick for me" saves its letters, and those bring back the same picks (answer.stet, exchange.stet).
- **Every swap leaves a legal schedule of the same size.** The swaps begin at your picks and end at the rule's, and no scene changes more than one piece. A scene that swaps has two different pieces, and one that says "Both take" has the same piece twice (exchange.stet, scenes.stet). That every swap gets scenes of its own, and which scene you've scrolled to, are only tested.

"Try the swap" and "Is it right?", for every rule that can be built:

- **"Try the swap" borrows a best answer,** which is the rule's own only if there's no other. It takes the rule's picks in order. Each either stays or replaces the one piece that it overlaps, which weighs the same. It only stops at a pick that overlaps several pieces or a heavier one (swapping.stet).
- **Each of those swaps keeps the number of intervals and the total, and creates no overlap. They reach the end only if the rule scores the optimum.** Without weights, they always do if the first preference is earliest finish or latest start (swapping.stet).
- **"Is it right?" says yes only in the tab without weights, and only if no board there defeats the rule. Every other rule gets a sure loss** that its tab can show (ruling.stet). Those boards are checked against each single preference when the page is built, and it's proved that later preferences can't escape them. The boards from "Show me one" are only tested.
- **The coach's board only has weights if no board without them is a sure loss for the first preference alone** (ruling.stet).

The notebook:

- **For the page's rules, only your own edit replaces a kept counterexample,** apart from Undo and Redo. A board that you edit is kept if it defeats its rule. One that the page puts there is kept only if the rule has none yet (notebook.stet). Telling those two apart, Undo and Redo, and reading a counterexample back are only tested.
- **Undo and Redo change no other rule's saved board or counterexample, and keep each pick whose interval is still there and overlaps no other pick** (notebook.stet, workshop.stet). Which histories another tab's save empties is only tested.
- **A rule of your own can be kept just when its board defeats it, and there's room:** it's in the notebook already, or fewer than six are. Keeping or removing one changes no other entry, rule or board. Changing a rule changes no board or entry, and changing a board no rule or entry (workshop.stet). That the gallery shows what was kept is only tested.
- **"Leave gaps" keeps a case's letters, weights and order of lines, and two intervals overlap just when they did.** Afterward, either nothing touches or the case is as it was, and the page can always tell whether anything touches. A case in which nothing touches isn't changed (gaps.stet).
- **A case with gaps still defeats its rule, and a sure loss stays one.** That's checked for each way of leaving gaps that's tried, and what's proved is that none is kept without passing. The gaps alone are tried first, and kept if they pass and fit in the day (gaps.stet). That each is one hour, where the ends move to, and that other hours are found when they're needed are only tested.

## What's only tested

- That each tab plays the rule in its title, and that the builder offers just the rules that can be built.
- That a rule of your own and its board come back after a reload, and that Undo and Redo leave the rule alone.
- That changing the rule clears the test results and the coach's answer, and that nothing else beside the board tells a right rule from a wrong one.
- That your entries strike out none of the page's rules. They're saved apart from those.
- That a trimming's buttons stay in view on a phone, and that no notice covers a dialog's controls.
- That "Leave gaps" starts unticked and changes no saved work, board or trimming, that a card copies what it draws, and that it says so when intervals still touch.
- That each gap is one hour, that other hours are as few as will do, and that a case only goes without gaps if there's no way. Every case from "Show me one" and "Is it right?" gets its gaps, and so do over 2,000 trimmed random ones. Cases that can't have gaps only turned up in a search for awkward boards. Timed by hand as JavaScript, the slowest case from that search took about 0.2 s, and a card only works it out again when its case changes or the box is ticked.
- That the captions put each cut, turn, value, tie, swap and kind of loss into the right words, and that a loss by a tie comes with the order of ties.
- That "Put it on my board" puts the trimmed case there, and that its new letters change no pick.
- That working back from the end of the day is tried first for the borrowed answer, and that your own best answer is never replaced.
- That a trimming is quick. The tests would only notice a search of every order of ties. Timed by hand as JavaScript, the slowest full boards that were found, for any rule, took under 40 ms.
- That each rule shows its latest board and its kept counterexample, also after a reload, and that the first weighted board follows the proof's.
- That the picker shows the board for earliest finish first, and what a click does to your picks.
- That Undo and Redo bring back the board, its counterexample and its picks.
- That another browser tab's save empties Undo and Redo for just the boards that it should, in drawn sessions, and that Undo spares a save that it hasn't heard of yet.
- That in a high-contrast theme every bar has both ends and a letter that can be read, that those which are taken stand out, and that the staircase has its steps. test/forced_colors.py reads that from the screen, in Chromium's emulation of a dark and a light theme. It hasn't been tried on Windows.
- That the proof opens at its first step and shows the rest in order, in windows up to several thousand pixels tall.
- That the focus arrives where a button leads. The compiler checks only that such a button scrolls by way of `go_to`, which also moves the focus.
- That fewest overlaps first passes over 99.8% of the random tests, which is measured on a sample of 10,000.
- All that the page draws and says, and its dragging, keys, scrolling, undo and saving. Page tests read the figures back, and compare them with answers that were worked out by hand.

A claim can be wrong too, so the rules, the kinds of loss, the trimming and the gaps are also compared with a slow model that shares none of their code (model.tests). Those tests play all 831 rules that can be built, try the swap on each, and check the coach's answer for each in its tabs. They trim counterexamples to each of the page's wrong rules, and to hundreds of the others, and give them gaps. They fail if their boards stop reaching each kind of tie, gaps that need other hours, or intervals that can only be removed together.

## The code

site/src/core has the rules, with no vars or views. site/src/work.stet has the reader's saved work, site/src/views draws it, and site/src/app.stet puts the chapters in order.

The page uses Stet's look, tabs, menus, dialog, toasts, icons, extra/undo and, for a rule's preferences, extra/sortable. It leaves three parts that came close for the board.

- extra/sortable reorders a list, and intervals move along a time axis.
- widgets/range_slider can't move both ends at once, which is the main gesture here.
- widgets/shortcuts is for a whole page's commands, and each key here acts on the interval or the board that has the focus.
