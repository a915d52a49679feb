# Break the Greedy Rule

This page teaches olympiad students to distrust a tempting algorithm until they can prove it. The task is to pick as many nonoverlapping intervals as possible. You drag intervals to defeat rules such as shortest first, and the page trims each counterexample into a test that you can copy. Then you watch a proof turn your own best answer into that of earliest finish first, break that rule too by adding weights, and see the dynamic program that works instead. At the end, you build and attack a rule of your own.

To start it, run this command here, and open the address that it prints. It needs Stet, and Node 22.15 or later.

    stet run --watch

The page has no server, and keeps your work in your browser. Stet's pages are experimental, and this one has only been tried in Chromium.

## An example

1. On a first visit, the page opens at "Earliest start first". Drag B three hours to the left, so that it runs from 0 to 9.
2. The page says "Counterexample!" and "The rule scores 3, but 4 is possible."
3. Press "Trim it to its essentials". The page takes away D, E and F, and squeezes out the spare hours. That leaves A 1–2, B 0–3 and C 2–3, on which the rule takes B alone and loses 1 to 2.
4. Close the trimming, and scroll down to "Your notebook". Press "Copy as test input" on the card for "Earliest start first".

The clipboard now has the number of intervals, and then each one's start and end:

    3
    1 2
    0 3
    2 3

## What's proved

The claims in site/src/core hold for every board, and for every rule that can be built. None says what's drawn, what a button does or how long anything takes. Most say nothing of a call that panics, and only a rule's picks, the optimum and "Try the swap" are proved not to panic. Numbers that aren't proved to be in range are checked at run time.

- **The optimum is exact.** It's the score of a legal schedule, and no legal schedule scores more.
- **A rule plays as its preferences and the order of ties say.** Its picks are legal, it doesn't stop while anything fits, and each turn lists just what it rules out and what tied.
- **A board is accepted just when the rule scores below the optimum,** and is a sure loss just when that's so however its ties are settled.
- **Every step of a trimming defeats the same rule, and a sure loss stays one.** Cutting hours or weights never raises the count of ties. Those things are checked at each cut, and what's proved is that no cut is kept without passing.
- **A trimming ends with no cut left that its rules allow,** though a different case may be smaller. Each step shrinks the case in just the way that it names. "No interval can be spared" means that no smaller subset defeats the rule, even by a tie.
- **Without weights, nothing defeats earliest finish first.** The proof begins from just those answers that the picker calls best, and each swap leaves a legal schedule of the same size, from your picks to the rule's. No scene changes more than one piece, and one says "Both take" only if there's nothing to swap.
- **Your picks never overlap, and their board never has weights,** whatever was saved.
- **A borrowed answer is a best one,** and is the rule's own only if there's no other. The letters that "Pick for me" saves bring back the same picks.
- **"Try the swap" keeps the size and the total, and creates no overlap.** It takes the picks in order, only stops at one that overlaps several pieces or a heavier one, and only reaches the end if the rule scores the optimum. Without weights, it always does if the first preference is earliest finish or latest start.
- **"Is it right?" says yes only in the tab without weights, and only if no board there defeats the rule.** Any other rule gets a sure loss that its tab can show, with weights only if the first preference needs them. Those boards are checked against each single preference when the page is built, and it's proved that later preferences can't escape them.
- **Only your own edit, Undo or Redo replaces a counterexample to one of the page's rules.** An edit that defeats the rule is kept, and the page's board is kept only if the rule has none yet.
- **Undo and Redo change no other rule's saved board or counterexample.** They keep each pick whose interval is still there and overlaps no other pick.
- **A rule of your own can be kept just when its board defeats it and it has a place among the six.** Changing a rule, a board or an entry of your own changes none of the others.
- **"Leave gaps" keeps a case's letters, weights, order and overlaps.** Afterward nothing touches or the case is as it was, and the page can tell whether anything touches. The gaps alone are tried first, and a case in which nothing touches isn't changed. That the rule still loses as surely is checked on each try, and what's proved is that none is kept without passing.

## What's only tested

The rest is only tested, including all that the page draws and says, and its dragging, keys, focus, scrolling and saving. Page tests read the figures back, and compare them with answers that were worked out by hand. These jobs lie next to a proof, but have none.

- Tests show that each tab plays the rule in its title, that the builder offers just the rules that can be built, and that "Show me one" defeats its rule.
- They cover which best answer is borrowed, what a click does to your picks, and that every swap gets scenes of its own.
- They cover telling your edits from the page's, reading saved work back, what Undo and Redo bring back, and which histories another browser tab's save empties.
- They show that each gap is one hour, that other hours are as few as will do, and that a case only goes without gaps if there's no way. Every case from the coach gets its gaps, and so do over 2,000 random ones.

A claim can be wrong too, so the rules, the kinds of loss, the trimming and the gaps are also compared with a slow model that shares none of their code. Those tests play all 831 rules that can be built, try the swap on each, check the coach's answer for each, and trim counterexamples to hundreds. They fail if their boards stop reaching the awkward cases.

That fewest overlaps first passes over 99.8% of the random tests is measured on a sample of 10,000. High contrast is read from the screen in Chromium's emulation, and hasn't been tried on Windows. The tests would only notice slowness as bad as a search of every order of ties. Timed by hand as JavaScript, the slowest trimming that was found took under 40 ms, and the slowest gaps about 0.2 s.

## The rules

### Boards and verdicts

What's said here and under "Trimming" holds for the page's rules and for every rule that you can build.

- A board has up to 12 intervals, on whole hours from 0 to 24, with weights from 1 to 9. Intervals that only touch don't overlap.
- A counterexample is accepted only when the rule scores strictly below the exact optimum.
- Intervals tie when all the rule's preferences like them equally. A tie goes to the earlier finish, then the greater weight, then the earlier letter, and the page says when there is one. Overlaps are counted again after each pick.
- A counterexample is a *sure loss* just when no way of settling ties, at any turn, reaches the optimum. Any other *loses by a tie*. The end of a trimming and each card in the notebook say which it is. For a loss by a tie, they give the order of ties, and warn that a program with other ties may pass the case.
- "How the rule plays" gives each pick's value on each preference, as it was at that turn. A rate has up to two decimals, and says "about" if it's rounded.
- Drag an interval to move it, an end to stretch it, or along an empty row to draw one. On a keyboard, ← and → move an interval, and stretch it if Shift is held. ↑ and ↓ change its weight, Delete removes it, and Ctrl+Z undoes.
- A drag is abandoned if you press Escape, or if the toolbar or another browser tab replaces its board meanwhile.
- The first weighted board follows the proof's board until you change it. Undo and Reset don't make it follow again.

### Trimming

- Trimming removes intervals, spare hours and spare weight, and always leaves a case that still defeats the rule. Even a full board with many ties is trimmed with no wait to notice.
- Once a case is a sure loss, at the start or after any step, it stays one. So it may keep intervals without which the rule would only lose by a tie, and the trimming then says so.
- An hour or a weight stays if cutting it would add a tie. Ties are counted over all the turns, one for each interval that the rule liked as much as its pick, so a cut may trade one tie for another. An interval is removed whatever that does to the count.
- Hours come off singly. Weights come off until no group of intervals can each lose one unit at once, so they needn't end as the least possible. A run of either kind of cut is shown as one step.
- "Put it on my board" letters what's left from A, in the same order, so no tie changes.
- A trimming's buttons stay in view on a 375 by 700 phone, and the rest scrolls between them if it doesn't fit. On a phone on its side, the rows and the caption may not be in view together.

### Your picks and the proof

- The picker and the proof use your board for earliest finish first. A pick is dropped when its interval is removed, or comes to overlap a pick with an earlier letter.
- Until your picks are a best answer, the proof borrows one, and says so. "Pick for me" picks the same one, and your own best answer is never replaced.
- The borrowed answer is found by working back from the end of the day, by latest start and then latest finish. If that gives the rule's own letters, any other best answer is taken instead, so it's the rule's own only when there's no other.
- Every swap keeps the same number of intervals and creates no overlap.
- "On to the proof" arrives at the proof's first step, however tall the window is.

### A rule of your own

- A rule has one to three preferences, and a later one only settles the ties of those before it. Each is on a different measure, so a preference can't be changed to a measure that another one has. Move or remove that one instead.
- To move a preference, drag its handle, or press Space on it, then the arrows, then Space.
- Changing the rule leaves the board and its Undo alone. Undo, Redo and Reset never change the rule.
- The random tests' weights run from 1 to 9, and further rounds add to the count.
- "Try the swap" needs a board that isn't empty. It borrows a best answer that does without one of the rule's picks, trying those in the order that they're taken. It only borrows the rule's own if there's no other. Its swaps are like the proof's, and also keep the total. They reach the end only if the rule scores the optimum.
- The coach calls a rule right only if no board defeats it, and has a sure loss for every other. Nothing gives the answer away before "Is it right?".
- The coach's sure loss depends only on the first preference. Its weights are all 1 whenever some such board is a sure loss for that preference alone.
- The test results and the coach's answer last until the rule changes, the bench's other tab is opened or the page is reloaded. Editing the board leaves them.
- "Carry on" closes the trimming and stays in the chapter, where the counterexample can still be kept.

### Your notebook

- For the page's rules, any edit by hand that leaves a counterexample replaces the one that's kept, wherever the board came from. A board from "Show me one", "Open a failing board" or "Put it on my board" is kept only if the rule has none yet. That holds through Undo, Redo and a reload. A board that a drag only passes through isn't kept.
- There's room for six rules of your own. Only keeping or removing one changes them, and they never strike out the page's rules or count among them.
- Two rules are the same if they have the same preferences in the same order, even where others would play alike. A replaced entry keeps its place.
- Removing a kept rule is final. There's no question first, and no Undo.
- What's copied from a card is always the case in its picture.

Tick "Leave gaps" if your task counts intervals that touch as overlapping.

- The box is unticked whenever the page is loaded, and ticking or unticking it changes no saved work.
- Two intervals overlap just when they did without gaps, the case still defeats its rule, and a sure loss stays one. Letters, weights and the order of the copied lines stay the same, and a case in which nothing touches stays as it is.
- Each gap is one hour. The rest of the day moves along, and intervals that run across the gap grow with it.
- Growing can change what a rule makes of lengths and rates. Other hours are added only if the rule would otherwise be right, or a sure loss would become a loss by a tie, and never just to avoid a tie. They go anywhere but in a gap, as few as will do, and as late in the day as they can.
- No intervals touch, unless that can't be done by hour 24. Then the card shows and copies the case as it was, and says that intervals touch. Only the card warns of that, and copying reports its usual success.
- A card's scores, ties and kind of loss are those of the case that it shows, so gaps may turn a loss by a tie into a sure loss. It only works its gaps out again when its case changes or the box is ticked.

### Undo and saving

- Undo and Redo bring back a board with the counterexample that was kept at the time, and with its picks unless you've changed them since. They never make a broken rule stand again.
- Undo and Redo never erase what another browser tab saved, with one exception. That tab's pick is dropped like any other if Undo or Redo removes its interval or makes it overlap, and the opposite step brings it back.
- A save in another browser tab empties Undo and Redo only for a board that it changed, or whose rule's kept counterexample it replaced. A pick empties neither, and nor does changing, keeping or removing a rule of your own.
- Your boards, picks, rules and notebook come back after a reload, but a browser that's killed can lose the last minute of them.
- Saved work is checked as it's read. If it can't be read, it's set aside with no notice, and the page looks as it does on a first visit.

### Pictures and notices

- Every picture shows where its intervals start and end, in any theme. In a high-contrast theme, an interval that's taken or picked is filled, and any other is an outline. Yours have stripes, and one that's blocked by a pick or swapped out of the proof is dashed.
- Notices are hidden while a trimming or "Try the swap" is open, so none covers its controls. One that hasn't run out by then shows again afterward, as that of a failed save does.

## The code

    stet prove          # proves the claims
    stet test           # runs the tests, some of which need Chromium
    stet test --scripts # also runs test/, which needs Python and Chromium
    stet release        # writes the site to site/dist

Start at site/src/app.stet, which puts the chapters in order. site/src/core has the rules and their claims, with no vars or views, and site/src/views draws them. site/src/work.stet holds the reader's saved work and its Undo, and makes every change to them. Shared styles are in site/style.css, and a view's own are beside it.

| Part | In core/ | In views/ |
|-|-|-|
| Boards and dragging | interval, board, gesture | editor, toolbar, timeline |
| Playing and judging a rule | preference, greedy, optimum, luck, counterexample | verdict, case_figure, words |
| What both kinds of bench share | exercise | workbench |
| The bench for the page's rules | puzzle | puzzle_bench, hints, coach |
| The bench for a rule of your own | own_rule, ruling | own_bench, builder |
| Trimming: its search | trim, subset, masks | trimmer |
| Trimming: where it has to end | essentials | |
| Trimming: each cut's promise and arithmetic | cut, cutting | |
| Random tests | stress | judge |
| Your picks and the proof | answer, exchange, scenes | picker, proof, argument, swap_figure |
| "Try the swap" | swapping | swapping |
| The dynamic program | optimum | staircase |
| What's saved for the page's rules, and for your own | notebook, workshop | |
| What Undo brings back | version | |
| "Your notebook" and "Leave gaps" | gaps | gallery |
| The dialogs' frame, and scrolling to a chapter | | dialog_frame, travel |

A module's tests are in the .tests file beside it, and those for work.stet go on in undo.tests and browser_tabs.tests. Page tests share views/reader.tests, and the boards that tests draw come from core/samples.tests. test/forced_colors.py checks high contrast. The slow model in core/model.tests and the spec functions repeat the code's work on purpose, so don't merge them with it. If you change a saved type, run `stet accept`, which records it in saved/.

The page uses Stet's look, tabs, menus, dialog, toasts, icons, extra/undo and, for a rule's preferences, extra/sortable. It leaves three parts that came close for the board.

- extra/sortable reorders a list, and intervals move along a time axis.
- widgets/range_slider can't move both ends at once, which is the main gesture here.
- widgets/shortcuts is for a whole page's commands, and each key here acts on the interval or the board that has the focus.
