# Reviews

All the bugs in the two reviews of 2027-01-08 are fixed, and so is the loss of Undo to a second tab. The owner has settled their other questions, which README.md gives under "Limits".

## 2027-01-08, at 99f4870

No wrong score, verdict, trimming, swap or copied test was found. Three small bugs were.

### What was tried

All but the last were on the built page, in Chromium.

- 600 random counterexamples to random rules, against a model written for this review. Each card's picture, copied lines and kind of loss matched, with gaps and without.
- "Try the swap", the verdict and the staircase on 120 boards, and every scene of the proof on 50 with a random best answer, against a search of all schedules.
- All six cases from "Show me one" with gaps, and the ticket's cards for them. Unticking changed no saved work, and a reload unticked the box.
- Double clicks on Remove, Trim and "Put it on my board", drags that leave their row, one-hour intervals under a finger, Ctrl+Z after Clear and inside a dialog, moving and removing preferences, a second tab, a full storage, a reload in the proof, and windows from 375 by 700 to 1440 by 2400.
- In the model, 1.6 million counterexamples drawn like the random tests' all got their gaps. A search for slow cases found none that took the page over 0.3 s.

### Bugs, worst first

1. **On a phone, a notice hides a trimming's "Carry on".** At 375 by 700, in "Count intervals", choose fewest overlaps. Press "Is it right?", "Keep it in my notebook", and at once "Trim it to its essentials". README.md says that a trimming's buttons stay in view on that phone. Instead, "It's in your notebook, below." covers "Carry on" for about five seconds.
2. **In a tall window, "On to the proof" skips the proof's first step.** In a window of 2560 by 1440 or 1080 by 1800, with no saved work, press "Pick for me" and "On to the proof". It should show step 1, "Start from any best answer", which the rest builds on, as it does at 2560 by 1300. It shows step 2, "The rule's A ends no later than your B."
3. **The coach uses weights against most per hour first, though it needs none.** In "Add up weights", choose most per hour, and press "Is it right?". README.md says that the weights are "all 1 if that's enough to defeat it", and it is: the page calls A 2–11, B 9–14 and C 12–22, all of weight 1, a sure loss for that rule. The coach gives A 4–8 of weight 4 and B 6–20 of weight 7. That's a sure loss too, so it may be the sentence that's wrong.

### For the owner to decide

These look deliberate, but could hurt a reader.

- **Should a case without its gaps warn when it's copied?** Give "Most per hour first" A 2–7 of weight 6, D 0–3 of weight 3, and B 4–5, C 3–4, E 6–7 and F 5–6 of weight 1. Tick "Leave gaps". The card says that intervals touch, as the ticket allows, but copying reports its usual success.
- **Should any save in a second tab empty this tab's Undo?** Edit the first board and press Clear. In another tab, pick one interval in "Find a best answer of your own". The first tab's Undo is now disabled, and the cleared board can't be had back, though the other tab never touched it. README.md doesn't mention this.
- **Should removing a kept rule be final?** One click on "Remove" deletes the rule and its counterexample, with no question and no Undo.

## 2027-01-08, a second look, at 90f27c1

No wrong answer was found. One more bug was, in how the page is drawn. The code hasn't changed since the review above, so its bugs and questions are still open.

### What was tried

All but the last were on the built page, in Chromium. The models were written for this review.

- 300 trimmings for random rules, 62 of which ended in a loss by a tie. All 2,690 frames had the right scores and caption, and no sure loss was given up. Each end, its card, "Put it on my board" and Ctrl+Z afterward were right too.
- 2,040 random steps on the page's seven boards: drags, Escape, keys, picks, Undo, Redo, Reset, Clear, "Show me one" and reloads. After each, the board, the kept counterexamples, the picks, the scores and "How the rule plays" matched a model.
- 300 random changes to a rule's preferences, with moves by keyboard. Changing the rule, and opening a failing board, while the random tests run. A seventh rule for a full notebook, and Enter held on Remove.
- Coming back by Back, with and without the browser's page cache, and waking a frozen tab after another has saved. Damaged saves, and storage that's blocked.
- The cards of the ticket's cases 4 and 5, 360 weighted cards with gaps on a phone, two fingers at once, every scene of the proof in short windows down to 568 by 320, dark mode and forced colors.
- In the model, fewest overlaps first passed 99.95% of a million boards drawn like the random tests', so "over 99.8%" is true.

### Bugs

1. **In a high-contrast theme, the intervals have no bars.** Turn on forced colors, as Windows' contrast themes do. It was seen with Chromium's emulation of `forced-colors: active`. With no saved work, press "Is it right?" and "Keep it in my notebook". The card should show A 0–1, B 0–2 and C 1–2, since the picture is the only place where it shows their hours. It shows three bare letters, so nobody can see that B overlaps the others. The proof's lanes and "The rule takes" are bare letters too, and the staircase has no steps. A board can still be read, by the hours beside its grips. README.md promises nothing about such themes, but a reader who needs one can't see the cases or the swaps.

### For the owner to decide

- **Should the page say when it can't read saved work?** Keep a rule of your own, cut the last five characters off `greedy-workshop` in local storage, and open the page. It looks like a first visit, with no notice. The next save sets the old text aside as `greedy-workshop.unread`, which the page never mentions. This was only seen with a save that was damaged by hand.
- **Should a trimming be watchable on a phone that's on its side?** At 667 by 375, use "Show me one" on fewest overlaps first, and trim it. The buttons are in view, but only two of the eleven rows are, and the caption isn't. It plays by itself, so most cuts go by unseen. README.md allows the scrolling, and the proof does fit that window.
