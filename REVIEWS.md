# Reviews

## 2027-01-09, after today's offer was added
One small bug was found. No answer broke a rule of SPEC.md, and nothing panicked. Alternatives are
written as their levels' numbers, and "ordered" means `:best_first`.

### What was tried
All of it went through a caller that isn't committed, and was checked by separate code.
- `add_offer` on about 5,000 drawn designs, with up to 12 features and 7 alternatives, and with
  orders and forbidden combinations. It never gave up. Where a brute-force search could check it,
  it never replaced more than it had to. Also the same offer twice, one offer after another, empty
  and look-alike names, and the smallest and largest `search_limit`.
- Errors, respondents needed and confounds on 2,100 reviewed designs, against exact fractions, with
  and without an offer. They had empty versions, guesses out to 10, and up to 2^63 - 1 respondents.
  All that were given agreed.
- Sharpening on 1,000 drawn designs, with targets that need more respondents than there are
  versions. Nothing is promised for those, but none needed more afterwards.
- Times with 2,000 versions, 3,000 questions in a version, 30 features, or 300 levels.

### Bug: `add_offer` makes a version ask a question twice, when it needn't
**Input.** Three ordered features have 4, 3 and 3 levels. Review one version with two questions:
[1, 1, 0], [2, 0, 2], [0, 2, 1], and then [1, 2, 2], [2, 1, 0], [3, 0, 1]. Add the offer [1, 2, 2].

**Right answer.** Two different questions. NOTES.md says that a replacement avoids making a version
ask a question twice, unless a small study leaves no choice. This one has 59 fair questions with the
offer. The first could be [2, 1, 0], [2, 0, 2], [3, 0, 0], [1, 2, 2], which replaces no more. That's
what it becomes if the two questions are given in the other order.

**What it did.** It gave the same question twice, with no warning:
- [2, 1, 0], [2, 0, 2], [3, 0, 1], [1, 2, 2]
- [2, 0, 2], [2, 1, 0], [3, 0, 1], [1, 2, 2]

It's common with such an offer. Draw that study as 300 versions of 12 questions with 3 alternatives
and a seed of 1, and no version has a repeat. With the offer, 177 do. In 117 of those, changing just
one of the repeated questions would avoid its repeat, with no more replaced. With four ordered
features of 3, 3, 3 and 2 levels and the offer [0, 0, 1, 0], it's 27 versions, and 25 of those. Four
offers nearer the middle of their studies got no repeats.

### For the owner to decide
1. **With just two features, both ordered, any offer spoils the design.** Draw 5 by 5 levels as 20
   versions of 8 questions with 2 alternatives and a seed of 1. A target of 0.1 needs 636
   respondents. Add [2, 2], and `respondents_needed` fails with `:unmeasurable`. So it did for all
   50 offers that were accepted, in four such studies. Rule 3 makes this unavoidable, since each of
   the offer's levels can then only be shown with its other one. The confounds do report it, but
   README.md's advice to ask more questions can't help. This bears on the open question in NOTES.md.
2. **An offer near the best can triple the respondents.** Draw case 7's design with every feature
   ordered. A target of 0.05 needs 356 once it's sharpened, and 1,106 with case 7's offer. The
   replacements aren't balanced, and sharpening again might change the offer.
3. **Large cramped questions are slow to mend.** Three ordered features of 5 levels, with 12
   alternatives and the offer [1, 1, 1], took 18 seconds for 10 versions of 12 questions. At that
   rate, 300 would take 9 minutes. With 8 alternatives, 300 versions took 0.3 seconds.
4. **`:gave_up` suggests a higher limit for some things that can't be done.** Two ordered features of
   25 levels, with 7 alternatives and the offer [3, 3], get it, though there's only room for 6.
   `draw` also gives up on both of the studies that README.md says it does.
