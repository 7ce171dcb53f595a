# Reviews

## 2027-01-09, after today's offer was added
One small bug was found. No answer broke a rule of SPEC.md, and nothing panicked. Alternatives are
written as their levels' numbers, and "ordered" means `:best_first`.

### What was tried
All of it went through a caller that isn't committed, and was checked by separate code.
- `add_offer` on about 5,000 drawn designs, with up to 12 features and 7 alternatives, and with
  orders and forbidden combinations. It never gave up. Where a brute-force search could check it,
  it never replaced more than it had to. Also the same offer twice, one offer after another, empty
  and look-alike names, and the smallest and largest `search_limit`.
- Errors, respondents needed and confounds on 2,100 reviewed designs, against exact fractions, with
  and without an offer. They had empty versions, guesses out to 10, and up to 2^63 - 1 respondents.
  All that were given agreed.
- Sharpening on 1,000 drawn designs, with targets that need more respondents than there are
  versions. Nothing is promised for those, but none needed more afterwards.
- Times with 2,000 versions, 3,000 questions in a version, 30 features, or 300 levels.

### Bug: `add_offer` makes a version ask a question twice, when it needn't
**Input.** Three ordered features have 4, 3 and 3 levels. Review one version with two questions:
[1, 1, 0], [2, 0, 2], [0, 2, 1], and then [1, 2, 2], [2, 1, 0], [3, 0, 1]. Add the offer [1, 2, 2].

**Right answer.** Two different questions. NOTES.md says that a replacement avoids making a version
ask a question twice, unless a small study leaves no choice. This one has 59 fair questions with the
offer. The first could be [2, 1, 0], [2, 0, 2], [3, 0, 0], [1, 2, 2], which replaces no more. That's
what it becomes if the two questions are given in the other order.

**What it did.** It gave the same question twice, with no warning:
- [2, 1, 0], [2, 0, 2], [3, 0, 1], [1, 2, 2]
- [2, 0, 2], [2, 1, 0], [3, 0, 1], [1, 2, 2]

It's common with such an offer. Draw that study as 300 versions of 12 questions with 3 alternatives
and a seed of 1, and no version has a repeat. With the offer, 177 do. In 117 of those, changing just
one of the repeated questions would avoid its repeat, with no more replaced. With four ordered
features of 3, 3, 3 and 2 levels and the offer [0, 0, 1, 0], it's 27 versions, and 25 of those. Four
offers nearer the middle of their studies got no repeats.

### For the owner to decide
1. **With just two features, both ordered, any offer spoils the design.** Draw 5 by 5 levels as 20
   versions of 8 questions with 2 alternatives and a seed of 1. A target of 0.1 needs 636
   respondents. Add [2, 2], and `respondents_needed` fails with `:unmeasurable`. So it did for all
   50 offers that were accepted, in four such studies. Rule 3 makes this unavoidable, since each of
   the offer's levels can then only be shown with its other one. The confounds do report it, but
   README.md's advice to ask more questions can't help. This bears on the open question in NOTES.md.
2. **An offer near the best can triple the respondents.** Draw case 7's design with every feature
   ordered. A target of 0.05 needs 356 once it's sharpened, and 1,106 with case 7's offer. The
   replacements aren't balanced, and sharpening again might change the offer.
3. **Large cramped questions are slow to mend.** Three ordered features of 5 levels, with 12
   alternatives and the offer [1, 1, 1], took 18 seconds for 10 versions of 12 questions. At that
   rate, 300 would take 9 minutes. With 8 alternatives, 300 versions took 0.3 seconds.
4. **`:gave_up` suggests a higher limit for some things that can't be done.** Two ordered features of
   25 levels, with 7 alternatives and the offer [3, 3], get it, though there's only room for 6.
   `draw` also gives up on both of the studies that README.md says it does.

## 2027-01-09, a second look, mostly at `draw`
One serious bug was found, and one small one. Nothing panicked. The code is the same as for the
review above, so its bug is still open.

### What was tried
All of it went through a separate project that adds this package, and was checked by separate code.
- `draw` on 1,500 generated studies, with orders and forbidden combinations, each against the same
  plan with an `effort` of 0, and then sharpened. The swaps never left fewer effects measured, and
  sharpening never raised the respondents needed. Only six studies, all tiny, repeated a question
  while there were others to ask, which NOTES.md allows.
- Errors, respondents needed and refusals on 600 designs of 6 to 16 features, with guesses out to
  10, against the textbook's formula to 120 digits. All agreed, including the 106 `:too_extreme`.
- The confounds' sentences on 2,000 short designs of up to 14 features, against ranks. All were true.
- Whether a level tends to come first after drawing, sharpening or the offer. None did noticeably.
- README.md's examples, extreme seeds and targets, and times with 500 levels, 100 features, 30
  alternatives, or 1,000 forbidden combinations.

### Bug 1: `draw`'s swaps all but confound two features, with no warning
**Input.** Take the three features of README.md's first example, and add a balcony ("no", "yes"),
worst first. Only a two-bedroom apartment may have one, so the forbidden combinations are just
studio with a balcony, and 1 bedroom with a balcony. Draw 100 versions of 12 questions with 3
alternatives, a seed of 1 and the usual effort.

**Right answer.** A design that shows two bedrooms both with and without a balcony, in fair numbers,
and needs something like the 125 respondents that the unimproved questions do for a target of 0.1.
SPEC.md says that the swaps improve the questions, and balance pairs of levels as well as levels.
NOTES.md lets counts be uneven where something is forbidden, but no owner would want this trade.

**What it did.** Of 3,600 alternatives, just one has two bedrooms and no balcony, though that's
allowed. So only one question, in the first version, tells the second bedroom from the balcony.
`confounds` is empty, and the target needs **45,101 respondents**.

| `effort` | Two bedrooms, no balcony | Two bedrooms and a balcony | Respondents for 0.1 |
|-|-|-|-|
| 0 | 611 | 1,189 | 125 |
| 200, the default | 1 | 1,513 | 45,101 |

- More versions make it worse: 1, 4, 10 and 300 need 596, 1,921, 4,621 and 135,001. Reviewed
  without its first version, the design has the two effects as `:entangled`.
- Seeds 1 to 20 all need 45,101. It's much the same with 2 or 4 alternatives, or with no orders.
- In TICKET.md's case 7, allow the last feature's second level only with the fifth feature's last.
  That needs 160,201, against 117 with an effort of 0.
- Of 1,237 generated studies where both designs measured everything, the swaps more than doubled
  the respondents in 47, and raised them more than tenfold in 9. A milder case has nothing
  forbidden: ordered features of 2, 2 and 5 levels, as 20 versions of 12 by 3, go from 318 to 791.

The errors and the respondents that are reported are right, and `sharpen` brings the 45,101 down to
76. The harm is to someone who just draws, sees no confounds, and runs the survey.

### Bug 2: sharpening with 200 levels takes nearly three times what README.md says
**Input.** Draw unordered features of 200, 3 and 3 levels as 50 versions of 12 questions with 4
alternatives and a seed of 1. Sharpen that with a seed of 1, no guesses and the usual effort.

**Right answer.** README.md says that with a feature of 200 levels, 50 versions take up to a minute.

**What it did.** It took 154 and 167 seconds in two runs, and 83 with the large feature alone. The
same idle machine drew case 7 in 6 seconds and sharpened it in 10 to 13, about as README.md says.

### For the owner to decide
1. **One unordered feature lets most questions have no trade-off with the offer.** Three ordered
   features of 3 levels and an unordered one of 2, as 100 versions of 12 by 3, are drawn with no
   alternative as good as another on everything. With the offer [1, 1, 1, 0], 925 of the 1,200
   questions have such a pair, and all do if the last feature's other level is forbidden. The rules
   allow it, and README.md says when a question changes, but `draw` and `sharpen` both avoid these.
2. **Large questions are slow to sharpen.** A shelf of 30 brands at 5 ordered prices, as 30 versions
   of 12 questions with 30 alternatives, took 113 seconds, and needed 501 respondents both before
   and after.
