# Notes

## Rules that must always hold
1. Nobody is shown an alternative with a combination that I forbade.
2. No question shows the same alternative twice.
3. No question has a plainly best answer. When every feature with more than one level has an order,
   no alternative is even as good on every feature as one other in its question.
4. The level and pair counts are exactly what I'd get by counting the questions myself.
5. If the answers couldn't tell some effects apart, I'm told which. I'm not warned about the others.
6. I get as many versions, questions and alternatives as I asked for, or else I'm told why not. I'm
   never told that a study is impossible when it isn't, and the reason that I'm given is the right
   one.
7. Sharpening never makes a design worse, however few of its versions get answered. With any number
   of respondents up to the number of versions, every comparison that it measured is still measured,
   and the largest of their errors is no larger. That leaves out only a number for which the
   original's errors are refused as too extreme. A target that needed no more respondents than there
   are versions needs no more of them than before.
8. I never get an error for a comparison that can't be measured, and I'm never told that too few
   respondents are enough.
9. Errors are right to four significant digits, or else I'm refused. Guesses never change which
   comparisons are measurable.
10. Sharpening doesn't make a version duller. No question is repeated more often in it than it was,
    and no more questions have an alternative that's at least as good as another on every feature.
11. Adding today's offer gives me as many versions and questions as I gave, or else I'm told why
    not. Each question has one more alternative, and ends with exactly the offer that I named. I'm
    never told that the offer can't be added when it can.
12. The swaps never ruin a design. Take a plan of at least 10 versions of at least 8 questions, no
    guesses, and one respondent for each version. If the questions that it gets with an `effort` of
    0 measure every comparison, so does the drawn design, and its largest error is at most 1.25
    times theirs. If the search ever misses that limit, I get those unimproved questions.
13. Within its search limit, adding the offer never leaves a repeat that other replacements in just
    one question would remove, with no more replaced and no new repeat.

## Other rules
**Studies and plans**
- An order ranks all of a feature's levels, with no ties.
- Names are compared exactly. A study is refused if it has no features, a feature with no levels, or
  the same name for two features or for two of a feature's levels. So is a forbidden combination
  that's empty, has an unknown name, or has two levels of one feature.
- A plan needs at least one version, one question and two alternatives, and no negative `effort` or
  `search_limit`. One that's `:too_small` is refused as that, even if its study is impossible too.
- A step of `search_limit` tries one level in one alternative, or makes 8 comparisons of
  alternatives. It counts as one however many forbidden combinations it checks. Random draws and a
  full search take turns, which start at 100,000 steps and grow to the limit. The draws go first,
  and get their first turn however low the limit is.

**Drawing**
- Levels and pairs are balanced within each version and over all of them, and a question repeats as
  few levels as it can. Where forbidden combinations or orders set these at odds, they're traded
  off.
- Ahead of balance, a version avoids asking a question twice. Where a feature with several levels
  has no order, it also avoids a dull question, in which one alternative is at least as good as
  another on every feature. A small study may still get both.
- Each version, with those before it, is compared with as many unimproved ones, with no guesses.
  Balance gives way if the largest error is about 5% above theirs, and a question may be repeated or
  dull if it would stay about 18% above. A low `effort` doesn't shorten that search. Versions aren't
  compared while they're too few to measure everything, or while the unimproved ones measure less.
- Ahead of all those, a swap is made if it lets more effects be told apart. That's a search, so a
  confound that's reported isn't always unavoidable.
- An effect is named against its feature's first level, unless more levels can be compared with
  another one, or the first is never measured.

**Errors, respondents and sharpening**
- Guesses cover all of a feature's levels, and have to follow its order, even at a level that's
  forbidden.
- A bad number of respondents, target or effort is refused first, then a bad guess, then a
  comparison that no respondents could measure, and then guesses that are too extreme. An effort of
  0 doesn't excuse the guesses.
- The respondents needed are refused as `:too_extreme` if the whole design is, or if the first
  versions alone are and that leaves it in doubt whether one respondent fewer would do.
- A design with no versions measures nothing. A study with no comparisons needs one respondent.
- Sharpening only uses levels that the design already shows. A question may only be dull if the
  question in its place was. If nothing better is found, the questions come back unchanged.
- Of two changes that are about as good for the whole design, sharpening prefers the one that's
  better for fewer respondents.

**Today's offer**
- A try at keeping certain alternatives gets about a hundredth of `add_offer`'s `search_limit`.
- An offer's names are checked first, then whether it's forbidden, and then the questions in order.
  A pair that names a feature again, with an unknown level, is refused for the level.
