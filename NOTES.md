# Notes

## Open questions
- Rule 14 is kept by a search, which no study is known to defeat. If one did, should `draw` still
  return the unimproved questions? It does, since rule 14 must hold, but they wouldn't start with
  the versions that a shorter plan got.

## Rules that must always hold
1. Nobody is shown an alternative with a combination that I forbade.
2. No question shows the same alternative twice.
3. No question has a plainly best answer. When every feature with more than one level has an order,
   no alternative is even as good on every feature as one other in its question.
4. The level and pair counts are exactly what I'd get by counting the questions myself.
5. If the answers couldn't tell some effects apart, I'm told which. I'm not warned about the others.
6. I get as many versions, questions and alternatives as I asked for, or else I'm told why not. I'm
   never told that a study is impossible when it isn't, and the reason that I'm given is the right
   one.
7. Sharpening never makes a design worse, however few of its versions get answered. With any number
   of respondents up to the number of versions, every comparison that it measured is still measured,
   and the largest of their errors is no larger. That leaves out only a number for which the
   original's errors are refused as too extreme.
8. I never get an error for a comparison that can't be measured, and I'm never told that too few
   respondents are enough.
9. Errors are right to four significant digits, or else I'm refused. Guesses never change which
   comparisons are measurable.
10. Sharpening doesn't make a version duller. No question is repeated more often in it than it was,
    and no more questions have an alternative that's at least as good as another on every feature.
11. If a target needed no more respondents than there are versions, it needs no more of them after
    sharpening than before.
12. Once I add today's offer, every question ends with exactly the offer that I named.
13. Adding it gives me as many versions and questions as I gave, each question with one more
    alternative, or else I'm told why not. I'm never told that the offer can't be added when it can.
14. The swaps never ruin a design. Take a plan of at least 10 versions of at least 8 questions, no
    guesses, and one respondent for each version. If the questions that it gets with an `effort` of 0
    measure every comparison, so does the drawn design, and its largest error is at most 1.25 times
    theirs.
15. Within its search limit, adding the offer never leaves a repeat that other replacements in just
    one question would remove, with no more replaced and no new repeat.

## Other rules
- Where a feature with several levels has no order, only an alternative that's at least as good as
  *all* the others gets a question refused. On that feature, only the same level is as good.
- Effects are main effects (what one level is worth against another level of its feature), with the
  answers to all versions pooled. An effect is reported if it can't be measured by itself, even
  where its sum with another, or their difference, can.
- Nothing limits `versions`, `questions` or `effort`.
- Levels and pairs are balanced within each version and over all of them, and a question repeats as
  few levels as it can. Where forbidden combinations or orders set these at odds, they're traded off,
  so the counts may be uneven.
- Ahead of balance, a version avoids asking a question twice. Where a feature with several levels
  has no order, it also avoids an alternative that one other beats on every feature. A small study
  may still get both.
- Precision comes ahead of balance, in a plan of any size. Each version, with those before it, is
  compared with as many unimproved ones, with no guesses. Balance gives way if the largest error is
  about 5% above theirs, and a question may be repeated or dull if it would stay about 18% above. A
  low `effort` doesn't shorten that search. Versions aren't compared while they're too few to measure
  everything, or while the unimproved ones measure less.
- Ahead of all those, a swap is made if it lets more effects be told apart. That's a search, so a
  confound that's reported isn't always unavoidable.
- Asking for more versions, with the same seed, leaves the first ones as they were, unless only the
  unimproved questions would keep rule 14.
- The order of the questions, and of each one's alternatives, is random.
- A plan needs at least one version, one question and two alternatives. With an `effort` of 0, the
  questions keep the rules, but aren't improved.
- A plan that's `:too_small` is refused as that, even if its study is impossible too.
- A step of `search_limit` tries one level in one alternative, or makes 8 comparisons of alternatives.
  It counts as one however many forbidden combinations it checks. Random draws and a full search
  take turns, which start at 100,000 steps and grow to the limit. The draws go first, and get their
  first turn however low the limit is.
- An order ranks all of a feature's levels, with no ties. A feature may have just one level.
- Names are compared exactly. A study is refused if it has no features, a feature with no levels, or
  the same name for two features or for two of a feature's levels. So is a forbidden combination
  that's empty, has an unknown name, or has two levels of one feature.
- An effect is named against its feature's first level, unless more levels can be compared with
  another one, or the first is never measured.
- Guesses cover all of a feature's levels, and have to follow its order, even at a level that's
  forbidden.
- A bad number of respondents, target or effort is refused first, then a bad guess, then a
  comparison that no respondents could measure, and then guesses that are too extreme. An effort of
  0 doesn't excuse the guesses.
- The respondents needed are refused as `:too_extreme` if the whole design is, or if the first
  versions alone are and that leaves it in doubt whether one respondent fewer would do.
- A design with no versions measures nothing. A study with no comparisons needs one respondent.
- Sharpening only uses levels that the design already shows. A question may only have an alternative
  that's at least as good as another if the question in its place had one. If nothing better is
  found, the questions come back unchanged.
- Of two changes that are about as good for the whole design, sharpening prefers the one that's
  better for fewer respondents.
- Sharpening only returns new questions if no number of respondents up to the number of versions is
  too extreme for them, even one that was for the original. That could otherwise get a target
  refused that used to have an answer, against rule 11.
- Today's offer keeps rules 1 to 3 like any alternative, even though it's what people really have.
  Where a question would break them with the
  offer in it, as few of its made-up alternatives as possible are replaced. The rest keep their
  places. A made-up alternative that's the same as the offer is replaced too.
- A replacement is usually like the alternative whose place it takes. A repeat may stay where avoiding
  it would replace more, or take changing several questions at once. Nothing is balanced again
  afterwards.
- `add_offer`'s `search_limit` is for each question, and a negative one is refused before all else.
  A try at keeping certain alternatives gets about a hundredth of it. A mended question that's a
  repeat then gets the whole limit again, to look for other replacements.
- An offer's names are checked first, then whether it's forbidden, and then the questions in order.
  A pair that names a feature again, with an unknown level, is refused for the level.
- A design with no questions shows nobody the offer, so it takes even a forbidden one.
