# Notes

## Open questions
- **What if only some features have an order?** SPEC.md rules out every pair in which one
  alternative is at least as good as another only "when all have a declared order". For other
  studies we take "plainly best" to mean at least as good as *all* the others in the question, where
  a feature with no order has to be at the same level. Such a question is always rejected.
- **Which effects are meant?** We take them to be main effects (what one level is worth against
  another level of its feature), with the answers to all versions pooled. Interactions between
  features aren't examined.

## Rules that must always hold
1. Nobody is shown an alternative with a combination that I forbade.
2. No question shows the same alternative twice.
3. No question has a plainly best answer. When I've given every feature an order, no alternative is
   even as good on every feature as one other in its question.
4. The level and pair counts are exactly what I'd get by counting the questions myself.
5. If the answers couldn't tell some effects apart, I'm told which. I'm not warned about the others.
6. I get as many versions, questions and alternatives as I asked for, or else I'm told why not. I'm
   never told that a study is impossible when it isn't.
