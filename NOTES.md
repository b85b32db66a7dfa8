# Notes

## Open questions about the spec
- R16 ends "A breach of this last sentence's predecessor is blamed on `journal`". That is read as
  the sentence just before it: a document that's too high or in two segments, a dead document in no
  segment, or an ID that's visible twice gives `damaged journal`.
- R16 doesn't compare a `C` record's COUNT with what its segment holds, so opening doesn't either. A
  live segment that's swapped for another well-formed one can pass. Should it be refused?

## What must always hold
1. A claim that I withdrew is never shown again, whatever merges were open and whenever the process
   was killed.
2. What was acknowledged is never lost, and what wasn't is wholly done or not done at all.
3. A merge or a checkpoint never changes what a search finds.
4. A search finds exactly the visible claims that match, oldest document first.
5. A damaged folder is refused, and is left as it was found.
6. A refused operation changes nothing.
