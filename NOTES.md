# Notes

## Open questions
- The spec doesn't give the table's shape. It's round here, so there are two ways from one aunt to
  the other, and every chair is on one of them. The sisters only speak for themselves when both are
  empty. Even if they're seated side by side, they send everything the long way round.
- "Peace is never guaranteed" is read strictly: on some evenings no seating at all brings it.

## Rules that must always hold
1. Every change in a message is made by someone who was sitting on its route, in that guest's own
   way, and the account says who.
2. A message passes through everyone who's seated on its side of the table, in order. Nobody carries
   one from the dance floor.
3. An aunt reacts only to what reached her, never to what her sister really said.
4. The chain gets shorter with every course, and the sisters speak for themselves only when every
   chair between them is empty.
5. Swapping two seats changes the evening.
6. Peace is possible, but no seating guarantees it.
7. The same seed and seating always give the same evening.
