# Notes

## Open questions for the owner
1. **Does a home whose co-owners still disagree at closing count toward participation?** Here it
   does, once, and its weight goes to neither side. The results point out a quorum that rests on
   such homes.
2. **Can one co-owner answer for the home?** Here, yes, unless another says something different. A
   co-owner's vote by proxy has the same standing as another co-owner's own ballot.
3. **What carries a motion that has its quorum?** The spec gives only the threshold for taking part.
   Here it's more yes than no by weight, unless the motion names another `approval`. An abstention
   takes part, and is on neither side.

## Rules that must always hold
1. My home's weight counts at most once on each motion, however many of us own it.
2. My own ballot overrides my proxy, whichever came first.
3. A circle of proxies casts no vote.
4. Whether I'm reminded never depends on which way anyone votes.
5. Reminders stay within their limits, and go only where an answer would help a motion that's short.
6. My latest answer that arrived before closing is the one that counts, even if the program crashed,
   and nothing changes the count after closing.
7. Only I can answer for me, apart from the secretary entering my paper ballot.
