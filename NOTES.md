# Notes

## Open questions about the spec
- "Listeners follow each image through their own system", yet a metaphor is the same for every
  resident. I read "their own" as the town's, as against the visitor's. Residents differ in voice and
  in what they need, and never in what an image means.
- The spec doesn't say how much English has to be understood. The game knows a fixed vocabulary,
  which combines freely, and passes over other words. It says so when that leaves it nothing to follow.
- The spec gives no ending, and doesn't ask for saved games. A visit is one sitting, and can't be lost.

## Rules that must always hold
1. An image means the same thing to every resident, from the first line of a game to the last.
2. If I follow the mapping, I'm understood, even if nobody has ever put it that way.
3. Every idiom that a resident uses comes from the town's metaphors, so what I overhear never misleads me.
4. Whenever I'm misunderstood, I can find out afterward what image I used and what it means here.
5. Down is always safe, and up is always dangerous.
6. Nobody is won over by something that hurts them, and nothing that I say can make the game unwinnable.
