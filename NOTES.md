# Notes

## Open questions about the spec
- "Listeners follow each image through their own system", yet a metaphor is the same for every
  resident. I read "their own" as the town's, as against the visitor's. Residents differ in voice and
  in what they need, and never in what an image means.
- The spec doesn't say how much English has to be understood. The game knows a fixed vocabulary,
  which combines freely, and passes over other words. It says so when that leaves it nothing to follow.
- The spec gives no ending, and doesn't ask for saved games. A visit is one sitting, and can't be lost.
- With an unknown object "the thing is only mentioned", says the ticket, but its examples are all of
  harm. I apply it to every verb, so "plant beans in your garden" no longer makes the garden bigger,
  and "take a walk in my garden" no longer shares it. Should a kind verb still count?
- A quality that's wished on a thing, as in "I hope your cistern never runs dry", is said of nobody. So
  where dry is deceitful it counts as my oath, as a bare "not dry" does, and where warm is deceitful,
  "I'll warm your oven" upsets. Should it count for nothing?
- Where English leaves it unclear whose honesty is meant, rule 9 wins over rule 2. So "you'll have a
  rough deal" is about the listener, like "you have a rough tongue", until I add "from me".
- "Up" is dangerous even as part of a verb, so "I'll fill up your cistern" and "mop up your puddle"
  upset, as "cheer up" does. That may be the joke, or a trap. Should it be passed over beside a thing?
- The opposite of a stock saying isn't new. Once the town says "you'll prune your garden", the toast
  "may your garden never wither" has been heard before. Should a "never" make it new?
- Good news counts as an offer, so "your puddle is small" eases a pain, and "your cistern is full of
  gulls" is still a full cistern. An invitation to share my thing is also met by sharing theirs. Should
  these have to be as the checklist words them?

## Rules that must always hold
1. An image means the same thing to every resident, from the first line of a game to the last.
2. If I follow the mapping, I'm understood, even if nobody has ever put it that way.
3. Every idiom that a resident uses comes from the town's metaphors, so what I overhear never misleads me.
4. Whenever I'm misunderstood, I can find out afterward what image I used and what it means here.
5. Down is always safe, and up is always dangerous.
6. Nobody is won over by something that hurts them, and nothing that I say can make the game unwinnable.
7. Whichever thing I put its own stuff into or take it out of, that thing is what grows or shrinks, in
   every town.
8. A verb whose object is something unknown never counts as shrinking or destroying the thing where
   that object is.
9. Nothing that I say about the listener's honesty counts as swearing to my own.

## Other rules
- A town has three metaphors, out of six trades and six topics, and one pair of qualities for honest
  and deceitful. Any other thing or quality is taken literally, which puzzles but doesn't offend.
- A metaphor matches five parts by role: the whole, the everyday part, the nuisance, where more comes
  from, and what's kept from before. Which thing plays which role varies between towns.
- One part of each metaphor is left out of the overheard scenes, to be worked out by asking.
- Any known verb goes with any thing. A verb grows, shrinks, shares, keeps, mends or ends it.
- A thing's own stuff is its trade's whole or the thing itself, under any name, or water for plumbing
  and the garden, with no "my", "your" or "our". Adding, putting, pouring, winding or throwing it, or
  an amount such as "a little", to, in or on the thing makes the thing bigger. Taking it from, off or
  out of the thing makes the thing smaller, even if it's mine. The stuff is no image of its own.
- Moving, carrying, bringing, taking or draining that stuff from one thing to another makes the first
  smaller and the second bigger. Water that goes into a thing makes it bigger with any verb, unless the
  verb stops it. To give or borrow water from a thing shares the thing.
- Stopping, lessening or removing a leak, hole, crack, mud, dirt, dust or weeds in, on or from a thing
  puts the thing right. Causing one, as in "cut a hole in" or "throw mud on", only mentions the thing.
- With any other object, the thing is only mentioned, though "with me" still shares it. Water is such
  an object where it isn't the thing's own stuff, and so is an idea under its own name.
- What a thing "has" or "is full of" is such an object too. A later "it" is that object, unless it's
  unknown and plural or absent, as in "has thorns". "Them" isn't one thing if some plural came before.
  To throw away a thing's stuff only makes the thing smaller.
- Any other thing that's named as a verb's object is what the verb acts on: "add a knot to your rope".
- A quality said by "you are", "you're" or "your … is" is about the listener. To be called honest
  pleases, to be called deceitful upsets, and "not" turns each into the other. Looser wordings count
  too, such as "you'll be rough" and "your rough offer". "You are down" promises safety, as "down" does.
- What comes from me, or what the listener gets or can expect, is my oath: "you'll get a rough deal".
  What comes from them or is asked of them is about them: "give me a rough deal". So is "rough, that's
  what you are". Any resident's name or job is the listener's, as in "Marl is" and "Marl's cistern".
- A quality of the listener's rope or cistern is about them if it's stated, as in "your cistern runs
  dry", and not if it's wished or promised, as in "I'll keep your oven warm", unless that's by "is".
- Naming an idea outright, as in "I'll ease your grief", moves nobody.
- A favor's needs can be met over several remarks, in any order.
- One image beside the point is allowed. With two, the remark is followed but meets no need, so that
  listing every thing doesn't work.
- Observing that something is bad ("your knot is big") doesn't hurt. Nor does saying what somebody else
  has done ("the storm broke your pipe") or what can't happen. Promising, wishing or forecasting it does.
- A "no" after a whole statement only negates what follows it, as in "without delay", unless it's "no
  more" or the like. "I don't think", "I never said", "I refuse to" and "instead of" negate.
- A dash ends a clause, as a full stop does. An aside between commas or dashes is passed over.
- One verb serves every thing in "may your coil and spool grow".
- To "grow smaller" or be "lighter" is to shrink, even for a lamp. To "take a share of" is to share.
- A line that begins with "ask", "what is" or "what's" is a question. One that begins with "go", "see",
  "visit" or "talk" and ends with a name is a visit, unless it has an image other than a direction.
- An expression is new if neither the town's stock sayings nor an earlier success of yours does the
  same to the same thing. A synonym isn't new. Only the toast has to be new.
- The end of the input ends the visit, as `leave` does.
