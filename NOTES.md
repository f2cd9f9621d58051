# Notes

## Open questions
- Rules 2, 6, 8 and 9 are broken by the misreadings that README.md lists. Which are worth mending?
- Should a "never" make an old success a new toast? After "I'll enlarge your root" has won Hessa over,
  "May your root never wither" is still new, since its verb does something else. And "May your swarm
  never grow" is stale if a stock saying only complains that the swarm grows.
- Should a town say why it refuses its word for honest or deceitful as a lesson? In town 5, "Let me dry
  your puddle" gets the advice to `teach`, and `teach dry as mop` is refused with no reason.

## Rules that must always hold
1. An image means the same thing to every resident, from the first line of a game to the last. Down is
   always safe, and up is always dangerous.
2. If I follow the mapping, I'm understood, even if nobody has ever put it that way.
3. What I overhear or am told never misleads me. Every idiom comes from the town's metaphors, and an
   answer about a thing describes the part that it plays in this town.
4. Whenever I'm misunderstood, I can find out afterward what image I used and what it means here.
5. Nothing that I say or teach can make the game unwinnable.
6. A remark only ticks off a need if it means what's needed, and never if it hurts the listener. A
   question that's answered as `ask` changes no favor.
7. Whichever thing I put its own stuff into or take it out of, that thing is what grows or shrinks, in
   every town. The one exception is an amount that I invite the listener to take, or ask to take.
8. A verb whose object is something unknown never counts as shrinking or destroying the thing where
   that object is.
9. Nothing that I say about the listener's honesty, or wish on a thing, counts as swearing to my own.
10. Saying "a little" or "a bit" before a comparison never changes what happens to the thing.
11. What has already won somebody over is never a new toast.
12. A word that I've taught is heard just as its verb would be, by every resident.
13. A refused lesson changes nothing, and no lesson changes how an earlier remark is explained or what a
    known word means. The only exceptions are chill, cool, dry, freeze, heat, smooth, sour, sweeten, warm
    and wet, each by its own lesson. Until I teach one of those, it's read as its quality.

## Other rules
### The town and the visit
- A town has three metaphors, out of six trades and six topics, and one pair of qualities for honest
  and deceitful. Any other thing or quality is taken literally, which puzzles but doesn't offend.
- A metaphor matches five parts by role: the whole, the everyday part, the nuisance, where more comes
  from, and what's kept from before. Which thing plays which role varies between towns, and one part of
  each is left out of the overheard scenes, to be worked out by asking.
- A visit is one sitting, which isn't saved and can't be lost. The end of the input ends it.
- A favor's needs can be met over several remarks, in any order. Naming an idea outright, as in "I'll
  ease your grief", moves nobody.
- Good news counts as an offer, so "your puddle is small" eases a pain. An invitation to share my thing
  is also met by sharing theirs.
- Observing that something is bad ("your knot is big") doesn't hurt. Nor does saying what somebody else
  has done ("the storm broke your pipe") or what can't happen. Promising, wishing or forecasting it does.
- Only the toast has to be new. An expression is, unless a stock saying or an earlier success does the
  same to the same thing. Neither a synonym, a taught word nor a "never" makes it new.
- A line that begins with "ask", "what is" or "what's", with either apostrophe, is a question.
- A line that begins with "go", "see", "visit" or "talk" and ends with a name is a visit, unless it has
  an image other than a direction.
- `again`, alone on its line, uses today's lessons. After `say look`, it says "look".

### Things and their objects
- A thing's own stuff is its trade's whole or the thing itself, under any name, or water for plumbing
  and the garden, with no "my", "your" or "our". The stuff is no image of its own. Any other thing
  that's a verb's object is what the verb acts on: "add a knot to your rope".
- Adding, putting, pouring, winding or throwing its own stuff, or an amount such as "a little", to, in or
  on a thing makes it bigger. Taking that from, off or out of the thing, or throwing it away, makes the
  thing smaller, even if it's mine. Moving, carrying, bringing, taking or draining it from one thing to
  another does both.
- Water that goes into a thing makes it bigger with any verb, unless the verb stops it. To give or
  borrow water from a thing shares the thing.
- To take an amount shares it only if I invite the listener to take from my thing, or ask to take from
  theirs, as "shall I take" does. It shrinks the thing if I say that I will, if it's refused, or if the
  amount goes on to another thing. To "take a share of" always shares.
- Stopping, lessening or removing a trouble, such as a leak, in, on or from a thing puts the thing right.
  Causing one, as in "cut a hole in" or "throw mud on", only mentions the thing.
- An unknown object counts if it's added, mended or shared to, on or in a thing. To add, wind, pile, heap
  or stack is adding, but not to put or plant, and to pour or carry isn't sharing. With any other verb,
  "with me" still shares the thing. Adding a trouble, an idea under its own name, "it", or water that
  isn't the thing's own stuff only mentions it.
- What a thing "has" or "is full of" is an object too. A later "it" is that object, unless it's
  unknown and plural or absent, as in "has thorns". "Them" isn't one thing if some plural came before.

### Verbs and denials
- A thing with an unknown verb doesn't borrow the verb of the clause before. "Make", "help", "watch" and
  "stop" give way to a second verb, known or not, though "keep your root safe" still keeps it.
- One verb serves every thing in "may your coil and spool grow". In a run of verbs, a "never" goes on
  over "or", and over "and" if both verbs lessen or neither does.
- To "grow smaller" or be "lighter" is to shrink, even for a lamp.
- A "no" after a whole statement only negates what follows it, as in "without delay", unless it's "no
  more" or the like. "I don't think", "I doubt", "I never said", "I refuse to" and "instead of" negate,
  and a denied "doubt" doesn't.
- A dash ends a clause, as a full stop does. An aside between commas or dashes is passed over.

### Qualities
- A quality is about the listener after "you are" or "your … is", and in looser wordings such as "you'll
  be rough", "your rough offer" and "rough, that's what you are". Any resident's name or job is the
  listener's, as in "Marl is" and "Marl's cistern". What's stated of a thing, as in "your cistern runs
  dry", is about its owner.
- To be called honest pleases, to be called deceitful upsets, and "not" turns each into the other.
- What comes from me, or what the listener gets or can expect, is my oath, and so is "we are rough". What
  comes from them or is asked of them, as in "I want rougher terms", is about them. Where that's unclear,
  rule 9 wins over rule 2, so "you'll have a rough deal" is about the listener until I add "from me".
- "You are down" promises safety, as "down" does, and "we are up" is a warning. "Up" is dangerous even as
  part of a verb, so "mop up your puddle" upsets. That's the joke.

### Lessons
- `teach WORD as VERB` is no remark. WORD has 2 to 30 letters, a to z. VERB is "keep", or one word that
  `ask` mimes in any form, such as "mop" or "broke", but not a taught one. Capitals and closing
  punctuation are ignored.
- A refusal is the first of these that fits: `teach` has at most one more word or a malformed WORD, the
  game already uses WORD, or VERB is no such verb. Any other line that begins with "teach" is speech. No
  lesson changes which lines are commands.
- The game uses a spelling if it reads anything from it: in its vocabulary with any ending that it
  knows, as an idea or a name, or in a contraction, a set phrase or a command. So "leave", "map" and
  "free" (in "feel free to take") can't be taught. Nor can the adverbs and prepositions that it knows
  aren't verbs, such as "overnight" and "during".
- The ten words of rule 13 can be WORD only in those spellings, and none can be VERB. Each takes over
  its own forms, so after `teach dry as mop`, "dries" is the verb, and "drier" and "parched" aren't. A
  town keeps its honest and deceitful qualities under any name, so where cold is one, it refuses "cool".
- Remarks and `ask` take WORD's forms as the same forms of VERB. Those are always verbs, though "baking"
  and "plumbing" are things, and the -ed form of "keep" is "kept". WORD takes no -er or -est. Residents
  keep their own verbs, and quote me as I typed it.
- Teaching a word again replaces its lesson, which is then the latest. A spelling is the lesson's for
  that exact word, or else the latest that fits.
- `why` lists each lesson whose word was in the remark, even one with no image: once each, in order of
  first use, and as it stood then. `notes` and the farewell list today's lessons alphabetically.
