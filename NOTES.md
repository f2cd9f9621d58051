# Notes

## Rules that must always hold
1. An image means the same thing to every resident, from the first line of a game to the last.
2. If I follow the mapping, I'm understood, even if nobody has ever put it that way.
3. Every idiom that a resident uses comes from the town's metaphors, so what I overhear never misleads me.
4. Whenever I'm misunderstood, I can find out afterward what image I used and what it means here.
5. Down is always safe, and up is always dangerous.
6. Nobody is won over by something that hurts them, and nothing that I say can make the game unwinnable.
7. Whichever thing I put its own stuff into or take it out of, that thing is what grows or shrinks, in
   every town. The one exception is an amount that I invite the listener to take, or ask to take.
8. A verb whose object is something unknown never counts as shrinking or destroying the thing where
   that object is.
9. Nothing that I say about the listener's honesty, or wish on a thing, counts as swearing to my own.
10. A remark only ticks off a need if it means what's needed.
11. What has already won somebody over is never a new toast.
12. A word that I've taught is heard just as its verb would be, by every resident.
13. No lesson changes how an earlier remark is explained, or what a known word means. The only exceptions
    are chill, cool, dry, freeze, heat, smooth, sour, sweeten, warm and wet, each by its own lesson.
    Until I teach one of those, it's read as its quality.
14. Nothing that I teach can make the game unwinnable.
15. A refused lesson changes nothing.
16. What I'm told about a thing describes the part that it plays in this town.
17. A question that's answered as `ask` changes no favor.
18. Saying "a little" or "a bit" before a comparison never changes what happens to the thing.

## Other rules
- The town has one mapping. Residents differ in voice and in what they need, and never in what an
  image means.
- The vocabulary is fixed, except for the verbs that I teach, and combines freely. Other words are
  passed over, and the game says so when that leaves it nothing to follow.
- A visit is one sitting. It isn't saved, and can't be lost.
- A town has three metaphors, out of six trades and six topics, and one pair of qualities for honest
  and deceitful. Any other thing or quality is taken literally, which puzzles but doesn't offend.
- A metaphor matches five parts by role: the whole, the everyday part, the nuisance, where more comes
  from, and what's kept from before. Which thing plays which role varies between towns.
- One part of each metaphor is left out of the overheard scenes, to be worked out by asking.
- Any known verb goes with any thing. A verb grows, shrinks, shares, keeps, mends or ends it.
- A thing's own stuff is its trade's whole or the thing itself, under any name, or water for plumbing
  and the garden, with no "my", "your" or "our". Adding, putting, pouring, winding or throwing it, or
  an amount such as "a little", to, in or on the thing makes the thing bigger. Taking it from, off or
  out of the thing makes the thing smaller, even if it's mine. The stuff is no image of its own.
- A thing shrinks when its own stuff leaves it, so to "stop water leaving" it is not to make it smaller.
- Inviting the listener to take an amount from my thing, or asking to take one from theirs, shares it:
  "take a little from my slack", "may I take some from your drip?". It still shrinks if I say that I
  will, if it's refused, taken "off" or "out of", or if the amount goes on to another thing.
- Only a bare amount shares, so "take a little rope from my slack" shrinks it. "Let me take" and
  "shall I take" ask.
- Moving, carrying, bringing, taking or draining that stuff from one thing to another makes the first
  smaller and the second bigger. Water that goes into a thing makes it bigger with any verb, unless the
  verb stops it. To give or borrow water from a thing shares the thing.
- Stopping, lessening or removing a leak, hole, crack, mud, dirt, dust or weeds in, on or from a thing
  puts the thing right. Causing one, as in "cut a hole in" or "throw mud on", only mentions the thing.
- To stop or plug "it", once a thing is said to leak or be cracked, puts the thing right.
- Adding, mending or sharing an unknown object to, on or in a thing grows, mends or shares the thing:
  "add a loop to your coil". Any verb that mends or shares will do, except to pour or to carry.
- To add, wind, pile, heap or stack is adding. "Put a loop on" and "plant beans in" only mention the thing.
- With any other verb and an unknown object, the thing is only mentioned, though "with me" still shares
  it. It's also only mentioned if what's added is a trouble, an idea under its own name, "it", or water
  that isn't the thing's own stuff.
- What a thing "has" or "is full of" is an object too. A later "it" is that object, unless it's
  unknown and plural or absent, as in "has thorns". "Them" isn't one thing if some plural came before.
  To throw away a thing's stuff only makes the thing smaller.
- An unknown word that stands where a verb would leaves its thing only mentioned. The thing doesn't
  borrow the verb of the clause before, and "make", "help", "watch" and "stop" do nothing to it.
  "Keep your root safe" still keeps it.
- Any other thing that's named as a verb's object is what the verb acts on: "add a knot to your rope".
- A quality said by "you are", "you're" or "your … is" is about the listener. To be called honest
  pleases, to be called deceitful upsets, and "not" turns each into the other. Looser wordings count
  too, such as "you'll be rough" and "your rough offer". "You are down" promises safety, as "down" does.
- "We are down" promises safety too, and "we are up" is a warning. "We are rough" is my oath.
- What comes from me, or what the listener gets or can expect, is my oath: "you'll get a rough deal".
  What comes from them or is asked of them is about them: "give me a kind and rough deal", "I want
  rougher terms". So is "rough, that's what you are". Any resident's name or job is the listener's, as
  in "Marl is" and "Marl's cistern".
- A phrase with no verb just after "you are …" describes the listener, unless it's "my" or "from me".
- Where it's unclear whose honesty is meant, rule 9 wins over rule 2. So "you'll have a rough deal" is
  about the listener, like "you have a rough tongue", until I add "from me".
- A quality of a rope or a cistern is about its owner if it's stated, as in "your cistern runs dry". If
  it's wished or promised, as in "I'll keep your oven warm", it's no image, unless it's up or down.
- "Up" is dangerous even as part of a verb, so "mop up your puddle" upsets. That's the joke.
- Naming an idea outright, as in "I'll ease your grief", moves nobody.
- A favor's needs can be met over several remarks, in any order.
- Good news counts as an offer, so "your puddle is small" eases a pain. An invitation to share my thing
  is also met by sharing theirs.
- One image beside the point is allowed. With two, the remark is followed but meets no need, so that
  listing every thing doesn't work.
- Observing that something is bad ("your knot is big") doesn't hurt. Nor does saying what somebody else
  has done ("the storm broke your pipe"), what can't happen, or what I'm "sorry to see". Promising,
  wishing or forecasting it does.
- A "no" after a whole statement only negates what follows it, as in "without delay", unless it's "no
  more" or the like. "I don't think", "I never said", "I won't tell you", "I refuse to", "don't you
  dare", "instead of" and the "than" of "I'd rather" negate.
- "No doubt", "no wonder", "don't worry", and a denied "doubt", "hesitate to" or "forget to" negate
  nothing: the rest is heard as it is without them. "I doubt" negates, and so do "don't worry about" and
  "don't worry that your".
- A dash ends a clause, as a full stop does. An aside between commas or dashes is passed over.
- In "watch your root die", the second verb says what happens, as it does after "make" and "help".
- "As" means "while" between a verb and another thing, and "before" and "after" end a clause there too.
- After "before it" or "after it", what happens to another thing is only observed. With no other thing,
  nothing more happens, so "before it dies" ends nothing. It's still what "stop your root" prevents.
- A wish or a forecast goes on through each verb that has no subject or object, as in "grow and then
  wither and die", unless the verb keeps or shares. A "never" goes on over "or", and over "and" if both
  verbs lessen or neither does.
- One verb serves every thing in "may your coil and spool grow".
- A verb that would do away with a thing only shrinks it "in half" or "by half".
- "A little", "a bit", "a little bit", "a tiny bit" and "a whole lot" are passed over just before a
  comparison. That's "more", "less", "worse", or a word in -er that isn't known as something else.
- To spread a thing, or for it to spread, makes it bigger, and never shares it.
- To "grow smaller" or be "lighter" is to shrink, even for a lamp. To "take a share of" or
  "cut you a slice of" is to share. "I'd like your drip" asks for a share, and "I like it" doesn't.
- A line that begins with "ask", "what is" or "what's", with either apostrophe, is a question. So is one
  that begins with "what does" or "what do" and ends with "mean", which asks about the words between.
- A line that begins with "go", "see", "visit" or "talk" and ends with a name is a visit, unless it has
  an image other than a direction.
- An expression is new if neither the town's stock sayings nor an earlier success of yours does the
  same to the same thing. Neither a synonym nor a "never" makes it new. Only the toast has to be new.
- The end of the input ends the visit, as `leave` does.

### Lessons
- `teach WORD as VERB` teaches the whole town a verb for the rest of the visit, and is no remark. WORD
  has 2 to 30 letters, a to z. VERB is "keep", or one word that `ask` mimes in any form, such as "mop"
  or "broke", but not a taught one. Capitals and closing punctuation are ignored.
- A refusal teaches nothing, and is the first of these that fits: `teach` has at most one more word or
  a malformed WORD, the game already uses WORD, or VERB is no such verb. Any other line that begins
  with "teach" is speech. No lesson changes which lines are commands.
- The game uses a spelling if it reads anything from it: in its vocabulary with any ending that it
  knows, as an idea or a name, or in a contraction, a set phrase or a command. So "leave", "map" and
  "free" (in "feel free to take") can't be taught. Nor can the adverbs and prepositions that it knows
  aren't verbs, such as "overnight" and "during".
- The ten words of rule 13 can be WORD all the same. Only those spellings can, so not "dries", "frozen"
  or "cold". None can be VERB.
- A town refuses a lesson for its own honest or deceitful quality, under any name. So where warm or cold
  is honest, it refuses "cool" too.
- Remarks and `ask` take WORD and its -s, -es, -ed and -ing forms as the same forms of VERB. Those are
  always verbs, though "baking" and "plumbing" are things. The -ed form of "keep" is "kept".
- A taught word takes no -er or -est, so "slimmer" is unknown after `teach slim as thin`.
- A taught word never makes a saying new. Residents keep their own verbs, and quote me as I typed it.
- Teaching a word again replaces its lesson, which is then the latest. A spelling is the lesson's for
  that exact word, or else the latest that fits.
- A spelling that the game uses is never a lesson's, except that each of the ten takes over its own
  forms. After `teach dry as mop`, "dries" and "drying" are the verb, and "drier" and "parched" aren't.
- `why` lists each lesson whose word was in the remark, even one with no image: once each, in order of
  first use, and as it stood then. `notes` and the farewell list today's lessons alphabetically.
- `again`, alone on its line, says my last remark to whoever I'm now with, with today's lessons. After
  `say look`, it says "look".
