FEELING DOWN IN UNDERSIDE (town 7)

The basket stops, and you climb out into Underside, a town that hangs beneath
an island. You have come a long way to hear people talk. They speak plain
English here, and you can't follow a word. Six of them need consoling,
bargaining with or inviting out, and only a figure of speech will do.

"You look really down," says the woman who works the winch, with a broad
smile. "I hope you stay that way."

Type what you'd like to say, or one of these:
- listen: overhear how people put things
- ask THING: ask about something literal, as in `ask knot` or `ask down`
- go NAME: visit a resident
- why, why all: find out what your last remark meant here, or all of them
- notes: read what you've found out
- words, hint: see how to build a figure of speech, or get a nudge
- teach WORD as VERB: teach the town a verb, as in `teach swab as mop`
- again: repeat your last remark
- look, town: see where you are, or who else there is
- leave: take the basket home

The Ropewalk is one plank wide and a quarter of a mile long. Hessa walks it
backward, spinning hemp from her waist, and has never once looked at her feet.
(You could ask about: coil, knot, rope, slack, spool.)

Hessa has a wrenched back, and has been awake with it for three nights. "I
can't sneeze, or I water my vine."

In a way that Hessa will understand:
- [ ] Offer to ease Hessa's pain
- [ ] Offer to prolong Hessa's sleep

A wrestler is heaving an anvil over her head, again and again. "It's how I
sprout my seed."

The doctor hands a bottle to a patient with spots. "Two spoonfuls should tend
your garden."

"Prune my vine?" Hessa very nearly smiles. "It aches less just to hear it."

* Nobody in Underside has ever said that before. It will be all over town by
supper.

In a way that Hessa will understand:
- [x] Offer to ease Hessa's pain
- [ ] Offer to prolong Hessa's sleep

An old woman is stitching a new motto on a cushion. "As the visitor says,
prune your vine."

Hessa shouts the question across to Tobit the gardener, who shouts back,
"Everything new starts from a root. They come through the ceiling, and we wait
to see what they'll be."

You can feed, trim, divide, mulch, nurse or sever it, among other things.

Overheard:
- A wrestler is heaving an anvil over her head, again and again. "It's how I
  sprout my seed."
- The doctor hands a bottle to a patient with spots. "Two spoonfuls should
  tend your garden."
- An old woman is stitching a new motto on a cushion. "As the visitor says,
  prune your vine."

Literal things:
- root: the part that more comes from

Meanings you're sure of:
- vine = pain

"Stay down," says the woman at the winch, and the basket takes you away. You
won over 0 of the 6 residents.

They're still saying these, which you made up:
- "May your vine wither"

On the way home, you write out the key:
- garden = health, moss = meals, vine = pain, root = sleep, seed = strength
- loaf = time, crumb = day, crust = waiting, crock = future, oven = memories
- hive = friendship, wax = company, swarm = quarrel, queen = welcome, comb =
  trust
- down = safe, up = dangerous, sour = honest, sweet = deceitful

