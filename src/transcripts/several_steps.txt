FEELING DOWN IN UNDERSIDE (town 7)

The basket stops, and you climb out into Underside, a town that hangs beneath
an island. You have come a long way to hear people talk. They speak plain
English here, and you can't follow a word. Six of them need consoling,
bargaining with or inviting out, and only a figure of speech will do.

"You look really down," says the woman who works the winch, with a broad
smile. "I hope you stay that way."

Type what you'd like to say, or one of these:
- listen: overhear how people put things
- ask THING: ask about something literal, as in `ask knot` or `ask down`
- go NAME: visit a resident
- why, why all: find out what your last remark meant here, or all of them
- notes: read what you've found out
- words, hint: see how to build a figure of speech, or get a nudge
- teach WORD as VERB: teach the town a verb, as in `teach swab as mop`
- again: repeat your last remark
- look, town: see where you are, or who else there is
- leave: take the basket home

The Ropewalk is one plank wide and a quarter of a mile long. Hessa walks it
backward, spinning hemp from her waist, and has never once looked at her feet.
(You could ask about: coil, knot, rope, slack, spool.)

Hessa has a wrenched back, and has been awake with it for three nights. "I
can't sneeze, or I water my vine."

In a way that Hessa will understand:
- [ ] Offer to ease Hessa's pain
- [ ] Offer to prolong Hessa's sleep

"Not trim my root?" Hessa very nearly smiles. "Eight hours! I'd hardly know
myself."

* Nobody in Underside has ever said that before. It will be all over town by
supper.

In a way that Hessa will understand:
- [ ] Offer to ease Hessa's pain
- [x] Offer to prolong Hessa's sleep

You said to Hessa, "I won't, I promise, cut your root in half":
- Image: your root, not made smaller. Meaning: not to disturb your sleep.
  Here, health is a garden, and the root, the part that more comes from, is
  sleep. That was good to hear.

It did this: Offer to prolong Hessa's sleep.

"Feed my root?" Hessa very nearly smiles. "Eight hours! I'd hardly know
myself."

"Sprout my seed?" Hessa very nearly smiles. "I could carry the anvil in by
myself."

* Nobody in Underside has ever said that before. It will be all over town by
supper.

In a way that Hessa will understand:
- [ ] Offer to ease Hessa's pain
- [x] Offer to prolong Hessa's sleep

You said to Hessa, "No doubt your root and seed will grow a little longer":
- Image: your root, made bigger. Meaning: to prolong your sleep. Here, health
  is a garden, and the root, the part that more comes from, is sleep. That was
  good to hear.
- Image: your seed, made bigger. Meaning: to add to your strength. Here,
  health is a garden, and the seed, the part that's kept from before, is
  strength. That was good to hear.

It did this: Offer to prolong Hessa's sleep.

"Prune my vine?" Hessa very nearly smiles. "It aches less just to hear it."

"My root?" Hessa very nearly smiles. "Eight hours! I'd hardly know myself."

* Nobody in Underside has ever said that before. It will be all over town by
supper.

You fold your coat into a cushion. Hessa is snoring before you've finished,
and wakes much better. "Thank you. May you always fence your garden."

Type `go` and a name to see somebody else:
- [x] Hessa the ropemaker, at the Ropewalk (you are here)
- [ ] Odo the plumber, at Gutter End
- [ ] Marl the baker, at the Swinging Bakery
- [ ] Ines the lamplighter, at Noon Dark
- [ ] Tobit the gardener, at the Dangles
- [ ] Wren the beekeeper, at Humming Ledge

You said to Hessa, "I'll watch your vine wither as your root spreads":
- Image: your vine, made smaller. Meaning: to ease your pain. Here, health is
  a garden, and the vine, the part that's a nuisance, is pain. That was good
  to hear.
- Image: your root, made bigger. Meaning: something has happened to prolong
  your sleep. Here, health is a garden, and the root, the part that more comes
  from, is sleep. That was good to hear.

It did this: Offer to ease Hessa's pain. Offer to prolong Hessa's sleep.

You mime it, and Hessa passes it on: "snick" is "prune" (made smaller).

"Prune my vine?" Hessa very nearly smiles. "It aches less just to hear it."

"My root?" Hessa yawns, and waits for you to go on.

You said to Hessa, "I'll snick your vine before it kills your root":
- Image: your vine, made smaller. Meaning: to ease your pain. Here, health is
  a garden, and the vine, the part that's a nuisance, is pain. That was good
  to hear.
- Image: your root, done away with. Meaning: something has happened to put an
  end to your sleep. Here, health is a garden, and the root, the part that
  more comes from, is sleep. That was understood.
- You had taught "snick" as "prune".

"Stay down," says the woman at the winch, and the basket takes you away. You
won over 1 of the 6 residents.

They're still saying these, which you made up:
- "I won't, I promise, cut your root in half"
- "No doubt your root and seed will grow a little longer"
- "I'll watch your vine wither as your root spreads"

Words you've taught:
- snick = prune

On the way home, you write out the key:
- garden = health, moss = meals, vine = pain, root = sleep, seed = strength
- loaf = time, crumb = day, crust = waiting, crock = future, oven = memories
- hive = friendship, wax = company, swarm = quarrel, queen = welcome, comb =
  trust
- down = safe, up = dangerous, sour = honest, sweet = deceitful

