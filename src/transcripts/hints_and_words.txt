FEELING DOWN IN UNDERSIDE (town 7)

The basket stops, and you climb out into Underside, a town that hangs beneath
an island. You have come a long way to hear people talk. They speak plain
English here, and you can't follow a word. Six of them need consoling,
bargaining with or inviting out, and only a figure of speech will do.

"You look really down," says the woman who works the winch, with a broad
smile. "I hope you stay that way."

Type what you'd like to say, or one of these:
- listen: overhear how people put things
- ask THING: ask about something literal, as in `ask knot` or `ask down`
- go NAME: visit a resident
- why, why all: find out what your last remark meant here, or all of them
- notes: read what you've found out
- words, hint: see how to build a figure of speech, or get a nudge
- teach WORD as VERB: teach the town a verb, as in `teach swab as mop`
- again: repeat your last remark
- look, town: see where you are, or who else there is
- leave: take the basket home

The Ropewalk is one plank wide and a quarter of a mile long. Hessa walks it
backward, spinning hemp from her waist, and has never once looked at her feet.
(You could ask about: coil, knot, rope, slack, spool.)

Hessa has a wrenched back, and has been awake with it for three nights. "I
can't sneeze, or I water my vine."

In a way that Hessa will understand:
- [ ] Offer to ease Hessa's pain
- [ ] Offer to prolong Hessa's sleep

People here speak of health as a garden. For pain, you want the part that's a
nuisance, and you want it made smaller. To find it, `ask garden moss root seed
vine`.

"Prune my vine?" Hessa very nearly smiles. "It aches less just to hear it."

* Nobody in Underside has ever said that before. It will be all over town by
supper.

In a way that Hessa will understand:
- [x] Offer to ease Hessa's pain
- [ ] Offer to prolong Hessa's sleep

People here speak of health as a garden. For sleep, you want the part that
more comes from, and you want it made bigger. To find it, `ask garden moss
root seed vine`.

"Feed my root?" Hessa very nearly smiles. "Eight hours! I'd hardly know
myself."

* Nobody in Underside has ever said that before. It will be all over town by
supper.

You fold your coat into a cushion. Hessa is snoring before you've finished,
and wakes much better. "Thank you. May you always fence your garden."

Type `go` and a name to see somebody else:
- [x] Hessa the ropemaker, at the Ropewalk (you are here)
- [ ] Odo the plumber, at Gutter End
- [ ] Marl the baker, at the Swinging Bakery
- [ ] Ines the lamplighter, at Noon Dark
- [ ] Tobit the gardener, at the Dangles
- [ ] Wren the beekeeper, at Humming Ledge

Nothing more is needed here. Try `town`.

The Ropewalk is one plank wide and a quarter of a mile long. Hessa walks it
backward, spinning hemp from her waist, and has never once looked at her feet.
(You could ask about: coil, knot, rope, slack, spool.)

Hessa is glad to see you, and will listen to anything that you'd like to try.

The bakery hangs from a single chain, and kneads its own dough when the wind
blows. Marl is floured to the shoulders, and leans without noticing. (You
could ask about: crock, crumb, crust, loaf, oven.)

The inn is shut and you're hungry. Marl cooks the best dinners in town, but is
too feeble lately to lift the pan. "These ladders will uproot my garden."

In a way that Marl will understand:
- [ ] Offer to add to Marl's strength
- [ ] Ask for a share of Marl's meals
- [ ] Swear that your offer is honest

Nobody here has that name.

- [x] Hessa the ropemaker, at the Ropewalk
- [ ] Odo the plumber, at Gutter End
- [ ] Marl the baker, at the Swinging Bakery (you are here)
- [ ] Ines the lamplighter, at Noon Dark
- [ ] Tobit the gardener, at the Dangles
- [ ] Wren the beekeeper, at Humming Ledge

Name a thing, say whose it is, and say what happens to it, as in "Let me
splice your rope" or "May our garden grow". You can join several with "and" or
"if", and add a quality such as down or cold. Any verb goes with any thing,
and many more are understood than these. It can be:
- made bigger: lengthen, double, fill, thicken, widen, quicken, leaven
- made smaller: shorten, loosen, unwind, narrow, slow, mop, drain
- shared: share, join, open, slice, pass, divide
- kept as it is: lash, hold, tie, seal, catch, dam, cork
- put right: splice, straighten, untangle, rewind, solder, fix, clean
- done away with: cut, remove, undo, smash, burst, stanch, empty

"Stay down," says the woman at the winch, and the basket takes you away. You
won over 1 of the 6 residents.

They're still saying these, which you made up:
- "May your vine wither"
- "May your root grow"

On the way home, you write out the key:
- garden = health, moss = meals, vine = pain, root = sleep, seed = strength
- loaf = time, crumb = day, crust = waiting, crock = future, oven = memories
- hive = friendship, wax = company, swarm = quarrel, queen = welcome, comb =
  trust
- down = safe, up = dangerous, sour = honest, sweet = deceitful

