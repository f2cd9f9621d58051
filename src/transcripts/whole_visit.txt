FEELING DOWN IN UNDERSIDE (town 12)

The basket stops, and you climb out into Underside, a town that hangs beneath
an island. You have come a long way to hear people talk. They speak plain
English here, and you can't follow a word. Six of them need consoling,
bargaining with or inviting out, and only a figure of speech will do.

"You look really down," says the woman who works the winch, with a broad
smile. "I hope you stay that way."

Type what you'd like to say, or one of these:
- listen: overhear how people put things
- ask THING: ask about something literal, as in `ask knot` or `ask down`
- go NAME: visit a resident
- why, why all: find out what your last remark meant here, or all of them
- notes: read what you've found out
- words, hint: see how to build a figure of speech, or get a nudge
- teach WORD as VERB: teach the town a verb, as in `teach swab as mop`
- again: repeat your last remark
- look, town: see where you are, or who else there is
- leave: take the basket home

The Ropewalk is one plank wide and a quarter of a mile long. Hessa walks it
backward, spinning hemp from her waist, and has never once looked at her feet.
(You could ask about: coil, knot, rope, slack, spool.)

Hessa has a wrenched back, and has been awake with it for three nights. "I
can't sneeze, or I widen my puddle."

In a way that Hessa will understand:
- [ ] Offer to ease Hessa's pain
- [ ] Offer to prolong Hessa's sleep

"Mop my puddle?" Hessa very nearly smiles. "It aches less just to hear it."

"Fill my cistern?" Hessa very nearly smiles. "Eight hours! I'd hardly know
myself."

* Nobody in Underside has ever said that before. It will be all over town by
supper.

You fold your coat into a cushion. Hessa is snoring before you've finished,
and wakes much better. "Thank you. May you always seal your pipe."

Type `go` and a name to see somebody else:
- [x] Hessa the ropemaker, at the Ropewalk (you are here)
- [ ] Odo the plumber, at Gutter End
- [ ] Marl the baker, at the Swinging Bakery
- [ ] Ines the lamplighter, at Noon Dark
- [ ] Tobit the gardener, at the Dangles
- [ ] Wren the beekeeper, at Humming Ledge

Every rain that falls on the island arrives at Gutter End three days later.
Odo lies in a hammock among the pipes, listening to them like a doctor. (You
could ask about: barrel, cistern, drip, pipe, puddle.)

The funniest puppet show in years is on, across a very thin footbridge. Odo
hasn't so much as chuckled since autumn. "I doubt that puppets could splice my
rope."

In a way that Odo will understand:
- [ ] Invite Odo to share your laughter
- [ ] Promise that it will be safe

"Share your slack?" Odo starts to remember a joke. "The two of us? That's good
of you."

"Down?" Odo lets go of the handrail. "Then I shan't need my helmet."

The crocodile gets the sausages. Odo has to be helped back across the
footbridge, still wheezing. "Thank you. May you always lash your rope."

Type `go` and a name to see somebody else:
- [x] Hessa the ropemaker, at the Ropewalk
- [x] Odo the plumber, at Gutter End (you are here)
- [ ] Marl the baker, at the Swinging Bakery
- [ ] Ines the lamplighter, at Noon Dark
- [ ] Tobit the gardener, at the Dangles
- [ ] Wren the beekeeper, at Humming Ledge

The bakery hangs from a single chain, and kneads its own dough when the wind
blows. Marl is floured to the shoulders, and leans without noticing. (You
could ask about: crock, crumb, crust, loaf, oven.)

Marl has the only dictionary of Underside speech, and wants a fortune for it,
because customers are so few. "One more quiet month will crush my comb."

In a way that Marl will understand:
- [ ] Offer to add to Marl's work
- [ ] Ask Marl to reduce the prices
- [ ] Swear that your offer is honest

"Fatten my queen?" Marl claps, and vanishes briefly in flour. "I could do with
the customers."

* Nobody in Underside has ever said that before. It will be all over town by
supper.

In a way that Marl will understand:
- [x] Offer to add to Marl's work
- [ ] Ask Marl to reduce the prices
- [ ] Swear that your offer is honest

"Melt my wax?" Marl glances at the figures chalked on the slate, and waits for
you to go on.

"Rough?" Marl puts the coin scales away. "Then I needn't count it twice."

You promise orders from home, and get it for fourpence. Every entry reads,
"Just what it says." "Thank you. May you always guard your hive."

Type `go` and a name to see somebody else:
- [x] Hessa the ropemaker, at the Ropewalk
- [x] Odo the plumber, at Gutter End
- [x] Marl the baker, at the Swinging Bakery (you are here)
- [ ] Ines the lamplighter, at Noon Dark
- [ ] Tobit the gardener, at the Dangles
- [ ] Wren the beekeeper, at Humming Ledge

Noon Dark is under the very middle of the island, where the sun has never
been. Ines sits on top of her ladder, in a small room made of lamplight. (You
could ask about: candle, ember, lamp, smoke, spark.)

Ines's old goat, who could climb any ladder in town, died on Sunday. Nothing
seems likely to be good again. "I see her little bell, and it's enough to
double my knot."

In a way that Ines will understand:
- [ ] Offer to ease Ines's grief
- [ ] Offer to strengthen Ines's hope

"Loosen my knot?" Ines swings her feet. "Perhaps I won't cry tonight."

"Thicken my coil?" Ines swings her feet. "Yes. It might all turn out well."

* Nobody in Underside has ever said that before. It will be all over town by
supper.

Ines tells you all about the goat, and then mentions that the neighbors' nanny
is due in March. "Thank you. May you always lash your rope."

Type `go` and a name to see somebody else:
- [x] Hessa the ropemaker, at the Ropewalk
- [x] Odo the plumber, at Gutter End
- [x] Marl the baker, at the Swinging Bakery
- [x] Ines the lamplighter, at Noon Dark (you are here)
- [ ] Tobit the gardener, at the Dangles
- [ ] Wren the beekeeper, at Humming Ledge

In the Dangles, everything is planted in the ceiling and grows toward the sea.
Tobit hangs by his knees among the beans, eighty years old and purple with
contentment. (You could ask about: garden, moss, root, seed, vine.)

You've been hired to paint the outermost signpost, and it's a job for two.
Tobit is short of cash, but it's a long way out. "I wish I knew how to feed my
hive."

In a way that Tobit will understand:
- [ ] Invite Tobit to share your work
- [ ] Promise that it will be safe

"Share your queen?" Tobit looks through the order book. "The two of us? That's
good of you."

"Down?" Tobit lets go of the handrail. "Then I shan't need my helmet."

* Nobody in Underside has ever said that before. It will be all over town by
supper.

You hold Tobit's ankles, and then Tobit holds yours. The sign says MIND THE
SKY, and pays ninepence each. "Thank you. May you always guard your hive."

Type `go` and a name to see somebody else:
- [x] Hessa the ropemaker, at the Ropewalk
- [x] Odo the plumber, at Gutter End
- [x] Marl the baker, at the Swinging Bakery
- [x] Ines the lamplighter, at Noon Dark
- [x] Tobit the gardener, at the Dangles (you are here)
- [ ] Wren the beekeeper, at Humming Ledge

The hives of Humming Ledge are strung out like bells. Wren is very small, and
wears the last beekeeper's veil, which comes to her ankles. (You could ask
about: comb, hive, queen, swarm, wax.)

The inn is shut and you're hungry. Wren cooks the best dinners in town, but is
too feeble lately to lift the pan. "These ladders will burst my pipe."

In a way that Wren will understand:
- [ ] Offer to add to Wren's strength
- [ ] Ask for a share of Wren's meals
- [ ] Swear that your offer is honest

"Fill my barrel?" Wren bounces inside her veil. "I could carry the anvil in by
myself."

In a way that Wren will understand:
- [x] Offer to add to Wren's strength
- [ ] Ask for a share of Wren's meals
- [ ] Swear that your offer is honest

"Share my drip?" Wren looks for a fork. "With you? I don't see why not."

"Rough?" Wren puts the coin scales away. "Then I needn't count it twice."

You show Wren your grandmother's exercises, and lift the pan meanwhile. Dinner
is limpet pie, and superb. "Thank you. May you always seal your pipe."

You're at the feast, next to Wren.

Word has got round, and the whole town has hung a table from the very lowest
deck in your honor. You're expected to give the toast, and they've heard all
the old ones. Wren taps a glass. "Is everybody down? Then let's hear it."

In a way that Wren will understand:
- [ ] Make a kind wish about health that nobody has made before
- [ ] Make a kind wish about money that nobody has made before
- [ ] Make a kind wish about happiness that nobody has made before

"Fill my cistern?" Wren bounces inside her veil. "Eight hours! I'd hardly know
myself."

It's kindly meant, but everybody has heard that one.

"Fix my drip?" Wren bounces inside her veil. "I am a bit hungry."

* Nobody in Underside has ever said that before. It will be all over town by
supper.

In a way that Wren will understand:
- [x] Make a kind wish about health that nobody has made before
- [ ] Make a kind wish about money that nobody has made before
- [ ] Make a kind wish about happiness that nobody has made before

"Polish my wax?" Wren bounces inside her veil. "It's about what the work is
worth."

* Nobody in Underside has ever said that before. It will be all over town by
supper.

In a way that Wren will understand:
- [x] Make a kind wish about health that nobody has made before
- [x] Make a kind wish about money that nobody has made before
- [ ] Make a kind wish about happiness that nobody has made before

"Rewind my spool?" Wren bounces inside her veil. "I believe I could look over
the edge."

* Nobody in Underside has ever said that before. It will be all over town by
supper.

There's a silence, while four hundred people follow your images to the end.
Then they stamp until the table swings. Wren leans over, wiping one eye.
"You've hardly any accent. Stay down, always."

You've done all that you came for. Stay and talk, or type `leave`.

"Stay down," says the woman at the winch, and the basket takes you away. You
won over 6 of the 6 residents, and gave the toast.

They're still saying these, which you made up:
- "I'll mop your puddle and fill your cistern"
- "I'll enlarge your queen"
- "I'll loosen your knot and thicken your coil"
- "Share my queen. You will be down"
- "I'll mend your drip"
- "I'll mend your wax"
- "I'll mend your spool"

On the way home, you write out the key:
- pipe = health, drip = meals, puddle = pain, cistern = sleep, barrel =
  strength
- hive = money, wax = prices, swarm = debt, queen = work, comb = savings
- rope = happiness, slack = laughter, knot = grief, coil = hope, spool =
  courage
- down = safe, up = dangerous, rough = honest, smooth = deceitful

