FEELING DOWN IN UNDERSIDE (town 7)

The basket stops, and you climb out into Underside, a town that hangs beneath
an island. You have come a long way to hear people talk. They speak plain
English here, and you can't follow a word. Six of them need consoling,
bargaining with or inviting out, and only a figure of speech will do.

"You look really down," says the woman who works the winch, with a broad
smile. "I hope you stay that way."

Type what you'd like to say, or one of these:
- listen: overhear how people put things
- ask THING: ask about something literal, as in `ask knot` or `ask down`
- go NAME: visit a resident
- why, why all: find out what your last remark meant here, or all of them
- notes: read what you've found out
- words, hint: see how to build a figure of speech, or get a nudge
- teach WORD as VERB: teach the town a verb, as in `teach swab as mop`
- again: repeat your last remark
- look, town: see where you are, or who else there is
- leave: take the basket home

The Ropewalk is one plank wide and a quarter of a mile long. Hessa walks it
backward, spinning hemp from her waist, and has never once looked at her feet.
(You could ask about: coil, knot, rope, slack, spool.)

Hessa has a wrenched back, and has been awake with it for three nights. "I
can't sneeze, or I water my vine."

In a way that Hessa will understand:
- [ ] Offer to ease Hessa's pain
- [ ] Offer to prolong Hessa's sleep

"'Pain' is a word for tax forms," says Hessa. "Say it so that I can see it."

(Name a thing and say what happens to it, or type `help`.)

"Splice my rope?" Hessa looks at the actual rope. "That's my job. What has it
to do with anything?"

That isn't what Hessa needs to hear. (Type `why` to see what it meant here.)

"Prune my vine?" Hessa very nearly smiles. "It aches less just to hear it."

"Mend my hive?" Hessa very nearly smiles. "I knew I'd like you."

"Freshen my loaf?" Hessa very nearly smiles. "Then I needn't run everywhere."

Hessa followed all of that, but has lost track of what you're getting at.

Hessa listens politely, but can't picture anything.

(Name a thing and say what happens to it, or type `help`.)

Every rain that falls on the island arrives at Gutter End three days later.
Odo lies in a hammock among the pipes, listening to them like a doctor. (You
could ask about: barrel, cistern, drip, pipe, puddle.)

You've hired a balloon until dusk, and there's room for two. Odo has never had
a day off, and mistrusts balloons. "I'm not one to nibble my loaf."

In a way that Odo will understand:
- [ ] Invite Odo to share your day
- [ ] Promise that it will be safe

"Up?" Odo grabs the handrail, and stares at the rock overhead. "Where? How
long have I got?"

That went badly. (Type `why` to see what it meant here.)

You said to Hessa, "I'll ease your pain":
- There was no image in it, so nothing to follow.

You said to Hessa, "I'll mend your rope":
- Image: your rope, put right. Meaning: nothing but itself. Nobody here makes
  figures of speech out of rope. So it was taken literally.

None of it was what Hessa needed to hear.

You said to Hessa, "I'll prune your vine and mend your hive and mend your
loaf":
- Image: your vine, made smaller. Meaning: to ease your pain. Here, health is
  a garden, and the vine, the part that's a nuisance, is pain. That was good
  to hear.
- Image: your hive, put right. Meaning: to restore your friendship. Here,
  friendship is beekeeping. That was good to hear.
- Image: your loaf, put right. Meaning: to restore your time. Here, time is
  bread. That was good to hear.

Too much of it was about other things than Hessa had in mind.

You said to Hessa, "look":
- There was no image in it, so nothing to follow.

You said to Odo, "Cheer up":
- Image: up. Meaning: you are in danger. Here, up is dangerous. That was
  upsetting.

Once Odo was upset, nothing else in it could help.

"Stay down," says the woman at the winch, and the basket takes you away. You
won over 0 of the 6 residents.

And they still tell how you said these:
- "your rope, put right" meant nothing but itself
- "up" meant that you are in danger

On the way home, you write out the key:
- garden = health, moss = meals, vine = pain, root = sleep, seed = strength
- loaf = time, crumb = day, crust = waiting, crock = future, oven = memories
- hive = friendship, wax = company, swarm = quarrel, queen = welcome, comb =
  trust
- down = safe, up = dangerous, sour = honest, sweet = deceitful

