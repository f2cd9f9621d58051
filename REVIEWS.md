# Reviews

## 2027-01-09
Tried by hand: about 600 promises, threats, oaths and lessons, every verb as a lesson's verb, and town 7
through to the toast. Also 400,000 generated lines with odd characters, CRLF, a last line with no
newline, extreme town numbers, a 3 MB line, and the game piped into itself. Nothing panicked, and I found
no fault in lessons, `again`, the mapping or the judging of images. Every bug is a misread sentence.

Each line below is typed in a new game of `tmp/main --town 7`, to Hessa unless it says otherwise. There,
root is sleep, vine is pain, garden is health, crumb is the day, sour is honest and sweet is deceitful.
The rules are those of NOTES.md. None of these wordings is in README's table of limits.

### Bugs, worst first
1. **A curse in known words wins a resident over, and the matching blessing upsets.** Each curse should
   upset and tick nothing, and each blessing should please (rules 2, 6 and 10).
   - `I'll watch your root die` is "your root, kept as it is", and ticks off her sleep. At the feast, that
     line, `I'll watch your crock crack` and `I'll watch your queen die` make the whole winning toast.
   - `May your root die as your vine grows` is "your vine, done away with", and ticks off her pain.
     `May your root grow as your vine withers` is "your vine, made bigger", and upsets her.
   - `May your root grow and then wither and die` is only "made bigger", and ticks off her sleep.
2. **A "no" or "not" that doesn't deny the verb reverses it** (rules 2, 6 and 10).
   - `No doubt your root will die` and `I won't hesitate to cut your root` should upset. Both are "not
     done away with", and tick off her sleep.
   - `I have no doubt that your root will grow` and `I won't forget to water your root` should tick it
     off. Both are "not made bigger", and upset her. So does `Don't worry your root will grow`.
3. **An unknown verb is given a meaning, often the opposite one.** NOTES.md says that unknown words are
   passed over, and that the game says so. The thing should only be mentioned, as it is in `I'll poison
   your root`, so that the player is told to `teach` the verb.
   - `I'll water your seed and poison your root` and `I'll make your root shrivel` are "your root, made
     bigger", and tick off her sleep (rule 10).
   - `I'll prune your vine and leave your root alone` is "your root, made smaller", and upsets her.
4. **What's said of the listener's honesty counts as my oath** (rule 9). After `go marl`, each of these
   ticks off "Swear that your offer is honest", and none should.
   - `Nobody is sweeter than you` calls Marl the worst of liars, and is read as "I am not deceitful". The
     compliment `Nobody is as sour as you` is read as "I am not honest", and upsets.
   - `Marl will be sour`, `Marl sounds sour`, `Just be sour`, `Promise to be sour`, `Can I have a sour
     deal?` and `Give me a kind and sour deal`. `Marl is sour` and `Be sour` are read correctly.
5. **Removing a pest destroys the thing that has it** (rule 8). `I'll kill the bugs eating your root`,
   `I'll rid your root of bugs` and `I'll kill your root's slugs` should only mention the root. Each is
   "your root, done away with", and upsets. `I'll kill the bugs eating your vine` ticks off her pain.
   Known troubles go the same way: in town 12, `I'll plug your cistern's leak` should put the cistern
   right, as `I'll plug the leak in your cistern` does, but she hears "Burst my cistern?".
6. **A refusal counts as an invitation** (rule 10). After `go odo`, `Hands off my crumb`, `Give me back my
   crumb` and `I'll share my crumb with everyone except you` each tick off "Invite Odo to share your day".
7. **Some known verbs are lost** (rule 2).
   - "Dying", "tying" and "untying" aren't known. `I'll stop your root dying` should please, as `I'll stop
     your root withering` does, but is "your root, done away with", and upsets.
   - `May your vine shrivel and die` should end the vine. `why` says that no known word said what happens.
8. **Roses are dangerous.** `May your garden bloom with roses` should please. It's also heard as "up", so
   Hessa grabs the handrail and is upset. `ask roses` is answered as `ask up`.
9. **"We" leaves out the listener.** After `go odo`, `We are down` and `You and I are both down` should
   promise safety, as `We will be down` does (rule 2). Both are "I am down", and tick nothing.

### For the owner to decide
- **The ticket's circle is still there in some towns**, as NOTES.md's open question says. In town 5, `Let
  me dry your puddle` gets the advice to `teach` a verb, and `teach dry as mop` gets `Hessa already has a
  use for "dry"`, with no reason given. The ticket makes no such exception.
- **A wish on a thing can still be an oath**, as README's limits say, though rule 9 forbids it. After `go
  marl`, `May your seed be lovely, sour and long` and `I'll give your seed a sour taste` tick off the oath.
- **Anybody else's honesty is my oath too.** So `The bailiff is sour` ticks it off.
- **Adding poison is a kindness**, as README's limits say. `I'll add poison to your root` ticks off sleep.
- **"Burn" and "clear" always destroy.** In town 17, `May your lamp burn bright` and `I'll keep your lamp
  burning` are heard as "Snuff my lamp?". In town 12, `I'll keep your pipe clear` is "Burst my pipe?". Each
  upsets, and neither word can be taught.

## 2027-01-09, second review
I looked where the first didn't: the clues, the commands and the replies. In 300 towns I compared every
answer to `ask` about a thing with the farewell's key, and won each town through to the toast. In 60, I said
every overheard idiom back. I also tried `hint`, `notes`, the feast, bad arguments, failing streams, games
of up to 50,000 lines, and about 300 questions, bargains, comparisons and conditions. Nothing panicked or
was slow, and the puddle's is the only wrong clue that I found.

As above, each line is typed in a new game of town 7, to Hessa, unless it says otherwise. None of these
wordings is in the first review or in README's table of limits.

### Bugs, worst first
1. **`ask puddle` gives the opposite clue, in every town.** Its answer should show the part that the puddle
   plays, since that's how a player works out the metaphor (SPEC.md, and README's "How to play"). About
   half of all towns have a plumbing metaphor, and there a player who trusts the answer is misled.
   - In town 4, the puddle is meals, the everyday part. `ask puddle` says "You slip in a puddle, and then
     it rots the floor", which is the nuisance. So I try `I'll mop your puddle` for Hessa's pain, and she's
     upset: "Not even supper?". Marl's favor needs the everyday part, and no answer describes one.
   - In town 12, the puddle is pain. `hint` says to find the nuisance by `ask barrel cistern drip pipe
     puddle`, but no answer describes one. The puddle's is "We wash in it each morning, and think nothing
     of it".
   - In both, `notes` then lists the puddle's true part, which contradicts what I've just been told.
2. **Asking what a word means swears an oath or makes a promise** (rule 10).
   - After `go marl`, `What does sour mean?` ticks off "Swear that your offer is honest". After `go odo`,
     `What does down mean?` ticks off "Promise that it will be safe". Neither should tick anything.
   - With a curly apostrophe, `What’s sour?` ticks off the oath too, and `What’s up?` upsets Odo. Each
     should be answered as `ask` is, like `What's sour?`, since a line that begins with "what's" is a
     question (NOTES.md). Remarks accept either apostrophe.
3. **Whatever I "give you" grows, even if I give less of it** (rules 2, 6 and 10).
   - `I'll give you less vine` and `I'll give you a smaller vine` should ease her pain. Both are "your
     vine, made bigger", and upset her.
   - `I'll give you less root` and `I'll give you a dead root` should upset. Both tick off her sleep.
4. **"So" loses the word after it** (rules 2, 6 and 10). `I'll make your vine so small` should ease her
   pain, as it does with "very". It's "your vine, made bigger", and upsets. `I'll make your root so small`
   should upset, and ticks off her sleep. `I wish your vine weren't so big` only mentions the vine, though
   it ticks off her pain without the "so".
5. **Protecting somebody from a thing protects the thing** (rule 2). `I'll save you from your vine` and
   `I'll protect you from your vine` should please, or at worst only mention the vine. Both are "your vine,
   kept as it is", and upset her.
6. **Some denials count as the oath or the promise, and some emphasis as a denial** (rules 2, 6 and 10).
   - After `go marl`, `I am anything but sour`, `I'm far from sour` and `I'm hardly sour` admit to lying,
     and each ticks off the oath. `I am anything but sweet` should tick it off, and upsets.
   - After `go odo`, `You are far from down` should upset, and ticks off safety. `You couldn't be more
     down` should tick it off, and is "not down", which upsets.
7. **"Yours" is dropped after my own thing** (rule 2). `I'll prune my vine and yours` should ease her pain.
   It's only "my vine, made smaller", and ticks nothing.
8. **What can't happen hurts, if it's put in the passive.** `Your vine can't be pruned` and `Your root
   can't be mended` upset her. NOTES.md says that saying what can't happen doesn't hurt, and `Your vine
   can't shrink` doesn't.

### For the owner to decide
- **A "never" can make an old success a new toast.** Win Hessa's sleep with `I'll enlarge your root`. At
  the feast, `May your root grow` is stale, but `May your root never wither` counts, and "Nobody in
  Underside has ever said that before". Meanwhile `May your swarm never grow` is refused as heard before,
  though Wren had only complained that "I only swell our swarm". NOTES.md's rule on "never" allows both.
- **The usual way to haggle offends.** In town 4, the swarm is prices. After `go ines`, `Cut your swarm in
  half` and `Cut your swarm by half` are "done away with", and upset her. `Halve your swarm` works.
- **`Go down` and `Go lower` get "Nobody here has that name"**, though they'd promise Odo safety after `say`.
  And `go Gutter End` or `go to the bakery` is speech, though `town` lists each resident's place.
