# Reviews

## 2027-01-09
Tried by hand: about 600 promises, threats, oaths and lessons, every verb as a lesson's verb, and town 7
through to the toast. Also 400,000 generated lines with odd characters, CRLF, a last line with no
newline, extreme town numbers, a 3 MB line, and the game piped into itself. Nothing panicked, and I found
no fault in lessons, `again`, the mapping or the judging of images. Every bug is a misread sentence.

Each line below is typed in a new game of `tmp/main --town 7`, to Hessa unless it says otherwise. There,
root is sleep, vine is pain, garden is health, crumb is the day, sour is honest and sweet is deceitful.
The rules are those of NOTES.md. None of these wordings is in README's table of limits.

### Bugs, worst first
1. **A curse in known words wins a resident over, and the matching blessing upsets.** Each curse should
   upset and tick nothing, and each blessing should please (rules 2, 6 and 10).
   - `I'll watch your root die` is "your root, kept as it is", and ticks off her sleep. At the feast, that
     line, `I'll watch your crock crack` and `I'll watch your queen die` make the whole winning toast.
   - `May your root die as your vine grows` is "your vine, done away with", and ticks off her pain.
     `May your root grow as your vine withers` is "your vine, made bigger", and upsets her.
   - `May your root grow and then wither and die` is only "made bigger", and ticks off her sleep.
2. **A "no" or "not" that doesn't deny the verb reverses it** (rules 2, 6 and 10).
   - `No doubt your root will die` and `I won't hesitate to cut your root` should upset. Both are "not
     done away with", and tick off her sleep.
   - `I have no doubt that your root will grow` and `I won't forget to water your root` should tick it
     off. Both are "not made bigger", and upset her. So does `Don't worry your root will grow`.
3. **An unknown verb is given a meaning, often the opposite one.** NOTES.md says that unknown words are
   passed over, and that the game says so. The thing should only be mentioned, as it is in `I'll poison
   your root`, so that the player is told to `teach` the verb.
   - `I'll water your seed and poison your root` and `I'll make your root shrivel` are "your root, made
     bigger", and tick off her sleep (rule 10).
   - `I'll prune your vine and leave your root alone` is "your root, made smaller", and upsets her.
4. **What's said of the listener's honesty counts as my oath** (rule 9). After `go marl`, each of these
   ticks off "Swear that your offer is honest", and none should.
   - `Nobody is sweeter than you` calls Marl the worst of liars, and is read as "I am not deceitful". The
     compliment `Nobody is as sour as you` is read as "I am not honest", and upsets.
   - `Marl will be sour`, `Marl sounds sour`, `Just be sour`, `Promise to be sour`, `Can I have a sour
     deal?` and `Give me a kind and sour deal`. `Marl is sour` and `Be sour` are read correctly.
5. **Removing a pest destroys the thing that has it** (rule 8). `I'll kill the bugs eating your root`,
   `I'll rid your root of bugs` and `I'll kill your root's slugs` should only mention the root. Each is
   "your root, done away with", and upsets. `I'll kill the bugs eating your vine` ticks off her pain.
   Known troubles go the same way: in town 12, `I'll plug your cistern's leak` should put the cistern
   right, as `I'll plug the leak in your cistern` does, but she hears "Burst my cistern?".
6. **A refusal counts as an invitation** (rule 10). After `go odo`, `Hands off my crumb`, `Give me back my
   crumb` and `I'll share my crumb with everyone except you` each tick off "Invite Odo to share your day".
7. **Some known verbs are lost** (rule 2).
   - "Dying", "tying" and "untying" aren't known. `I'll stop your root dying` should please, as `I'll stop
     your root withering` does, but is "your root, done away with", and upsets.
   - `May your vine shrivel and die` should end the vine. `why` says that no known word said what happens.
8. **Roses are dangerous.** `May your garden bloom with roses` should please. It's also heard as "up", so
   Hessa grabs the handrail and is upset. `ask roses` is answered as `ask up`.
9. **"We" leaves out the listener.** After `go odo`, `We are down` and `You and I are both down` should
   promise safety, as `We will be down` does (rule 2). Both are "I am down", and tick nothing.

### For the owner to decide
- **The ticket's circle is still there in some towns**, as NOTES.md's open question says. In town 5, `Let
  me dry your puddle` gets the advice to `teach` a verb, and `teach dry as mop` gets `Hessa already has a
  use for "dry"`, with no reason given. The ticket makes no such exception.
- **A wish on a thing can still be an oath**, as README's limits say, though rule 9 forbids it. After `go
  marl`, `May your seed be lovely, sour and long` and `I'll give your seed a sour taste` tick off the oath.
- **Anybody else's honesty is my oath too.** So `The bailiff is sour` ticks it off.
- **Adding poison is a kindness**, as README's limits say. `I'll add poison to your root` ticks off sleep.
- **"Burn" and "clear" always destroy.** In town 17, `May your lamp burn bright` and `I'll keep your lamp
  burning` are heard as "Snuff my lamp?". In town 12, `I'll keep your pipe clear` is "Burst my pipe?". Each
  upsets, and neither word can be taught.
