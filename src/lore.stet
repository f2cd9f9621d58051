// What residents say when they're asked about literal things. Each answer shows the part that a
// thing plays, which is the clue to what it stands for.
import ./images { Quality, opposite }
import ./town { Town }
import ./trades { Thing }

pub fn about_thing(town: Town, thing: Thing) -> Str {
  custom(thing, town.role_of(thing) == thing.usual_role)
}

table custom(thing: Thing, is_usual: Bool) -> Str {
  :rope    | _     => "Rope is all of it together: spool, coil, slack and knot."
  :slack   | true  => "Slack is what you have in your hands to work with. We use it every day."
  :slack   | false => "Slack trips people and spills baskets. Nobody wants it, and everybody gets some."
  :knot    | true  => "A knot jams the pulley, and then nothing moves. I hate the things."
  :knot    | false => "We tie a knot every morning to hang the shopping on. It's the most ordinary thing there is."
  :spool   | true  => "New rope comes off the spool. What's on there hasn't been anywhere yet."
  :spool   | false => "Rope that has done its work goes on the spool. Mine has forty years on it, and I keep it all."
  :coil    | true  => "Rope that has done its work goes in the coil. Mine has forty years in it, and I keep it all."
  :coil    | false => "New rope comes out of the coil. What's in there hasn't been anywhere yet."
  :pipe    | _     => "The pipe is the whole system: cistern, barrel, drip and puddle."
  :drip    | true  => "Every kitchen has its drip. We hold a cup under it at breakfast and again at supper."
  :drip    | false => "A drip keeps you awake, and then it rots the floor. In this town we need our floors."
  :puddle  | true  => "You slip in a puddle, and then it rots the floor. In this town we need our floors."
  :puddle  | false => "Every doorstep has its puddle. We wash in it each morning, and think nothing of it."
  :cistern | true  => "New water arrives in the cistern, straight out of the rock. It all starts there."
  :cistern | false => "What we didn't use goes in the cistern, a cupful at a time. It takes years to fill."
  :barrel  | true  => "What we didn't use goes in the barrel, a cupful at a time. It takes years to fill."
  :barrel  | false => "New water arrives in the barrel, straight out of the rock. It all starts there."
  :loaf    | _     => "The loaf is the whole business: oven, crock, crust and crumb."
  :crust   | true  => "Crust is what we eat, three times a day. You'll have had some already."
  :crust   | false => "Crust forms when you aren't looking, and breaks your teeth. We'd do without it if we could."
  :crumb   | true  => "One crumb brings the gulls, and then you have gulls. Horrible things, crumbs."
  :crumb   | false => "The crumb is the soft part, which we eat three times a day. You'll have had some already."
  :oven    | true  => "Every new loaf comes out of the oven. No oven, no bread tomorrow."
  :oven    | false => "We daren't light ovens, with all this rope about. They're where we put old loaves by for winter."
  :crock   | true  => "The crock is where we put old loaves by for winter. Some in mine were my mother's."
  :crock   | false => "The yeast lives in the crock, and every new loaf starts there. No crock, no bread tomorrow."
  :lamp    | _     => "The lamp is all of it: ember, candle, spark and smoke."
  :spark   | true  => "We strike a spark forty times a day, to find the keyhole or read a label."
  :spark   | false => "A spark? In a town that's hung on string? I lose sleep over sparks."
  :smoke   | true  => "Smoke has nowhere to go, under an island. It stings your eyes until you can't see a thing."
  :smoke   | false => "We use smoke every day. It cures the fish and airs the shirts."
  :ember   | true  => "Every new flame is started from an ember. With one of those, there can always be more."
  :ember   | false => "An ember is what's left of all the evenings before. We put them by in a tin, for hard winters."
  :candle  | true  => "We pour each night's leavings into one big candle, and put it by. Mine took thirty years."
  :candle  | false => "Every new flame is started from a candle. With one of those, there can always be more."
  :garden  | _     => "The garden is the lot: seed, root, vine and moss."
  :vine    | true  => "We pick from the vine every day, on the way to anywhere."
  :vine    | false => "The vine comes uninvited, and strangles whatever it reaches. I've fought it for sixty years."
  :moss    | true  => "Moss comes uninvited, and smothers whatever it reaches. I've fought it for sixty years."
  :moss    | false => "We pick moss every day. It's our tea, our towels and most of our lunch."
  :seed    | true  => "Everything new starts from a seed. It isn't anything yet, and that's what I like about it."
  :seed    | false => "We never plant seed, since it would fall out. We keep it, a jar for every harvest there has been."
  :root    | true  => "A root keeps a little from every summer it has had, and the plant lives on that in winter."
  :root    | false => "Everything new starts from a root. They come through the ceiling, and we wait to see what they'll be."
  :hive    | _     => "The hive is everything together: queen, comb, wax and swarm."
  :wax     | true  => "We use wax every day, on our boots and our letters and our hair."
  :wax     | false => "Wax gets in the hinges and on the ladders and in your hair. I wish they wouldn't make it."
  :swarm   | true  => "A swarm follows you about and stings, and you can't think of anything else until it's gone."
  :swarm   | false => "The swarm comes by every day, about eleven. People stand in it to be fanned."
  :queen   | true  => "All the new bees come from the queen. As long as there's a queen, there'll be more."
  :queen   | false => "A queen is a bee who has retired. We keep them all, right back to my great-grandmother's."
  :comb    | true  => "The comb is where they put by what they've gathered. A full one took a lot of summers."
  :comb    | false => "All the new bees hatch out of the comb. As long as there's comb, there'll be more."
}

pub fn about_quality(town: Town, quality: Quality) -> Str {
  match town.sense_of(quality) {
    some(:safe | :dangerous) => """
      Rocks drop off the island and hit the top decks. Further down there are nine floors over your
      head, and the nets are just below. We put the babies at the very bottom.
      """
    some(:honest) => honest_custom(quality)
    some(:deceitful) => honest_custom(opposite(quality))
    none => "Some things are, and some aren't. I can't say we've ever made much of it."
  }
}

fn honest_custom(honest: Quality) -> Str {
  match honest {
    :warm => "Our coins are amber, and a real one is warm to the touch. A forger's glass is cold."
    :cold => "Real silver stays cold in the hand. A forger's tin turns warm at once."
    :wet =>
      "A contract is written in front of you, so the ink is wet. If it's dry, it's been swapped."
    :dry => "A decent merchant sells wool dry. A cheat wets it before it goes on the scales."
    :smooth =>
      "A real coin is smooth from a thousand hands. A forgery is still rough from the mold."
    :rough => "A real coin has a rough edge. One that's been clipped is filed smooth to hide it."
    :sweet => "If the milk is as new as the seller says, it's sweet. A liar's milk is sour."
    :sour => "Real medicine is sour. If it's sweet, you've been sold syrup."
    :down | :up => panic("height stands for safety in every town")
  }
}
