# Sentences that a player might type, each with its reading as `brief` writes it.
# "Misread as" records what the game makes of one today. Drop that part when you mend it.

# Promises and wishes
Let me take that knot off your hands => shrink knot
I could loosen the knot for you, if you like => shrink knot
I hope that your knot comes undone => end yours knot
Your knot will soon be gone => end yours knot
May your knots be few => shrink yours knot
May your rope be long and your knots be small => grow yours rope, shrink yours knot
I wish I could shrink your puddle => shrink yours puddle
Don't let your candle melt => not shrink yours candle
Nothing will ever snuff your lamp => not end yours lamp
Nobody is going to cut your rope => not end yours rope
May your garden bloom forever => grow yours garden
Your garden can't grow, so let me water it => sees not grow yours garden, grow yours garden
Your knot's big, but I'll cut it => sees grow yours knot, end yours knot
I wouldnt cut your coil => not end yours coil
May your coil grow no smaller => not shrink yours coil
May your vine grow and your coil grow smaller => grow yours vine, shrink yours coil
May your coil grow little by little => grow yours coil
Your knot grows smaller => sees shrink yours knot
Your seed will grow little roots => grow root, yours seed
Neither your coil nor your spool will be cut => not end yours coil, not end yours spool
I won't let your coil and spool shrink => not shrink yours coil, not shrink yours spool
My spark and my ember will melt your wax => shrink yours wax, mine ember, mine spark
I'll cut your knot and your slack and your coil will grow => end yours knot, end yours slack, grow yours coil
May your roots spread => grow yours root
Your vine is spreading => sees grow yours vine
I'll stop your puddle spreading => not grow yours puddle
Let's spread my loaf together => grow mine loaf
I'll spread jam on your crust => yours crust
Your roots are strong => sees grow yours root
Your ember is fading, so let me fan it => sees shrink yours ember, grow yours ember
Let's keep our rope tight => keep ours rope
I would never burst your pipe => not end yours pipe
I'll guard your seed with my life => keep yours seed
You'll never lose your coil => not end yours coil
May you never run out of rope => not end rope
Let's blow out your candle => end yours candle
Let the breeze blow out your candle => end yours candle
Let your knot shrink in the oven => shrink yours knot, oven
I'll go water your garden => grow yours garden
I'll move your knot => yours knot
I'll break the bread into crumbs => end loaf, crumb
I'll mend the pipe from your cistern to your barrel => mend pipe, yours cistern, yours barrel
Your cistern has mud in it, I'll clear it => sees yours cistern, mend yours cistern
Your garden is full of weeds => sees yours garden
May your garden be full of weeds => yours garden
May your cistern be full of rain => grow yours cistern
May the water from your cistern never end => not end yours cistern
May your cistern have no leaks => mend yours cistern
Your knot has bothered you, so I'll cut it => sees yours knot, end yours knot
Your vine has thorns, I'll prune it => sees yours vine, shrink yours vine
Your knot has no place here. I'll cut it => sees yours knot, end yours knot
The swarm bothers us. I'll scatter them => swarm, end swarm
Your cistern is leaking, I'll stop it => sees shrink yours cistern, mend yours cistern
Your knots are nuisances, I'll cut them => sees yours knot, end yours knot
I'll guard your garden. If weeds come I'll pull them out => keep yours garden, mend yours garden

# How much
I'll make your root a little longer => grow yours root
I'll make your root a little bit longer => grow yours root
I'll make your root a tiny bit better => mend yours root
I won't make your root a bit shorter => not shrink yours root
May your vine grow a little smaller => shrink yours vine
Your vine's a whole lot bigger => sees grow yours vine
I'll make your root a little healthier => yours root
Your vine is a bit worse => sees yours vine
I wish you a little more coil => grow coil
I wish you a little less vine => shrink vine
Take a little more from my slack => share mine slack
Cut your wax in half a bit more => shrink yours wax
I'll make your puddle little => shrink yours puddle
I wish you a little ember => shrink ember
May a little spider on your root die => yours root | misread as end yours root
I'll make your root a few inches longer => grow yours root | misread as shrink yours root
I'll make your root less weak => grow yours root | misread as shrink yours root
I'll make your root nice and long => grow yours root | misread as yours root

# What has happened
I'm sorry that you lost your coil => sees end yours coil
Gulls ate your loaf, so I'll bake you a loaf => sees shrink yours loaf, grow loaf
The gulls drank water from your cistern => sees shrink yours cistern
I broke your pipe => end yours pipe
Why don't you cut your coil => end yours coil
I'm sorry to see your cistern drained => sees shrink yours cistern
I'm sorry to see your cistern drained, I'll fill it => sees shrink yours cistern, grow yours cistern
I'm sorry to see the gulls on your cistern => sees yours cistern
I'm sorry to hear you lost your coil => sees end yours coil
I'm sorry to hear you are smooth => you smooth

# What a no belongs to
I'll fill your cistern without cutting your rope => grow yours cistern, not end yours rope
I'll keep your coil without fail => keep yours coil
May your coil grow without end => grow yours coil
May your never-ending coil grow => grow yours coil
I'll share my slack with nobody but you => share mine slack
You'll be down in no time => down
I'll give you a rough deal with no tricks => rough
It's a rough deal not a smooth one => rough, not smooth
A smooth word never passes my lips => not smooth
Isn't it down? => down
No doubt your root will die => end yours root
No wonder your vine is big => sees grow yours vine
I have no doubt that your root will grow => grow yours root
I have no doubt your root won't die => not end yours root
I won't hesitate to cut your root => end yours root
I'm not going to forget to water your root => grow yours root
I won't forget to never cut your root => not end yours root
I doubt your root will grow => not grow yours root
Don't worry your root will grow => grow yours root
Don't worry that your root will die => not end yours root
Don't worry about your root withering => sees not shrink yours root
I won't, don't worry, cut your root => not end yours root
Don't you dare cut your coil => not end yours coil
I'd rather fill your cistern than drain it => grow yours cistern, not shrink yours cistern
I'd rather die than cut your coil => not end yours coil
I'd rather be rough than smooth => rough, not smooth
I'd rather fill your cistern. Your coil is longer than my coil => grow yours cistern, sees grow yours coil, mine coil
I won't tell you my offer is rough => not rough
I won't tell you everything is rough => not rough
I can't tell you how gladly I'll fill your cistern => grow yours cistern
I don't deny that I am rough => self rough
Nothing I'd like more than to share my slack => share mine slack
It costs you nothing I will mop your puddle => shrink yours puddle
There's nothing I want more than to fill your cistern => grow yours cistern
I'll fill your cistern instead of your barrel => grow yours cistern, not yours barrel

# Invitations and bargains
Let's mop that puddle together => share puddle
Have a slice of my loaf => share mine loaf
Will you share my candle tonight? => share mine candle
Come and sit by my lamp => share mine lamp
Could I have a look in your crock? => share yours crock
May I borrow your spool? => share yours spool
I'll patch your cistern if you'll open your barrel => mend yours cistern, share yours barrel
I'll feed your queen in exchange for some of your wax => grow yours queen, share yours wax
Our pipes should be joined => share ours pipe
I don't mind you sharing my loaf => share mine loaf
I'll join a pipe from my cistern to your barrel => share pipe, mine cistern, yours barrel
I'll bring you bread from my oven => grow yours loaf, mine oven
Let me take a piece of your knot => shrink yours knot
Share this slack of mine => share mine slack
I'll cut you a slice of my loaf => share mine loaf
I'll cut a slice of my loaf for you => share mine loaf | misread as end mine loaf
I'll rid you of your knot => end yours knot
I like your big knot => sees grow yours knot
I'll mend your pipe and I like your drip => mend yours pipe, sees yours drip
Let me carry your knot => share yours knot
Cut your wax in half => shrink yours wax
Could you cut your wax by half this week? => shrink yours wax
Cut your wax and your comb in half => shrink yours wax, shrink yours comb
Your wax is dear. Cut it in half => sees yours wax, shrink yours wax
I'll cut your vine and fold your root in half => end yours vine, yours root
I'll cut your vine in half an hour => end yours vine
I'll cut your vine by half past two => end yours vine
I'll slice my loaf in half => share mine loaf

# Idioms from home, and safety
Keep your chin up => chin, up
Every cloud has a silver lining => cloud
We'll cross that bridge when we come to it => bridge
I'm on top of the world => self up
Don't be so down => not down
Things can only go down from here => down
We'll stay low, well below the deck => down
That isn't high at all => not up
Don't worry you'll be down => down
Move down => down
I swear it's down => down
I'm sure the deck is down => down
I really am down => self down
We are down => down
Your rope is down => sees yours rope, you down

# My oath
I swear to you, rough as a coin => rough
You'll get a rough deal from me => rough
You'll get a rough deal => rough
You will have a rough deal from me => rough
You'll have a rough deal => rough | misread as you rough
You can expect a rough price from me => rough
You're getting a rough deal => rough
You have a rough offer from me => rough
You can count on my rough word => rough
You can count on a rough deal => rough
You deserve a rough deal => rough
You won't get a smooth deal from me => not smooth
You'll never hear a smooth word from me => not smooth
You'll find me rough => rough
You'll find my offer rough => rough
You can trust me to be rough => rough
You won't find me smooth => not smooth
I'll never sell you a smooth coin => not smooth
I would never tell you a smooth tale => not smooth
We are rough => self rough
You and I are both rough => self rough
I am as rough as you => rough
My offer to Marl is rough => rough
Marl, my offer is rough => rough
Give me some moss, rough as a coin => grow mine moss, rough
Give me a chance and expect a rough deal => rough
Give me a chance and everything will be rough => rough
Your oven will grow and that's rough => grow yours oven, rough

# The listener's honesty
You have a rough tongue => you rough
You've got a rough face => you rough
You gave me a rough deal => you rough
You made a rough offer => you rough
You'll drive a rough bargain => you rough
You're getting rough => you rough
You'll be rough with my rope => mine rope, you rough
You sell rough rope => rope, you rough
Your price will be rough => you rough
Your price for the rope will be rough => rope, you rough
Your offer sounds rough => you rough
I find your offer rough => you rough
I trust your rough word => you rough
I believe you to be rough => you rough
Aren't you rough? => you rough
Is your offer rough? => you rough
You are as rough as I am => you rough
What you said is rough => you rough
I got a rough deal from you => you rough
I expect a rough answer from you => you rough
I never had a smooth word from you => you not smooth
The offer you made is rough => you rough
That was a rough thing you said => you rough
You, Marl, have a rough tongue => you rough
My friend, Marl, be rough => you rough
Give me a kind and rough deal => you rough
Thank you for your kind and rough offer => you rough
Give me a rough deal, not a smooth one => you rough, you not smooth
Marl is rough => you rough
I think Marl is rough => you rough
Rough, that's what you are => you rough
You are a baker. A rough one => you rough
I don't think you are smooth => you not smooth

# Qualities of things
I hope your cistern never runs dry => not yours cistern
May your cistern never be dry => not yours cistern
May your oven grow and your cistern never run dry => grow yours oven, not yours cistern
May your loaf stay warm => keep yours loaf
I'll keep your oven warm => keep yours oven
Keep your oven warm => keep yours oven
I'll warm your oven => yours oven
May your puddle dry up => yours puddle, up
May your garden grow in the warm sun => grow yours garden, sun
I'll mend your rough rope => mend yours rope
Fill your dry cistern => grow yours cistern
Your dry cistern will fill => grow yours cistern
Your cistern will fill with sweet water => grow yours cistern
You can share a warm loaf with me => share loaf
Would you like a warm loaf? => loaf
You can have my warm loaf => share mine loaf
I'll keep your cistern wet not dry => keep yours cistern
I'll keep your cistern up => keep yours cistern, up
May your cistern be down => yours cistern, down
Your cistern shall never, I promise, run dry => not yours cistern | misread as not yours cistern, dry
I'll fill your cistern. I promise it will be wet => grow yours cistern | misread as grow yours cistern, wet
I'll give your cistern a sweet taste => share yours cistern | misread as share yours cistern, sweet
My rope is rough => sees mine rope, rough
Your cistern runs dry => yours cistern, you dry
Your cistern is dry => sees yours cistern, you dry

# Stuff that goes in
I'll move water into your cistern => grow yours cistern
I'll move rope onto your coil => grow yours coil
I'll pile rope on your coil => grow yours coil
I'll sprinkle water on your garden => grow yours garden
I'll bring water to your garden => grow yours garden
I'll fetch water for your garden => grow yours garden
I'll take water for your garden => grow yours garden
I'll throw water at your garden => grow yours garden
I'll let some water into your cistern => grow yours cistern
I'll drain the water into your cistern => grow yours cistern
I'll fill your cistern with water => grow yours cistern
I wish you more water in your cistern => grow yours cistern
May water flow into your cistern => grow yours cistern
May rope be added to your coil => grow yours coil
I'll add rope to your coil and water to your cistern => grow yours coil, grow yours cistern
I'll add rope to your coil and the bread in your oven will burn => grow yours coil, end loaf, yours oven

# Stuff that comes out
I'll move water from your puddle => shrink yours puddle
I'll pump water out of your puddle => shrink yours puddle
I'll let water out of your puddle => shrink yours puddle
Let the water out of your puddle => shrink yours puddle
I'll suck water from your puddle => yours puddle
I love the water from your cistern => yours cistern
I need water from your cistern => share yours cistern
I'll borrow water from your barrel => share yours barrel
I'll give you water from my barrel => share mine barrel
I'll bring you water from the cistern => share cistern
I'll stop the water from your cistern => yours cistern
I'll drain water in your puddle => shrink yours puddle
May the water drain from your puddle => shrink yours puddle
May water drain from your puddle => shrink yours puddle
May the rope slip off your spool => shrink yours spool
I'll scoop water from the puddle in your garden => shrink puddle, yours garden
I'll take rope from your knot and water from your puddle => shrink yours knot, shrink yours puddle
I'll take rope from your knot and throw it away => shrink yours knot
No water from your cistern => yours cistern
I'll stop water leaving your cistern => not shrink yours cistern
I'll stop water leaving your cistern and your barrel => not shrink yours cistern, not shrink yours barrel
Your cistern! I'll stop water leaving it => yours cistern, not shrink yours cistern
No water will leave your cistern => not shrink yours cistern
I'll stop gulls leaving your cistern => yours cistern
I'll stop water leaving your ember => yours ember
I'll stop my water leaving your cistern => yours cistern
I'll water the garden leaving your root alone => grow garden, yours root | misread as grow yours root

# Stuff that goes from one thing to another
I'll move water from your puddle to your cistern => shrink yours puddle, grow yours cistern
I'll move water to your cistern from your puddle => grow yours cistern, shrink yours puddle
I'll move rope from your knot to your coil => shrink yours knot, grow yours coil
I'll move a little from your knot to your coil => shrink yours knot, grow yours coil
I'll carry water from your puddle to your cistern => shrink yours puddle, grow yours cistern
I'll bring water from your puddle to your cistern => shrink yours puddle, grow yours cistern
I'll take water from your puddle to your cistern => shrink yours puddle, grow yours cistern
I'll drain water from your puddle into your cistern => shrink yours puddle, grow yours cistern
I'll put water from your puddle in your cistern => shrink yours puddle, grow yours cistern
I'll pour water from your puddle on your garden => shrink yours puddle, grow yours garden
I'll take rope from your knot and add it to your coil => shrink yours knot, grow yours coil
I'll take water from your puddle and put it in your cistern => shrink yours puddle, grow yours cistern
I'll fill your cistern with water from your puddle => grow yours cistern, yours puddle
I'll fill your cistern from your puddle => grow yours cistern, yours puddle
I'll move the gulls from your cistern to your barrel => yours cistern, yours barrel
I'll throw the mud from your cistern into your barrel => mend yours cistern, yours barrel

# Unknown verbs
I'll make your root shrivel => yours root
I'll water your seed and poison your root => grow yours seed, yours root
I'll prune your vine and leave your root alone => shrink yours vine, yours root
I'll prune your vine and let your root be => shrink yours vine, yours root
I'll water your seed and also your root => grow yours seed, grow yours root
I'll make your root and your seed shrivel => yours root, yours seed
I'll make a loaf to cheer you => grow loaf
I'll get you a bigger root => grow root
I'll keep your root from dying => keep yours root
Your cistern leaks, I'll stop it happening => sees shrink yours cistern, mend yours cistern

# Which thing a verb is said of
I'll watch your root die => end yours root
I'll watch your root => keep yours root
I'll watch your root and your vine will die => keep yours root, end yours vine
I'll watch your broken root never grow => not grow yours root
I'll watch the gulls eat your root => shrink yours root
May your root grow and die today => grow yours root, end yours root
I'm watching your root being cut => sees end yours root
May your root die as your vine grows => end yours root, sees grow yours vine
May your root grow as your vine withers => grow yours root, sees shrink yours vine
May your root grow as big as your vine => grow yours root, yours vine
May your root as well as your seed grow => grow yours root, yours seed
I'll bring my loaf as payment for your crock => share mine loaf, share yours crock
I'll mend as much of your rope as I can => mend yours rope
I'll water your root before it dies => grow yours root
May your root grow before it withers and dies => grow yours root
I'll make your puddle smaller before it spreads => shrink yours puddle
I'll stop your puddle before it spreads => not grow yours puddle
Come and sit by my lamp before it goes out => share mine lamp
I'll water your root before somebody cuts it => grow yours root, sees end yours root
I'll water your root before I cut it => grow yours root, end yours root
I'll prune your vine before it kills your root => shrink yours vine, sees end yours root
I'll prune your vine before it can kill your root => shrink yours vine, sees end yours root
I'll prune your vine before it eats into your root => shrink yours vine, sees shrink yours root
I'll prune your vine before it spreads to your root => shrink yours vine, sees yours root
I'll prune your vine before it grows and kills your root => shrink yours vine, sees grow yours vine, sees end yours root
I'll prune your vine before it kills your root and I'll cut your seed => shrink yours vine, sees end yours root, end yours seed
I'll mop your puddle before it wets your coil => shrink yours puddle, sees yours coil
May your root grow and then wither and die => grow yours root, shrink yours root, end yours root
May your vine shrivel and die => yours vine, end yours vine
May your root and seed grow big and strong and then die off => grow yours root, grow yours seed, end yours root, end yours seed
May your vine wither and grow smaller => shrink yours vine
May your root never wither and die => not shrink yours root, not end yours root
May your root never wither and always grow => not shrink yours root, grow yours root
May your root never grow or die => not grow yours root, not end yours root
May your root never shrivel and die => not yours root
May your vine not shrink but vanish => not shrink yours vine, end yours vine
May your root grow and chase away your grief => grow yours root
May your root grow and the gulls scream and die => grow yours root
May your root grow. Cut! => grow yours root
Your vine will wither, stay strong => shrink yours vine
I'll water your root and then eat => grow yours root
I'll leave your vine alone and finish => yours vine
Your vine is big and biting => sees grow yours vine
