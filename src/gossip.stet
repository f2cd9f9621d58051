// What the player overhears. The scene shows what's going on, and the saying shows how it's put.
import random
import ./sayings { Point, Saying }
import ./topics { Idea }
import ./town { Town }
import ./trades { Role }
import ./winning { makes_spare_wish }

pub data Scene { setting: Text, saying: Saying }

pub fn Scene.text(self, town: Town) -> Text { "{@setting} \"{@saying.spoken(town)}\"" }

// Returns a town's scenes, shuffled. One part of each metaphor is left out, so that the player has
// to work it out from the literal things.
pub fn choose_scenes(town: Town, edit rng: random.Rng) -> List<Scene> {
  claim every scene in result { not makes_spare_wish(scene.saying.meaning()) }

  proof scenes_leave_spare_wishes()
  var unheard = List<Idea>()
  for metaphor in town.metaphors {
    unheard.push(metaphor.topic.idea(if rng.chance(0.5) { Role.origin } else { Role.store }))
  }

  var chosen = scenes.filter(scene => match scene.saying.point {
    :idea(_, _, idea) => town.metaphor_for(idea.topic) is not none and not unheard.has(idea)
    :sense(_) => true
  })

  prove every scene in chosen { not makes_spare_wish(scene.saying.meaning()) }
  rng.shuffle(edit chosen)
  chosen
}

proof fn scenes_leave_spare_wishes() {
  claim every scene in scenes { not makes_spare_wish(scene.saying.meaning()) }
}

fn new_scene(setting: Str, frame: Str, point: Point) -> Scene {
  Scene { setting, saying: Saying { frame, point } }
}

const scenes: List<Scene> = [
  new_scene(
    "A mother tucks her baby in, and checks the strap twice.",
    "There. All nice and _.",
    :sense(:safe),
  ),
  new_scene(
    "A boy is juggling knives on a rotten plank. His aunt covers her eyes.",
    "That child is so _!",
    :sense(:dangerous),
  ),
  new_scene(
    "A fishmonger runs after a customer who has overpaid. A bystander nods.",
    "She always was _, that one.",
    :sense(:honest),
  ),
  new_scene(
    "A card player is found to have five aces.",
    "Of all the _ tricks!",
    :sense(:deceitful),
  ),

  new_scene(
    "A clerk looks at the clock while a customer dithers.",
    "Must you _ like this?",
    :idea(:shrink, :mine, :time),
  ),
  new_scene(
    "A student begs for another hour to finish the exam.",
    "Couldn't you _ just a little?",
    :idea(:grow, :mine, :time),
  ),
  new_scene(
    "Two children hear the bedtime bell, and wish that it were still morning.",
    "If only we could _.",
    :idea(:grow, :ours, :today),
  ),
  new_scene(
    "A man who has queued since dawn sees the ticket window open.",
    "At last, they're going to _!",
    :idea(:end, :mine, :waiting),
  ),
  new_scene(
    "A fortune teller reads a girl's palm, and sees eighty more years.",
    "Marry a tall man, and he'll _.",
    :idea(:grow, :yours, :future),
  ),
  new_scene(
    "Two very old women are going through a box of school portraits.",
    "It does me good to _.",
    :idea(:share, :ours, :memories),
  ),

  new_scene(
    "Two girls link little fingers, and swear to be best friends.",
    "Nothing will ever _.",
    :idea(:end, :ours, :friendship),
  ),
  new_scene(
    "A man calls on an old schoolmate whom he has neglected.",
    "I've come to _.",
    :idea(:mend, :ours, :friendship),
  ),
  new_scene(
    "A widower finds somebody to sit with, as he does each afternoon.",
    "Kind of you to _.",
    :idea(:share, :yours, :company),
  ),
  new_scene(
    "Two sisters, who haven't spoken since spring, stiffly shake hands.",
    "Let's _.",
    :idea(:end, :ours, :quarrel),
  ),
  new_scene(
    "A family has just moved in, and a neighbor arrives with flowers.",
    "I thought I'd _.",
    :idea(:grow, :yours, :welcome),
  ),
  new_scene(
    "A woman catches her partner of twenty years reading her diary.",
    "That's how you _, you know.",
    :idea(:shrink, :mine, :trust),
  ),

  new_scene(
    "A father finds that his son has bought a ninth hat.",
    "Is this how you _?",
    :idea(:shrink, :ours, :money),
  ),
  new_scene(
    "A banker locks a customer's purse in the strongbox.",
    "We shall _ as if it were our own.",
    :idea(:keep, :yours, :money),
  ),
  new_scene(
    "A shopper reads the label on a cheese, and staggers.",
    "Eleven pence! You'll have to _.",
    :idea(:shrink, :yours, :prices),
  ),
  new_scene(
    "A tailor counts the last of what he owes into the bailiff's hand.",
    "And with that I _.",
    :idea(:end, :mine, :debt),
  ),
  new_scene(
    "A shipowner orders forty pairs of boots from an idle cobbler.",
    "That should _.",
    :idea(:grow, :yours, :work),
  ),
  new_scene(
    "A girl posts a penny into a china pig.",
    "Every week I _.",
    :idea(:grow, :mine, :savings),
  ),

  new_scene(
    "A bride and groom are beaming. A guest stands to make a toast.",
    "May the years _!",
    :idea(:grow, :yours, :happiness),
  ),
  new_scene(
    "A contented man sees a notorious grumbler coming.",
    "Here she comes to _.",
    :idea(:shrink, :mine, :happiness),
  ),
  new_scene(
    "Three porters are helpless over a joke. A fourth wants to hear it.",
    "Go on, _.",
    :idea(:share, :yours, :laughter),
  ),
  new_scene(
    "At a funeral, a neighbor takes the widow's hand.",
    "I wish I could _.",
    :idea(:shrink, :yours, :grief),
  ),
  new_scene(
    "A lookout sights a sail, and runs to tell a woman whose husband is missing.",
    "It may be nothing, but it should _.",
    :idea(:grow, :yours, :hope),
  ),
  new_scene(
    "A boy trembles before his first jump between decks. His sister steadies him.",
    "Breathe, and _.",
    :idea(:keep, :yours, :courage),
  ),

  new_scene(
    "A teacher rings the school bell.",
    "In you come, and I'll _.",
    :idea(:grow, :yours, :knowledge),
  ),
  new_scene(
    "An old scholar takes on a pupil.",
    "I mean to _ before I'm too old.",
    :idea(:share, :mine, :knowledge),
  ),
  new_scene(
    "The town crier clears his throat, as he does every morning.",
    "Oyez! Attend, and I'll _!",
    :idea(:share, :mine, :news),
  ),
  new_scene(
    "A lost postman is given three different sets of directions.",
    "You only _.",
    :idea(:grow, :mine, :confusion),
  ),
  new_scene(
    "A child asks why for the ninth time, and her father sighs. His mother scolds him.",
    "You mustn't _. It's how she learns.",
    :idea(:end, :unstated, :curiosity),
  ),
  new_scene(
    "Two conspirators stop whispering as you pass.",
    "Whatever happens, we must _.",
    :idea(:keep, :ours, :secrets),
  ),

  new_scene(
    "The doctor hands a bottle to a patient with spots.",
    "Two spoonfuls should _.",
    :idea(:mend, :yours, :health),
  ),
  new_scene(
    "A man goes out in the sleet with no coat. His wife calls after him.",
    "You'll _!",
    :idea(:shrink, :yours, :health),
  ),
  new_scene(
    "A porter opens his lunch, and sees that his mate has none.",
    "Here, you can _.",
    :idea(:share, :mine, :meals),
  ),
  new_scene(
    "A woman with a toothache hammers on the dentist's shutters.",
    "Please, just _!",
    :idea(:end, :mine, :pain),
  ),
  new_scene(
    "A man in a nightcap leans out to shout at a trombonist.",
    "Must you _ every night?",
    :idea(:shrink, :mine, :sleep),
  ),
  new_scene(
    "A wrestler is heaving an anvil over her head, again and again.",
    "It's how I _.",
    :idea(:grow, :mine, :strength),
  ),
]
