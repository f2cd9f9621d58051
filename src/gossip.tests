import ./fixtures { misheard, sample_town, town_from_seed }
import ./topics { Topic }

test "in any town, each saying is heard as its point and nothing else" {
  for scene in scenes { expect misheard(scene.saying) == [] }
}

test "one scene is worded by each town's metaphor" {
  sisters =
    scenes.first_where(scene => scene.setting.starts_with("Two sisters")) else panic("no sisters")
  expect sisters.text(sample_town()).ends_with(`shake hands. "Let's empty our puddle."`)
}

test "all but one part of each metaphor can be overheard" (seed: Int) {
  town = town_from_seed(seed)
  var rng = random.new(seed)
  chosen = choose_scenes(town, edit rng)
  ideas = Set.of(chosen.filter_map(scene => if scene.saying.point is :idea(_, _, idea) {
    idea
  } else {
    none
  }))

  for topic in Topic.all {
    expect ideas.count(idea => idea.topic == topic)
      == if town.metaphor_for(topic) is none { 0 } else { 4 }
  }

  expect chosen.count(scene => scene.saying.topic() is none) == 4
}
