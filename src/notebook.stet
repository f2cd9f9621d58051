// What the visitor has found out so far. It only holds what they've been shown.
import ./gossip { Scene }
import ./images { Image, Quality }
import ./layout { section }
import ./lessons { Lessons }
import ./phrasing { describe_role }
import ./town { Town }
import ./trades { Thing }

pub type Notebook {
  overheard: List<Scene> = [],
  asked_about: Set<Thing> = Set(),
  known_things: Set<Thing> = Set(),
  known_qualities: Set<Quality> = Set(),
}

pub fn Notebook.new() -> Notebook { Notebook {} }

pub fn Notebook.note_scene(edit self, scene: Scene) { _ = @overheard.push_unique(scene) }

pub fn Notebook.has_scene(self, scene: Scene) -> Bool { @overheard.has(scene) }

pub fn Notebook.note_answer(edit self, thing: Thing) { _ = @asked_about.add(thing) }

// Records that the player now knows what this image stands for.
pub fn Notebook.note_meaning(edit self, image: Image) {
  match image {
    :figure(thing, _) => _ = @known_things.add(thing)
    :quality(quality, _) => _ = @known_qualities.add(quality)
    :foreign(_) => {}
  }
}

pub fn Notebook.pages(self, town: Town, lessons: Lessons) -> List<Text> {
  overheard = @overheard.map(scene => "- {scene.text(town)}")
  literal = Thing.all
    .filter(thing => @asked_about.has(thing))
    .map(thing => "- {thing.name}: {describe_role(town.role_of(thing))}")
  things = Thing.all
    .filter(thing => @known_things.has(thing))
    .map(
      thing => "- {thing.name} = {town.idea_of(thing).map(idea => idea.noun) else "only itself"}"
    )
  qualities = Quality.all
    .filter(quality => @known_qualities.has(quality))
    .map(
      quality => "- {quality.name} = {town.sense_of(quality).map(sense => sense.name) else "only itself"}"
    )

  all = section("Overheard:", overheard)
    + section("Literal things:", literal)
    + section("Meanings you're sure of:", things + qualities)
    + lessons.glossary()
  if all.is_empty() {
    ["Your notebook is empty. Try `listen`, or `ask` about something."]
  } else {
    all
  }
}
