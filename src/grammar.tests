import ./clauses { split_clauses }
import ./fixtures { brief, expect_images }
import ./game { said_in }
import ./trades { Thing }

test "a verb acts on its object, or else on its subject" {
  expect brief("Let me snip that wretched knot for you") == "end knot"
  expect brief("May your coil grow") == "grow yours coil"
  expect brief("My spark will melt your wax") == "shrink yours wax, mine spark"
  expect brief("With my coil I'll mend your rope") == "mend yours rope, mine coil"
  expect brief("Your knot will shrink in the oven") == "shrink yours knot, oven"
  expect brief("knot") == "knot"
}

test "a description doesn't displace the verb" {
  expect brief("I'll mend your poor broken pipe") == "mend yours pipe"
  expect brief("I'll cut your big knot") == "end yours knot"
  expect brief("May the rain fill your cistern") == "grow yours cistern"
  expect brief("I wish you a long rope") == "grow rope"
}

test "a part is read with its whole" {
  expect brief("I'll cut the knot from your rope") == "end yours knot"
  expect brief("I'll rid your rope of knots") == "end yours knot"
  expect brief("May your rope's knot loosen") == "shrink yours knot"
  expect brief("I'll cut your rope with my knot") == "end yours rope, mine knot"
}

test "several clauses" {
  expect brief("I'll sweep your crumbs if you open your crock")
    == "end yours crumb, share yours crock"
  expect brief("Cut your knot to fill your spool") == "end yours knot, grow yours spool"
  expect brief("I'll splice your coil and spool") == "mend yours coil, mend yours spool"
  expect brief("I'll cut and splice your rope") == "end yours rope, mend yours rope"
  expect brief("I'll ease your grief and share my rope") == "share mine rope"
  expect brief("May your knot shrink may your coil grow") == "shrink yours knot, grow yours coil"
  expect brief("Stay, I'll cut your knot") == "end yours knot"
  expect brief("At last, cut your knot") == "end yours knot"
  expect brief("cut the knot, cut the knot") == "end knot"
}

test "observations and pronouns" {
  expect brief("Your knot is big, but I'll cut it") == "sees grow yours knot, end yours knot"
  expect brief("Your knot grows. It will shrink.") == "sees grow yours knot, shrink yours knot"
  expect brief("Cut your knot, it will save you") == "end yours knot"
  expect brief("May your vine grow and your root wither") == "grow yours vine, shrink yours root"
  expect brief("May your vine grow, and your root be cut") == "grow yours vine, end yours root"
  expect brief("I'll mend your vine, and your root is weak")
    == "mend yours vine, sees shrink yours root"
  expect brief("I am cutting your rope") == "end yours rope"
}

test "a thing's owner may come after it" {
  thing = each(Thing.all)
  for owner in [Owner.mine, :yours, :ours] {
    for action in Action.all {
      expect_images("I'll {thing.verb(action)} that {thing.name} of {owner.name}", [
        :figure(thing, Event { action, owner }),
      ])
    }
  }
}

test "a puddle of mine isn't Hessa's pain" {
  page = said_in(12, :hessa, "I'll mop this puddle of mine")
  expect page.contains("- Image: my puddle, made smaller.")
  expect page.ends_with("None of it was what Hessa needed to hear.")
}

test "words in any order can be read" (words: List<Word>) {
  var context = Context {}
  for clause in split_clauses(words) {
    found = read_clause(clause, edit context)

    // No quality is ever dropped, since one may be an insult.
    for word in clause.words {
      if word is :quality(quality) | :listeners_quality(quality) {
        expect found.any(image => image is :quality(seen, _) and seen == quality)
      }
    }
  }
}
