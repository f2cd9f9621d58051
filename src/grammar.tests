import ./clauses { split_clauses }
import ./fixtures { brief }
import ./reader { find_images }
import ./tokens { is_noun_or_water }
import ./vocabulary { read_tokens }
import ./wishes { mark_wishes }

test "a verb acts on its object, or else on its subject" {
  expect brief("Let me snip that wretched knot for you") == "end knot"
  expect brief("May your coil grow") == "grow yours coil"
  expect brief("My spark will melt your wax") == "shrink yours wax, mine spark"
  expect brief("With my coil I'll mend your rope") == "mend yours rope, mine coil"
  expect brief("Your knot will shrink in the oven") == "shrink yours knot, oven"
  expect brief("knot") == "knot"
}

test "a description doesn't displace the verb" {
  expect brief("I'll mend your poor broken pipe") == "mend yours pipe"
  expect brief("I'll cut your big knot") == "end yours knot"
  expect brief("May the rain fill your cistern") == "grow yours cistern"
  expect brief("I wish you a long rope") == "grow rope"
}

test "a part is read with its whole" {
  expect brief("I'll cut the knot from your rope") == "end yours knot"
  expect brief("I'll rid your rope of knots") == "end yours knot"
  expect brief("May your rope's knot loosen") == "shrink yours knot"
  expect brief("I'll cut your rope with my knot") == "end yours rope, mine knot"
}

test "several clauses" {
  expect brief("I'll sweep your crumbs if you open your crock")
    == "end yours crumb, share yours crock"
  expect brief("Cut your knot to fill your spool") == "end yours knot, grow yours spool"
  expect brief("I'll splice your coil and spool") == "mend yours coil, mend yours spool"
  expect brief("I'll cut and splice your rope") == "end yours rope, mend yours rope"
  expect brief("I'll ease your grief and share my rope") == "share mine rope"
  expect brief("May your knot shrink may your coil grow") == "shrink yours knot, grow yours coil"
  expect brief("Stay, I'll cut your knot") == "end yours knot"
  expect brief("At last, cut your knot") == "end yours knot"
  expect brief("cut the knot, cut the knot") == "end knot"
}

test "observations and pronouns" {
  expect brief("Your knot is big, but I'll cut it") == "sees grow yours knot, end yours knot"
  expect brief("Your knot grows. It will shrink.") == "sees grow yours knot, shrink yours knot"
  expect brief("Cut your knot, it will save you") == "end yours knot"
  expect brief("May your vine grow and your root wither") == "grow yours vine, shrink yours root"
  expect brief("May your vine grow, and your root be cut") == "grow yours vine, end yours root"
  expect brief("I'll mend your vine, and your root is weak")
    == "mend yours vine, sees shrink yours root"
  expect brief("I am cutting your rope") == "end yours rope"
}

test "the visitor's own idioms are pictured literally" {
  expect brief("I'm feeling down") == "self down"
  expect brief("Cheer up!") == "up"
  expect brief("I won't let you down") == "not down"
  expect brief("Let's break the ice") == "ice"
  expect brief("A warm welcome") == "warm"
}

test "words in any order can be read" (words: List<Word>) {
  var context = Context {}
  for clause in split_clauses(words) {
    found = read_clause(clause, edit context)

    // No quality is ever dropped, since one may be an insult.
    for word in clause.words {
      if word is :quality(quality) | :listeners_quality(quality) {
        expect found.any(image => image is :quality(seen, _) and seen == quality)
      }
    }
  }
}

test "any text can be read" (line: Text) {
  found = find_images(line)
  expect Set.of(found).size == found.size
}

// One word of each sort that the reading of objects and persons turns on.
const sample_words: List<Text> = [
  "put", "pour", "cut", "take", "stop", "make", "end", "scare", "rope", "coil", "water", "little",
  "drop", "leak", "mud", "gulls", "the", "your", "my", "you", "I'll", "are", "isn't", "so", "rough",
  "down", "to", "in", "from", "off", "of", "with", "for", "and", "it", "there", ".",
]

test "no quality is lost as a line is reworded, unless it's wished on a thing" (choices: List<u8>) {
  line = choices.map(choice => sample_words[Int(choice) % sample_words.size]).join(" ")
  for sentence in [line, "I'll throw {line} on your ember", "I'll add {line} rope to your coil"] {
    found = find_images(sentence)
    has_thing = read_tokens(sentence).any(is_noun_or_water)
    for token in mark_wishes(read_tokens(sentence)) {
      if token.word is :quality(quality)
          and (quality == :down or not (has_thing and token.is_wished)) {
        expect found.any(image => image is :quality(seen, _) and seen == quality)
      }
    }
  }
}
