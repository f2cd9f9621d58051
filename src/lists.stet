// Joins the things of a subject such as "your coil and spool", so that one verb serves them all.
import ./images { Owner }
import ./vocabulary { Word }

// How much of a subject a clause has had, if it has had nothing else.
type Stage =
  | opening  // "I hope", or "may"
  | owned    // "may your poor"
  | named    // "may your poor coil"
  | other

// Makes each thing after the first one word, with its link: "and your spool" becomes :listed.
pub fn join_subjects(words: [Word]) -> List<Word> {
  var joined = List<Word>(), stage = Stage.opening, at = 0
  while at < words.size {
    if stage == :named and read_item(words[at..]) is some((item, size)) {
      joined.push(item)
      at += size
    } else {
      stage = next_stage(stage, joined.last(), words[at])
      joined.push(words[at])
      at += 1
    }
  }

  joined
}

table next_stage(stage: Stage, before: Word?, word: Word) -> Stage {
  // The list of objects goes on in "cut your knot and your slack".
  _                  | some(:noun(_)) | :link(:also | :either)              => :other
  _                  | _              | :link(_)                            => :opening
  :opening           | _              | :speaker or :intention or :negation => :opening
  :opening or :owned | _              | :article or :possessive(_)          => :owned
  :owned             | _              | :adjective(_) or :unknown           => :owned
  :opening or :owned | _              | :noun(_)                            => :named
  _                  | _              | _                                   => :other
}

// If the words begin as "and your old spool" does, returns that as one word, and its size.
fn read_item(words: [Word]) -> (Word, Size)? {
  start = try words.find_where(word => word is not :link(:also | :either))
  if start == 0 { return none }

  has_determiner = words[start] is :article | :possessive(_)
  noun_at = if has_determiner {
    start + 1 + (try words[start + 1..].find_where(word => word != :unknown))
  } else {
    start
  }

  :noun(noun) = words[noun_at] else return none
  owner: Owner = if words[start] is :possessive(whose) { whose } else { :unstated }
  (:listed(noun, owner), noun_at + 1)
}
