// Cuts a line's words into clauses, and finds the main verb of each.
import ./tokens { is_action_verb }
import ./vocabulary { Link, Word }

pub data Clause {
  link: Link = :pause,  // what joins it to the clause before
  words: List<Word> = [],
}

// Cuts at links, and where a new verb follows a finished image: "cut your knot to fill your spool".
pub fn split_clauses(words: [Word]) -> List<Clause> {
  var clauses = List<Clause>(), clause = Clause {}, so_far = Progress {}, is_in_noun_phrase = false
  for at, word in words {
    is_main_verb = is_action_verb(word) and not is_in_noun_phrase
    starts_anew = (so_far.has_image and (is_main_verb or word is :exchange))
      or (so_far.has_verb and so_far.has_noun and word is :intention)
      or so_far.is_before_afterthought(words, at)
    if word is :link(link) {
      clauses.push(replace(edit clause, Clause { link }))
      so_far = Progress {}
    } else if starts_anew {
      // In a bargain, what follows "for" is what the speaker wants.
      first = if word is :exchange { Word.desire } else { word }
      clauses.push(replace(edit clause, Clause { words: [first] }))
      so_far = Progress { has_verb: is_main_verb }
    } else {
      clause.words.push(word)
      so_far.add(word, is_in_noun_phrase)
    }

    is_in_noun_phrase = continues_noun_phrase(word, is_in_noun_phrase)
  }

  clauses.push(clause)
  clauses.filter(each_clause => not each_clause.words.is_empty())
}

// What a clause has had so far.
type Progress {
  has_verb: Bool = false,
  has_noun: Bool = false,
  has_image: Bool = false,      // A noun has followed a verb.
  has_predicate: Bool = false,  // as in "make your knot small" or "it's rough"
  has_helper: Bool = false,
  has_quality: Bool = false,
  has_auxiliary: Bool = false,  // such as "is" or "will"
}

fn Progress.add(edit self, word: Word, is_in_noun_phrase: Bool) {
  match word {
    :verb(_) | :give | :grab if not is_in_noun_phrase => @has_verb = true
    :noun(_) => {
      @has_noun = true
      @has_image = @has_image or @has_verb
    }
    :adjective(_) if @has_noun => @has_predicate = true
    :quality(_) | :listeners_quality(_) | :things_quality => {
      @has_quality = true
      @has_predicate = @has_predicate or (@has_auxiliary and not is_in_noun_phrase)
    }
    :helper(_) => @has_helper = true
    :copula | :intention => @has_auxiliary = true
    else => {}
  }
}

// Says whether the word here negates what follows it, and not the clause so far, as in "cut it
// without delay" and "it's rough not smooth". Nothing follows in "cut it no more".
fn Progress.is_before_afterthought(self, words: [Word], at: Size) -> Bool {
  is_whole = (@has_verb and @has_noun) or @has_predicate
  may_be_one = match words[at] {
    :negation => is_whole or (@has_quality and words.get(at + 1) == :article)
    :absence => is_whole or @has_quality or (@has_helper and @has_noun)
    else => false
  }

  may_be_one
    and words.get(at - 1) is not some(:copula | :intention)
    and words.get(at + 1) is not (none | some(:link(_) | :adjective(_) | :preposition | :absence))
}

// A verb in a noun phrase, as in "your broken rope" or "the water", only describes.
fn continues_noun_phrase(word: Word, was_in_one: Bool) -> Bool {
  match word {
    :article | :possessive(_) => true
    :verb(_) | :give | :grab | :adjective(_) | :unknown => was_in_one
    :quality(_) | :listeners_quality(_) | :things_quality => was_in_one
    else => false
  }
}

// Returns the position of the last verb that isn't in a noun phrase: "come and help to cut".
pub fn find_main_verb(words: [Word]) -> Size? {
  var found: Size? = none, is_in_noun_phrase = false
  for at, word in words {
    if is_action_verb(word) and not is_in_noun_phrase { found = at }
    is_in_noun_phrase = continues_noun_phrase(word, is_in_noun_phrase)
  }

  found
}
