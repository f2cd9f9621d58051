// Cuts a line into lower-case words and punctuation marks. It spells out contractions, and rewords
// set phrases that would mislead if they were read a word at a time.
import unicode
import ./forms { is_non_verb }
import ./vocabulary { is_root_word }

const marks = ".,;:!?—–…"

// Contractions that are often typed with no apostrophe, and aren't then some other word.
const contractions = """
  ain't aren't can't couldn't didn't doesn't don't hadn't hasn't haven't isn't mustn't needn't
  shan't shouldn't wasn't weren't won't wouldn't i'm i've let's that's you'd you'll you're you've
  """

const apostrophes: Map<Text, Text> =
  Map.of(contractions.words().list(), word => (word.replace("'", ""), "{word}"))

// These are read as they stand, so that the set phrase "do not worry" isn't dropped from them. They
// do deny something, since what I'm not to worry about won't happen.
const kept_phrases: List<Text> = ["i do not worry", "do not worry about"]

// Each has what's read in its place. The first one that fits is used.
const set_phrases: List<(Text, Text)> = [
  // These deny too, so they come before the plain "do not worry".
  ("do not worry that your", "deny your"),
  ("do not worry that my", "deny my"),
  ("do not worry that the", "deny the"),
  ("do not worry that i", "deny i"),
  ("do not worry that you", "deny you"),
  ("do not worry that it", "deny it"),

  // These negate nothing.
  ("no doubt", ""),
  ("have no doubt", ""),
  ("i have no doubt", ""),
  ("i've no doubt", ""),
  ("we have no doubt", ""),
  ("we've no doubt", ""),
  ("there is no doubt", ""),
  ("there's no doubt", ""),
  ("without doubt", ""),
  ("without a doubt", ""),
  ("do not doubt", ""),
  ("i do not doubt", ""),
  ("never doubt", ""),
  ("no wonder", ""),
  ("it is no wonder", ""),
  ("do not worry", ""),
  ("can not wait", "want"),
  ("would not it", "would it"),
  ("am i not", "am i"),
  ("not only", ""),
  ("not just", ""),
  ("nothing but", ""),
  ("nobody but", ""),
  ("nothing if not", ""),
  ("nothing more than", ""),
  ("nothing better than", ""),
  ("like never before", ""),
  ("as never before", ""),
  ("never ending", "endless"),

  // These negate what came before them, unlike "at no cost".
  ("no further", "no more"),
  ("no longer", "no more"),
  ("no one", "nobody"),
  ("never again", "never"),
  ("never ever", "never"),
  ("at no time", "never"),
  ("on no account", "never"),
  ("under no circumstances", "never"),

  // These negate what follows them, unlike "never fear I'll".
  ("not think", "deny"),
  ("not believe", "deny"),
  ("not suppose", "deny"),
  ("not say", "deny"),
  ("can not say", "deny"),
  ("never said", "deny"),
  ("not tell you", "deny"),
  ("i doubt", "i deny"),
  ("nothing i do", "nothing"),
  ("nothing you do", "nothing"),
  ("nothing i say", "nothing"),
  ("nothing you say", "nothing"),
  ("nobody i know", "nobody"),
  ("nobody you know", "nobody"),
  ("refuse to", "will not"),
  ("would hate to", "would not"),
  ("do not you dare", "you must not"),
  ("do not you ever dare", "you must not"),
  ("instead of", ", not"),
  ("rather than", ", not"),

  // These don't say what happens to a thing.
  ("little by little", ""),
  ("at last", ""),
  ("at long last", ""),
  ("in half a", "in a"),
  ("in half an", "in an"),
  ("in half the", "in the"),

  // These include the listener.
  ("you and i are", "we are"),
  ("both of us are", "we are"),
  ("all of us are", "we are"),

  // These invite.
  ("feel free to take", "please take"),
  ("are welcome to take", "may take"),

  // What can't happen is observed, and not wished.
  ("can not", "does not"),
  ("could not", "did not"),

  // So is what I'm sorry to see.
  ("sorry to see", "sorry. there is"),
  ("sorry to hear", "sorry. there is"),
  ("sorry to find", "sorry. there is"),
  ("sorry to learn", "sorry. there is"),
  ("sad to see", "sad. there is"),
  ("sad to hear", "sad. there is"),
  ("sad to find", "sad. there is"),
  ("sad to learn", "sad. there is"),
]

data Rewording { from: List<Text>, to: List<Text> }

fn all_rewordings() -> List<Rewording> {
  kept_phrases.map(phrase => Rewording { from: split_words(phrase), to: split_words(phrase) })
    + set_phrases.map(((from, to)) => Rewording { from: split_words(from), to: split_words(to) })
}

// These are listed by their first word.
const rewordings: Map<Text, List<Rewording>> = all_rewordings().group_by(phrase => phrase.from[0])

// Says whether `spell_out` ever looks for this word or writes it. Such a word can't be taught, even
// if it has no meaning of its own.
pub fn is_used_by_spelling(word: Str) -> Bool {
  phrase_words.has(word)
    or word is "rather" | "sooner" | "than"
    or is_listed_comparison(word)
    or is_holding_back(word)
    or may_follow_denial(word)
    or expand(word) != [word]
}

const phrase_words: Set<Text> = Set.of(all_rewordings().flat_map(phrase => phrase.from + phrase.to))

pub fn spell_out(line: Str) -> List<Text> {
  words = drop_degrees(split_words(line))
  var spellings = List<Text>(), at = 0
  while at < words.size {
    if rewordings.get(words[at]) is some(phrases)
        and phrases.first_where(phrase => words[at..].starts_with(phrase.from)) is some(phrase) {
      spellings.extend(phrase.to)
      at += phrase.from.size
    } else {
      spellings.push(words[at])
      at += 1
    }
  }

  negate_alternatives(drop_denied_delays(spellings))
}

// Before a comparison, these only say how much.
const degrees: List<List<Text>> = [
  ["a", "little"],
  ["a", "bit"],
  ["a", "little", "bit"],
  ["a", "tiny", "bit"],
  ["a", "whole", "lot"],
]

// Makes "a little longer" "longer".
fn drop_degrees(words: [Text]) -> List<Text> {
  var spellings = List<Text>()
  for word in words {
    while find_degree(spellings) is some(start) and is_comparison(word) {
      spellings.truncate(start)
    }

    spellings.push(word)
  }

  spellings
}

// If the words end as "a little" does, returns where that begins.
fn find_degree(words: [Text]) -> Size? {
  degree = try degrees.first_where(phrase => words.last_items(phrase.size) == phrase)
  words.size - degree.size
}

// An unknown word such as "healthier" is taken for one, but not "water" or "after".
fn is_comparison(word: Str) -> Bool {
  is_listed_comparison(word)
    or (word.ends_with("er") and not is_root_word(word) and not is_non_verb(word))
}

// The rule for -er misses these. Three don't end in it, and the vocabulary has "better", "lighter"
// and "lower" as words of their own, as it has "water".
fn is_listed_comparison(word: Str) -> Bool {
  word is "more" | "less" | "worse" | "better" | "lighter" | "lower"
}

// Makes "I will not hesitate to cut" "I will cut", and "do not forget to be" "be".
fn drop_denied_delays(words: [Text]) -> List<Text> {
  var spellings = List<Text>()
  for word in words {
    if word == "to" and find_denied_delay(spellings) is some(start) {
      spellings.truncate(start)
    } else {
      spellings.push(word)
    }
  }

  spellings
}

// If the words end as "do not ever forget" does, returns where that begins.
fn find_denied_delay(words: [Text]) -> Size? {
  if not is_holding_back(try words.last()) { return none }

  at = try words[..words.size - 1].find_last_where(word => not may_follow_denial(word))
  if words[at] is not ("not" | "never" | "nobody") { return none }
  if at > 0 and words[at - 1] is "do" | "does" | "did" { at - 1 } else { at }
}

fn is_holding_back(word: Str) -> Bool {
  word is "hesitate" | "hesitates" | "hesitated" | "forget" | "forgets" | "forgot"
}

fn may_follow_denial(word: Str) -> Bool {
  word is "ever" | "even" | "once" | "going" | "to" | "you" | "will" | "would"
}

// Makes "than" negate what follows it, in "I would rather fill it than drain it".
fn negate_alternatives(words: [Text]) -> List<Text> {
  var spellings = List<Text>(), has_would = false, is_choosing = false
  for word in words {
    if is_choosing and word == "than" {
      spellings.extend([",", "not"])
    } else {
      spellings.push(word)
    }

    match word {
      "would" => has_would = true
      "rather" | "sooner" => is_choosing = has_would
      "than" | "." | ";" | "!" | "?" => {
        has_would = false
        is_choosing = false
      }
      else => {}
    }
  }

  spellings
}

fn split_words(line: Str) -> List<Text> {
  var spellings = List<Text>(), word = ""
  for char in unicode.lower(line).replace("--", "—").replace("- ", "—").chars {
    if is_in_word(char) {
      word.push_char(straightened(char))
    } else {
      spellings.append(expand(word))
      word.clear()
      if marks.chars.has(char) { spellings.push("{char}") }
    }
  }

  spellings.append(expand(word))
  spellings
}

fn is_in_word(char: Char) -> Bool { char is '\'' | '’' or unicode.is_letter(char) }

fn straightened(char: Char) -> Char {
  if char == '’' { '\'' } else { char }
}

// Cuts a line into its words and what's between them, in lower case, and drops nothing.
pub fn split_pieces(line: Str) -> List<Text> {
  var pieces = List<Text>(), piece = "", is_word = false
  for char in unicode.lower(line).chars {
    if is_in_word(char) != is_word {
      pieces.push(replace(edit piece, ""))
      is_word = not is_word
    }

    piece.push_char(straightened(char))
  }

  pieces.push(piece)
  pieces
}

// Returns the word that a piece begins with, which is "swab" for "swab's" and "do" for "don't".
pub fn first_word(piece: Str) -> Text { expand(piece).first() else "" }

// Returns the words in one spelling, which is two for a contraction.
fn expand(quoted: Str) -> List<Text> {
  typed = quoted.trim_chars("'")
  spelling = if apostrophes.get(typed) is some(full) { full[..] } else { typed }
  if spelling.is_empty() { return [] }
  if spelling == "cannot" { return ["can", "not"] }
  if spelling.strip_suffix("n't") is some(stem) { return [auxiliary(stem), "not"] }

  (base, some(ending)) = spelling.cut('\'') else return [spelling]
  match (base, ending) {
    (_, "ll") => [base, "will"]
    (_, "d") => [base, "would"]
    (_, "m") => [base, "am"]
    (_, "re") => [base, "are"]
    (_, "ve") => [base, auxiliary("have")]
    ("let", "s") => ["let", "us"]
    ("it" | "that" | "this", "s") => [base, "is"]
    (_, "s") => [base, "'s"]  // What this is depends on the words that follow.
    else => [base]
  }
}

fn auxiliary(stem: Str) -> Str {
  match stem {
    "wo" => "will"
    "ca" => "can"
    "sha" => "shall"
    "ai" => "is"
    "have" => "has"  // The vocabulary's "have" asks for something, as in "let me have".
    else => stem
  }
}

expect spell_out("I’ll CUT 'it', wont I?")
  == ["i", "will", "cut", "it", ",", "will", "not", "i", "?"]

expect spell_out(" 12 '' ") == []
