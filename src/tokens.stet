// The questions about one token that the reader's steps share. Those that take a `Token?` are asked
// of a neighbor, which is none at either end of the line.
import ./trades { Thing }
import ./vocabulary { Token, Word }

pub fn is_determiner(token: Token?) -> Bool { token?.word is some(:article | :possessive(_)) }

// Says whether a clause stops here, at a link or at either end of the line.
pub fn is_clause_edge(token: Token?) -> Bool { token?.word is none | some(:link(_)) }

pub fn is_preposition(token: Token) -> Bool {
  token.cue is some(:into | :within | :out_of) or token.word == :preposition
}

pub fn is_particle(token: Token) -> Bool { token.cue == :out_of and token.word != :source }

// "So" is the only link that's also a filler, since it may begin a clause or only say how much.
pub fn is_so(token: Token) -> Bool { token.word is :link(_) and token.cue == :filler }

// "To" is the only intention that also leads into a place, as it does in "to your coil".
pub fn is_to(token: Token) -> Bool { token.word == :intention and token.cue == :into }

// Says whether this is a word such as "will", "may" or "hope". A bare "to" sets no mood.
pub inline fn is_modal(token: Token) -> Bool { token.word == :intention and not is_to(token) }

// This leaves out "so", which may begin a clause.
pub fn is_adverb(token: Token) -> Bool {
  (token.cue == :filler or token.form is :with_ly | :adverb)
    and (token.word is :unknown | :plain(_) or is_quality(token))
}

// A quality is one whoever it's said of, and even if it's wished on a thing.
pub fn is_quality(token: Token?) -> Bool {
  token?.word is some(:quality(_) | :listeners_quality(_) | :things_quality)
}

pub fn is_speaker_or_listener(token: Token?) -> Bool { token?.word is some(:speaker | :listener) }

pub fn is_person_or_possessive(token: Token) -> Bool {
  token.word is :speaker | :listener | :possessive(_)
}

pub fn is_noun_or_pronoun(token: Token) -> Bool { token.word is :noun(_) | :pronoun }

pub fn is_noun_or_water(token: Token) -> Bool { token.word is :noun(_) or token.cue == :water }

pub fn thing_in(token: Token) -> Thing? {
  if token.word is :noun(:thing(thing)) { thing } else { none }
}

pub fn may_be_noun(token: Token) -> Bool { token.word is :noun(_) or may_be_unknown_noun(token) }

// Says whether this may name something that's no image, as "deal", "trade" and "offer" do.
pub fn may_be_unknown_noun(token: Token) -> Bool {
  token.word is :unknown | :plain(_) | :verb(_) | :give and not is_preposition(token)
}

pub fn is_trouble(token: Token) -> Bool { token.cue is some(:breach | :mess) }

// Says whether this names what a thing can hold. Alone, many such words are verbs.
pub fn is_material(token: Token) -> Bool {
  is_trouble(token) or token.cue is some(:water | :amount)
}

// Says whether this can be a clause's main verb, which says by itself what happens to a thing.
pub fn is_action_verb(word: Word) -> Bool { word is :verb(_) | :give | :grab }

// Says whether the game knows this as any kind of verb. That includes "keep", "put" and "pull".
pub fn is_known_verb(token: Token) -> Bool {
  is_action_verb(token.word) or token.word is :helper(_) or moves(token) or token.cue == :taking
}

pub fn moves(verb: Token) -> Bool { verb.cue is some(:moving | :putting | :getting) }

// Says whether a word that has no action of its own may be a verb.
pub fn may_be_unknown_verb(token: Token) -> Bool {
  if is_quality(token) { return token.cue != :filler and token.form != :with_ly }

  token.word is :unknown | :plain(_)
    and token.form is not (:with_ly | :adverb | :preposition)
    and token.cue is none
      | some(:moving | :putting | :getting | :expecting | :taking | :supplying | :wanting)
}

// Says whether an object that has begun may go on through this word. That takes any verb, and any
// unknown word that doesn't lead to a place, since the object may be "a few old gulls".
pub fn may_continue_object(token: Token) -> Bool {
  not is_preposition(token)
    and (is_action_verb(token.word) or token.word is :adjective(_) | :quality(_) | :unknown)
}

// Says whether this may describe a noun that's still to come. It's stricter, since the word may be
// the clause's verb instead. So it takes a determiner to let in "broken" or "poor".
pub fn may_precede_noun(token: Token, has_determiner: Bool) -> Bool {
  is_participle = token.word is :verb(_) and token.cue != :watching
  token.word is :adjective(_)
    or is_adverb(token)
    or (has_determiner and (may_be_unknown_verb(token) or is_participle))
}
