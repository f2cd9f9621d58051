// The English that residents know, and what each word literally does. It's the same in every town.
import ./forms { Form, form_of, is_non_verb }
import ./images { Foreign, Owner, Quality }
import ./spelling { is_used_by_spelling, spell_out }
import ./topics { Idea }
import ./trades { Action, Thing }

pub type Noun = thing(Thing) | foreign(Foreign)

// A verb that has an action of its own in "stop the drip", but defers in "stop the drip growing".
pub table Helper | action: Action {
  keep           | :keep
  stop           | :end
  make           | :grow
  help           | :mend
}

// What comes between two clauses. After `also` or `either`, one verb may serve both.
pub type Link = pause | also | either

pub type Word =
  | noun(Noun)
  | plain(Idea)  // An idea under its own name, which isn't an image.
  | verb(Action)
  | give  // What giving and taking do depends on whose the thing is.
  | grab
  | helper(Helper)
  | adjective(Action)
  | particle  // "Pull it off" does away with a thing, whatever the verb.
  | together
  | portion  // "Half of my loaf" and "come into my garden" share a thing without a verb for it.
  | desire
  | liking  // shares.stet makes this a desire in "I would like".
  | exchange
  | alongside
  | of
  | quality(Quality)
  | listeners_quality(Quality)  // persons.stet makes "rough" this in "you are rough".
  | things_quality  // persons.stet makes a quality this if it's wished on a thing. It's no image.
  | possessive(Owner)
  | article
  | speaker
  | listener
  | pronoun
  | negation
  | denial  // This negates a whole statement, as in "I deny I'll cut it".
  | absence
  | copula
  | intention
  | preposition
  | source
  | why
  | link(Link)
  | holder(Contents)     // objects.stet puts this before "your coil" in "add rope to your coil".
  | listed(Noun, Owner)  // lists.stet makes "and your spool" this, in a subject.
  | report               // This marks "the storm broke your pipe" and "before it kills your root".
  | for_both             // persons.stet puts this after "down" in "we are down".
  | sequel               // sequels.stet puts this before "die" in "may it grow and die".
  | unknown_verb         // unknown_verbs.stet puts this after "poison" in "and poison your root".
  | unknown

// What a sentence has in a thing, or moves in or out of it.
pub type Contents =
  | own_stuff
  | helping(Owner)  // an amount of its own stuff, which is shared if the thing has this owner
  | trouble
  | unknown
  | part  // It's unknown too, but to add, mend or share it does the same to the thing.

// A finer kind of word than `Word` gives, for the steps that have to tell "pour" from "share" or a
// comma from "and". A spelling has one cue at most, and may have one though its word is :unknown.
pub type Cue =
  // Verbs, by what they do with their object
  | moving     // These carry something in whichever direction the preposition says.
  | putting    // These move something too, and "in" or "on" after them says where it ends up.
  | getting    // "Get" moves things too, and says that its subject receives one.
  | expecting  // The subject of these receives their object, and doesn't supply it.
  | taking
  | stopping  // These put a breach right, though they'd keep, grow or end a thing.
  | piercing  // These make a breach, and don't remove it.
  | ending    // "Put an end to" is a verb, and has no object called an end.
  | wanting
  | supplying  // What follows "give me" or "promise me" is up to the listener.
  | staying
  | growing
  | watching
  | leaving
  // Auxiliaries, and the words that begin a wish
  | having
  | bare_do
  | bare_be
  | singular_be
  | plural_be
  | letting
  | would
  | hoping
  | wishing
  // Directions
  | into
  | within
  | out_of
  // What a thing can hold
  | water
  | amount
  | breach
  | mess
  // People and pronouns
  | somebody
  | them
  | object_form  // "Me" and "us"
  | we
  | resident  // A resident's name or job is taken to be the listener's.
  | there
  // Punctuation
  | comma
  | dash
  | apostrophe_s
  // Conjunctions
  | but
  | then
  | meanwhile
  | sequence
  | until
  | condition
  // Words that change nothing, and are never an object
  | filler

pub data Token {
  word: Word,
  cue: Cue? = none,
  form: Form = :base,
  is_wished: Bool = false,  // wishes.stet sets this for the quality in "keep your oven warm".
  // shares.stet makes this mine for "please take", and yours for "may I take".
  host: Owner? = none,
}

// Lists the verbs that have an action, besides those that residents use of some thing.
table other_verbs(action: Action) -> Str {
  :grow   => """
    grow grew grown increase add extend stretch enlarge expand deepen broaden strengthen boost
    build built rebuild create bake knead spin spun weave wove woven braid twist plait wind wound
    refill replenish flood overflow pump prime heap pile stack stock plant sow sown bloom blossom
    flower flourish thrive ripen nourish fed breed bred light lit kindle rekindle relight ignite
    fuel blaze glow shine shone flare swollen prolong triple gather enrich tighten gush spread
    """
  :shrink => """
    shrink shrank shrunk lessen reduce decrease diminish dwindle ease lighten soften weaken halve
    slacken fray wear wore worn wither wilt fade shave clip pare whittle chip pinch pluck pick eat
    ate eaten bite bit gnaw drink drank sip leak spill spilt siphon bail wipe soak sponge dust brush
    dampen darken flicker mow rake unravel spend spent squander steal stole stolen dissolve
    """
  :share  => """
    share split swap exchange trade borrow pour serve connect link show carry bear taste sample
    enjoy visit
    """
  :keep   => """
    held kept protect preserve defend secure fasten bind bound anchor clutch grip cling hug cradle
    cherish treasure hoard lock close shut hide hid hidden bottle caught watch stow maintain stay
    remain last
    """
  :mend   => """
    repair restore heal cure renew revive refresh retie knit darn sew stitch weld caulk plumb unclog
    unblock unsnarl disentangle wash scrub rinse grease tame calm settle sort solve care weed
    """
  :end    => """
    end break broke broken destroy ruin wreck kill die snap snip slash chop hack tear tore torn rip
    untie undid undone unpick crack shatter burnt scorch extinguish douse smother evaporate
    block clog plug flush swept trample stamp squash swat devour throw threw thrown toss
    discard dump rid erase vanish disappear lose lost rot bury chase shoo cancel finish
    """
}

table other_names(thing: Thing) -> Str {
  :rope    => "cord line string thread twine cable"
  :knot    => "tangle snarl"
  :spool   => "reel bobbin spindle"
  :pipe    => "plumbing pipework"
  :drip    => "droplet trickle"
  :puddle  => "pool"
  :cistern => "tank"
  :barrel  => "cask keg"
  :loaf    => "loaves bread baking"
  :crock   => "jar pot"
  :lamp    => "lantern lamplight flame fire"
  :smoke   => "soot"
  :ember   => "coal"
  :vine    => "creeper ivy"
  :seed    => "seedling"
  :hive    => "beehive bee beekeeping"
  :wax     => "beeswax"
  :comb    => "honeycomb honey"
  else     => ""
}

table other_forms(quality: Quality) -> Str {
  :down   => "downward downwards downstairs low lower below beneath under bottom sink sank sunk fall fell fallen drop descend"
  :up     => "upward upwards upstairs upper uplift high above top raise rise rose risen lift hoist climb soar"
  :warm   => "warmth hot heat"
  :cold   => "cool chill chilly icy freeze frozen"
  :wet    => "damp moist soggy"
  :dry    => "parched"
  :smooth => "sleek silky"
  :rough  => "coarse"
  :sweet  => "sweeten sugary"
  :sour   => "tart"
}

fn other_words() -> List<(Word, Str)> {
  [
    (:give, "give gave given offer lend lent bring brought send sent hand grant"),
    (:grab, "take took taken"),
    (:helper(:keep), "keep"),
    (:helper(:stop), "stop prevent quit"),
    (:helper(:make), "make made"),
    (:helper(:help), "help"),
    (
      :adjective(:grow),
      "big large long wide thick full bright strong deep fat tall huge more plenty endless",
    ),
    (:adjective(:shrink), "small short little less few weak faint loose tiny lighter"),
    (:adjective(:keep), "tight firm steady forever"),
    (:adjective(:mend), "whole fresh new straight better"),
    (:adjective(:end), "gone away dead"),
    (:particle, "off out"),
    (:together, "together between"),
    (:portion, "half piece portion peek glimpse come enter step sit invite"),
    (:desire, "want need have beg buy"),
    (:liking, "like"),
    (:exchange, "for"),
    (:alongside, "with"),
    (:of, "of"),
    (:possessive(:mine), "my mine"),
    (:possessive(:yours), "your yours"),
    (:possessive(:ours), "our ours"),
    (:article, "the a an some this that these those every each any his her their its"),
    (:speaker, "i me we us myself"),
    (:listener, "you yourself"),
    (:pronoun, "it them"),
    (:negation, "not never nobody nothing neither"),
    (:denial, "deny"),
    (:absence, "no without"),
    (:copula, "am is are was were been being has had seem look feel felt"),
    (
      :intention,
      "will shall may might would could can should must let hope wish promise please to be",
    ),
    (:preposition, "in into on onto by at through near inside"),
    (:source, "from"),
    (:why, "why"),
    (
      :link(:pause),
      "but if then so because while when until unless though although provided . ; : ! ? — – …",
    ),
    (:link(:also), "and ,"),
    (:link(:either), "or nor"),
  ]
}

table cue_words(cue: Cue) -> Str {
  :moving       => "move shift transfer carry pump got scoop shovel ladle spoon"
  :putting      => "add put pour wind wound throw threw thrown toss dump spill spilt scatter pile heap stack sprinkle"
  :getting      => "get"
  :expecting    => "expect receive deserve count rely depend"
  :taking       => "pull draw drew drawn dig dug gather harvest collect fetch extract subtract withdraw"
  :stopping     => "seal close shut cork cap cover dam fill catch caught plug"
  :piercing     => """
    cut slash chop hack tear tore torn rip burn burnt smash break broke broken gnaw nibble wear eat
    """
  :ending       => "end stop"
  :wanting      => "want need like demand"
  :supplying    => "give gave offer sell sold tell told promise swear assure show make made quote"
  :staying      => "stay remain"
  :growing      => "grow grew grown"
  :watching     => "watch"
  :leaving      => "leave leaving"
  :having       => "has have had"
  :bare_do      => "do"
  :bare_be      => "be"
  :singular_be  => "is was"
  :plural_be    => "are were"
  :letting      => "let"
  :would        => "would should"
  :hoping       => "hope"
  :wishing      => "wish"
  :into         => "to into onto"
  :within       => "in on inside within upon over"
  :out_of       => "from off out away"
  :water        => "water"
  :amount       => """
    some any little bit few more lot plenty much half piece portion length inch foot feet yard slice
    bite sip pinch drop handful spoonful cupful bucketful one two three
    """
  :breach       => "leak hole crack"
  :mess         => "mud dirt dust weed"
  :somebody     => "somebody someone something anybody anyone who he she they"
  :them         => "them"
  :object_form  => "me us"
  :we           => "we"
  :resident     => """
    hessa odo marl ines tobit wren ropemaker plumber baker lamplighter gardener beekeeper
    """
  :there        => "there"
  :comma        => ","
  :dash         => "— –"
  :apostrophe_s => "'s"
  :but          => "but"
  :then         => "then"
  :meanwhile    => "as whilst"
  :sequence     => "before after"
  :until        => "until"
  :condition    => "if"
  :filler       => """
    so all both just right back up down now soon again also too very really only even still always
    first next here tonight tomorrow daily well fast hard simply gently slowly quickly quietly
    carefully gladly happily softly deeply neatly
    """
}

// Lists every spelling with its meaning.
pub fn entries() -> List<(Text, Word)> {
  var groups = List<(Word, Text)>()
  for thing in Thing.all {
    groups.push((:noun(:thing(thing)), "{thing.name} {other_names(thing)}"))
    for action in Action.all { groups.push((:verb(action), thing.verb(action))) }
  }

  for foreign in Foreign.all { groups.push((:noun(:foreign(foreign)), foreign.name)) }
  for action in Action.all { groups.push((:verb(action), other_verbs(action))) }
  for quality in Quality.all {
    groups.push((:quality(quality), "{quality.name} {other_forms(quality)}"))
  }

  for (word, spellings) in other_words() { groups.push((word, spellings)) }

  var all = List<(Text, Word)>()
  for (word, spellings) in groups {
    for spelling in spellings.words() { all.push((spelling, word)) }
  }

  all
}

fn build_dictionary() -> Map<Text, Token> {
  var tokens = Map<Text, Token>()
  for (spelling, word) in entries() { tokens[spelling] = Token { word } }
  for cue in Cue.all {
    for spelling in cue_words(cue).words() {
      tokens.get_or_insert(spelling, Token { word: :unknown }).cue = cue
    }
  }

  tokens
}

const dictionary: Map<Text, Token> = build_dictionary()

// Says whether anything is ever read from this spelling, which is one word in lower case.
pub fn is_in_vocabulary(spelling: Str) -> Bool {
  look_up(spelling) != Token { word: :unknown }
    or is_used_by_spelling(spelling)
    or is_non_verb(spelling)
}

// Says whether the spelling is known as it stands, like "water", and not by an ending, like
// "wider".
pub fn is_root_word(spelling: Str) -> Bool {
  dictionary.has(spelling) or Idea.from_name(spelling) is not none
}

// Returns what the verb does, if it's "keep" or does the same in every sentence, unlike "give".
pub fn effect_of(verb: Str) -> Action? {
  if verb == "keep" { return :keep }
  if look_up(verb).word is :verb(action) { action } else { none }
}

pub fn quality_of(spelling: Str) -> Quality? {
  if look_up(spelling).word is :quality(quality) { quality } else { none }
}

pub fn read_words(line: Str) -> List<Word> { read_tokens(line).map(token => token.word) }

// Returns the words of a line, without regard to case. Punctuation becomes links.
pub fn read_tokens(line: Str) -> List<Token> {
  tokens = settle_apostrophes(spell_out(line)
    .map(spelling => Token { ..look_up(spelling), form: form_of(spelling) }))
  List.filled_by(tokens.size, at => {
    word = in_context(tokens.get(at - 1)?.word, tokens[at].word, tokens.get(at + 1)?.word)
    if names_hope(tokens, at) { return Token { word: :plain(:hope) } }
    Token { ..tokens[at], word: linking_verb(tokens, at) else word }
  })
}

// "Hope" wishes nothing in "add some hope to".
fn names_hope(tokens: [Token], at: Size) -> Bool {
  tokens[at].cue == :hoping
    and tokens.get(at - 1)?.word is some(:verb(_) | :article | :possessive(_) | :adjective(_) | :of)
    and tokens.get(at + 1)?.cue is some(:into | :within)
    and tokens.get(at + 2)?.word is some(:article | :possessive(_) | :pronoun | :noun(_))
}

// If the word here is "grow" or "stay" before a word such as "smaller" or "away", returns the verb
// that they come to.
fn linking_verb(tokens: [Token], at: Size) -> Word? {
  if tokens[at].cue is not some(:growing | :staying) { return none }

  subject = try tokens[..at].last_where(token => token.word is not (:intention | :negation))
  state_at = at + if tokens.get(at + 1)?.word is some(:unknown | :absence) { 2 } else { 1 }
  some(:adjective(action)) = tokens.get(state_at)?.word else return none
  is_linking = subject.word is :noun(_) | :pronoun
    and action is :shrink | :end
    and tokens.get(state_at + 1)?.word is not some(:noun(_))
  if is_linking { :verb(action) } else { none }
}

// Settles what a word does when that depends on its neighbors.
fn in_context(before: Word?, word: Word, after: Word?) -> Word {
  match (before, word, after) {
    (_, :alongside, some(:speaker | :listener)) => :together
    (_, :alongside, _) => :preposition
    // "A bite of my loaf" offers some, and doesn't threaten the rest.
    (some(:article), :verb(:shrink) | :adjective(:shrink), some(:of)) => :portion
    // In "I'll smoke out the swarm", the smoke isn't an image.
    (some(:intention), :noun(_), some(:particle | :article | :possessive(_))) => :unknown
    else => word
  }
}

// Makes 's "your" in "Marl's offer" and "is" in "your knot's big", and drops it from "your rope's
// big knot".
fn settle_apostrophes(tokens: [Token]) -> List<Token> {
  var settled = List<Token>()
  for at, token in tokens {
    if token.cue != :apostrophe_s {
      settled.push(token)
    } else if tokens.get(at - 1)?.cue == :resident {
      settled.push(look_up("your"))
    } else if tokens.get(at - 1)?.word is some(:noun(_)) and is_predicate(tokens[at + 1..]) {
      settled.push(look_up("is"))
    }
  }

  settled
}

// Says whether the words describe something without going on to name a thing.
fn is_predicate(tokens: [Token]) -> Bool {
  var describes = false
  for token in tokens {
    match token.word {
      :noun(_) => return false
      :adjective(_) | :verb(_) | :quality(_) => describes = true
      :negation | :copula | :article => return true
      else => if token.cue != :filler { break }
    }
  }

  describes
}

fn look_up(spelling: Str) -> Token {
  if dictionary.get(spelling) is some(token) { return token }
  if Idea.from_name(spelling) is some(idea) { return Token { word: :plain(idea) } }

  for ending in Ending.all {
    stem = spelling.strip_suffix(ending.name) else continue
    for base in base_forms(stem) {
      token = dictionary.get(base) else continue
      if can_take(token.word, ending) { return token }
      if cue_can_take(token.cue, ending) { return Token { ..token, word: :unknown } }
    }
  }

  Token { word: :unknown }
}

pub type Ending = s | es | ed | ing | er | est | ly

table can_take(word: Word, ending: Ending) -> Bool {
  :noun(_)                  | :s or :es   => true
  :verb(_) or :give or :grab or :helper(_) or :copula or :intention | :s or :es or :ed or :ing => true
  :adjective(_) or :verb(_) | :er or :est => true
  :quality(_)               | _           => true
  _                         | _           => false
}

table cue_can_take(cue: Cue?, ending: Ending) -> Bool {
  some(:moving | :putting | :getting | :expecting | :taking) | :s or :es or :ed or :ing => true
  some(:amount) or some(:breach) | :s or :es => true
  _                              | _         => false
}

// Returns a spelling of the verb, which may be in any form, that's read as having this ending. It's
// never shown, so it needn't be good English.
pub fn inflect(verb: Str, ending: Ending) -> Text {
  root = root_of(verb)
  if root == "keep" and ending == :ed { return "kept" }

  // Every root takes "es". "Baking" is a thing, so a doubled letter keeps it a verb.
  suffix = if ending == :s { "es" } else { ending.name }
  usual = "{root.trim_suffix("e")}{suffix}"
  if look_up(usual) == look_up(root) { usual } else { "{root}{root.last_bytes(1)}{suffix}" }
}

// Returns "mop" for "mopping", and for "mop".
fn root_of(verb: Str) -> Text {
  if dictionary.has(verb) { return verb }

  Ending.all
      .filter_map(ending => verb.strip_suffix(ending.name))
      .flat_map(stem => base_forms(stem))
      .first_where(base => dictionary.get(base) == look_up(verb))
    else panic("a known verb is in the dictionary, or is a form of one that is")
}

// Lists what a stem may have been before it took an ending, as in splic-ing, dri-ed or cutt-ing.
fn base_forms(stem: Str) -> List<Text> {
  if stem.size < 2 or not stem.is_ascii() { return [] }

  shorter = stem[..stem.size - 1]
  last = stem[stem.size - 1]
  var forms: List<Text> = [stem, "{stem}e"]
  if last == 'i' { forms.push("{shorter}y") }
  if last == stem[stem.size - 2] { forms.push(shorter) }
  forms
}
