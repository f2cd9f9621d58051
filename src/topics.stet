// The figurative side of every metaphor: what residents talk about, and its parts.
import ./trades { Role }

pub type Topic = time | friendship | money | happiness | knowledge | health

// `more` and `less` are the plain verbs for making it grow and shrink.
pub table Idea | topic: Topic | role: Role | noun: Str    | more: Str    | less: Str {
  time         | :time        | :whole     | "time"       | "add to"     | "waste"
  today        | :time        | :everyday  | "day"        | "prolong"    | "hurry"
  waiting      | :time        | :nuisance  | "waiting"    | "prolong"    | "shorten"
  future       | :time        | :origin    | "future"     | "add to"     | "shorten"
  memories     | :time        | :store     | "memories"   | "add to"     | "dull"
  friendship   | :friendship  | :whole     | "friendship" | "strengthen" | "weaken"
  company      | :friendship  | :everyday  | "company"    | "add to"     | "lessen"
  quarrel      | :friendship  | :nuisance  | "quarrel"    | "worsen"     | "calm"
  welcome      | :friendship  | :origin    | "welcome"    | "extend"     | "stint"
  trust        | :friendship  | :store     | "trust"      | "strengthen" | "weaken"
  money        | :money       | :whole     | "money"      | "add to"     | "waste"
  prices       | :money       | :everyday  | "prices"     | "increase"   | "reduce"
  debt         | :money       | :nuisance  | "debt"       | "add to"     | "reduce"
  work         | :money       | :origin    | "work"       | "add to"     | "reduce"
  savings      | :money       | :store     | "savings"    | "add to"     | "spend"
  happiness    | :happiness   | :whole     | "happiness"  | "add to"     | "spoil"
  laughter     | :happiness   | :everyday  | "laughter"   | "add to"     | "hush"
  grief        | :happiness   | :nuisance  | "grief"      | "worsen"     | "ease"
  hope         | :happiness   | :origin    | "hope"       | "strengthen" | "weaken"
  courage      | :happiness   | :store     | "courage"    | "strengthen" | "weaken"
  knowledge    | :knowledge   | :whole     | "knowledge"  | "add to"     | "muddle"
  news         | :knowledge   | :everyday  | "news"       | "add to"     | "abridge"
  confusion    | :knowledge   | :nuisance  | "confusion"  | "worsen"     | "lessen"
  curiosity    | :knowledge   | :origin    | "curiosity"  | "excite"     | "dull"
  secrets      | :knowledge   | :store     | "secrets"    | "add to"     | "let slip"
  health       | :health      | :whole     | "health"     | "improve"    | "harm"
  meals        | :health      | :everyday  | "meals"      | "add to"     | "stint"
  pain         | :health      | :nuisance  | "pain"       | "worsen"     | "ease"
  sleep        | :health      | :origin    | "sleep"      | "prolong"    | "disturb"
  strength     | :health      | :store     | "strength"   | "add to"     | "sap"
}

pub fn Topic.idea(self, role: Role) -> Idea {
  claim result.topic == self and result.role == role

  Idea.all.first_where(idea => idea.topic == self and idea.role == role)
    else panic("every topic has an idea for every role")
}

test "every topic has one idea for each role" {
  topic = each(Topic.all)
  role = each(Role.all)
  expect Idea.all.count(idea => idea.topic == topic and idea.role == role) == 1
}
