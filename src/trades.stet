// The literal side of every metaphor: the town's trades, their things, and what can be done to
// them.

// The part that a thing plays in its trade, or an idea in its topic. A metaphor preserves it.
pub type Role = whole | everyday | nuisance | origin | store

// What a verb literally does. A metaphor preserves this too.
pub type Action = grow | shrink | share | keep | mend | end

pub table Trade | title: Str {
  rope          | "rope"
  plumbing      | "plumbing"
  baking        | "bread"
  lighting      | "lamplight"
  gardening     | "a garden"
  beekeeping    | "beekeeping"
}

// `verbs` has the verb that residents use for each Action, in order.
pub table Thing | trade: Trade | usual_role: Role | verbs: Str {
  rope          | :rope        | :whole           | "lengthen shorten share lash splice cut"
  slack         | :rope        | :everyday        | "lengthen shorten share hold straighten remove"
  knot          | :rope        | :nuisance        | "double loosen share tie untangle undo"
  spool         | :rope        | :origin          | "fill unwind share hold rewind smash"
  coil          | :rope        | :store           | "thicken unwind share lash rewind cut"
  pipe          | :plumbing    | :whole           | "widen narrow join seal solder burst"
  drip          | :plumbing    | :everyday        | "quicken slow share catch fix stanch"
  puddle        | :plumbing    | :nuisance        | "widen mop share dam clean empty"
  cistern       | :plumbing    | :origin          | "fill drain open seal patch burst"
  barrel        | :plumbing    | :store           | "fill drain open cork patch smash"
  loaf          | :baking      | :whole           | "leaven nibble slice wrap freshen burn"
  crust         | :baking      | :everyday        | "thicken trim slice wrap butter burn"
  crumb         | :baking      | :nuisance        | "multiply nibble pass save butter sweep"
  oven          | :baking      | :origin          | "stoke starve open guard repair smash"
  crock         | :baking      | :store           | "fill skim open cover glue smash"
  lamp          | :lighting    | :whole           | "brighten dim pass shield polish snuff"
  spark         | :lighting    | :everyday        | "fan dim pass cup tend snuff"
  smoke         | :lighting    | :nuisance        | "thicken thin share trap clean clear"
  ember         | :lighting    | :origin          | "fan dim pass bank tend quench"
  candle        | :lighting    | :store           | "lengthen melt pass shield straighten snuff"
  garden        | :gardening   | :whole           | "water prune open fence tend uproot"
  vine          | :gardening   | :everyday        | "water prune share stake untangle uproot"
  moss          | :gardening   | :nuisance        | "water scrape share shelter tidy uproot"
  seed          | :gardening   | :origin          | "sprout waste share save nurse crush"
  root          | :gardening   | :store           | "feed trim divide mulch nurse sever"
  hive          | :beekeeping  | :whole           | "feed rob open guard mend topple"
  wax           | :beekeeping  | :everyday        | "thicken melt share store polish burn"
  swarm         | :beekeeping  | :nuisance        | "swell thin divide house soothe scatter"
  queen         | :beekeeping  | :origin          | "fatten starve share guard nurse banish"
  comb          | :beekeeping  | :store           | "fill scrape slice cap mend crush"
}

pub fn Thing.verb(self, action: Action) -> Str {
  @verbs.words().get(Int(action)) else panic("every thing has a verb for every action")
}

// Returns the thing that plays this role in a town with no unusual customs.
pub fn Trade.usual_thing(self, role: Role) -> Thing {
  claim result.trade == self and result.usual_role == role

  Thing.all.first_where(thing => thing.trade == self and thing.usual_role == role)
    else panic("every trade has a thing for every role")
}

test "every trade has one thing for each role" {
  trade = each(Trade.all)
  role = each(Role.all)
  expect Thing.all.count(thing => thing.trade == trade and thing.usual_role == role) == 1
}

test "every thing has a verb for each action" {
  expect each(Thing.all).verbs.words().count() == Action.all.size
}

expect Thing.rope.verb(:mend) == "splice"
