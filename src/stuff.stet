// What a thing grows by gaining, and shrinks by losing.
import ./tokens { thing_in }
import ./trades { Thing }
import ./vocabulary { Token }

pub type Stuff = water | thing(Thing)

pub fn stuff_in(token: Token) -> Stuff? {
  if token.cue == :water { :water } else { :thing(try thing_in(token)) }
}

// A thing's own stuff is itself or its trade's whole, and water too for plumbing and the garden.
pub fn is_own_stuff(stuff: Stuff, holder: Thing) -> Bool {
  match stuff {
    :water => holder.trade is :plumbing | :gardening
    :thing(thing) => thing == holder or thing == holder.trade.usual_thing(:whole)
  }
}
