// The people of Underside. There's one for each trade.
import ./trades { Trade }

pub table Resident | called: Str | trade: Trade | job: Str      | place: Str {
  hessa            | "Hessa"     | :rope        | "ropemaker"   | "the Ropewalk"
  odo              | "Odo"       | :plumbing    | "plumber"     | "Gutter End"
  marl             | "Marl"      | :baking      | "baker"       | "the Swinging Bakery"
  ines             | "Ines"      | :lighting    | "lamplighter" | "Noon Dark"
  tobit            | "Tobit"     | :gardening   | "gardener"    | "the Dangles"
  wren             | "Wren"      | :beekeeping  | "beekeeper"   | "Humming Ledge"
}

pub fn expert_in(trade: Trade) -> Resident {
  Resident.all.first_where(resident => resident.trade == trade)
    else panic("every trade has a resident")
}

// Finds a resident by name or by job, in lower case.
pub fn find_resident(word: Str) -> Resident? {
  Resident.all.first_where(resident => word == resident.name or word == resident.job)
}

pub table scenery(resident: Resident) -> Str {
  :hessa => """
    The Ropewalk is one plank wide and a quarter of a mile long. Hessa walks it backward, spinning
    hemp from her waist, and has never once looked at her feet.
    """
  :odo   => """
    Every rain that falls on the island arrives at Gutter End three days later. Odo lies in a
    hammock among the pipes, listening to them like a doctor.
    """
  :marl  => """
    The bakery hangs from a single chain, and kneads its own dough when the wind blows. Marl is
    floured to the shoulders, and leans without noticing.
    """
  :ines  => """
    Noon Dark is under the very middle of the island, where the sun has never been. Ines sits on
    top of her ladder, in a small room made of lamplight.
    """
  :tobit => """
    In the Dangles, everything is planted in the ceiling and grows toward the sea. Tobit hangs by
    his knees among the beans, eighty years old and purple with contentment.
    """
  :wren  => """
    The hives of Humming Ledge are strung out like bells. Wren is very small, and wears the
    last beekeeper's veil, which comes to her ankles.
    """
}

test "every trade has its own expert" {
  resident = each(Resident.all)
  expect expert_in(resident.trade) == resident
  expect find_resident(resident.job) == resident
}
