// Finds the literal images in a line of English. It knows nothing of any town's metaphors.
//
// Each step marks or rewords one kind of phrase, so that the grammar only meets plain clauses.
import ./asides { drop_asides }
import ./clauses { split_clauses }
import ./conjunctions { settle_conjunctions }
import ./grammar { read_clauses }
import ./halves { mark_halves }
import ./helping_verbs { settle_helpers }
import ./images { Image }
import ./lists { join_subjects }
import ./objects { settle_objects }
import ./persons { attribute_qualities }
import ./reports { mark_reports }
import ./sequels { mark_sequels }
import ./shares { mark_shares }
import ./unknown_verbs { mark_unknown_verbs }
import ./vocabulary { read_tokens }
import ./wishes { mark_wishes }

// Returns each different image in the line, in order.
pub fn find_images(line: Str) -> List<Image> {
  var tokens = read_tokens(line)

  // The later steps look for the ends of clauses, so these two first settle where those are. The
  // commas of "your word, I know, is rough" end none, and an "as" that means "while" ends one.
  tokens = drop_asides(tokens)
  tokens = settle_conjunctions(tokens)

  // These three go by the wording as it was typed, some of which the next step drops. It keeps no
  // "take" in "take a little from my slack", so by then that has to be known as an invitation.
  tokens = mark_halves(tokens)
  tokens = mark_shares(tokens)
  tokens = mark_wishes(tokens)

  // From here on, "add rope to your coil" is a plain verb and its thing, and the "water" of "and
  // water from your puddle" is no verb. The steps below all depend on which words are verbs.
  tokens = settle_objects(tokens)

  // This makes a wish of "watch the gulls eat your root", which would be a report otherwise.
  tokens = settle_helpers(tokens)

  // This leaves out the qualities that `mark_wishes` found. It has to see "you gave me" before a
  // report's mark parts those words.
  tokens = attribute_qualities(tokens)
  tokens = mark_reports(tokens)
  tokens = mark_sequels(tokens)

  // A verb is only unknown if no step above has accounted for it. This is the last step that needs
  // a token's cue or form, so it returns bare words.
  words = mark_unknown_verbs(tokens)

  // The "and" of "your coil and spool" has to go before the line is cut at its links.
  read_clauses(split_clauses(join_subjects(words)))
}
