// What a clerk calls a party, a claim or an entry in the schedule. Names match only if they're
// spelled exactly alike.
pub type Name = Text where not it.is_blank(), "can't be blank"
