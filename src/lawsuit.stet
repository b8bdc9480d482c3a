// A lawsuit, as the clerk enters it.
import ./names { Name }
import ./valuation { Claim }

pub type Share = Int where it >= 0, "can't be negative"

// Plaintiffs bear a fee in proportion to their shares.
pub data Plaintiff { name: Name, share: Share = 1 }

pub type Plaintiffs = List<Plaintiff>
  where it.any(plaintiff => plaintiff.share > 0), "needs a plaintiff whose share is more than 0"

pub type Claims = List<Claim> where it.size > 0, "needs at least one claim"

pub data Lawsuit { plaintiffs: Plaintiffs, defendants: List<Name> = [], claims: Claims }

// A name that doesn't identify exactly one thing.
pub type NameError = repeated_party(Name)

pub NameError is Shown {
  fn text(self) -> Text {
    match self {
      :repeated_party(name) => "two parties are named \"{name}\""
    }
  }
}

// Fails if two parties have the same name, since one's waiver would then cover the other's fees.
pub fn Lawsuit.check_party_names(self) {
  var parties = Set<Name>()
  for name in @plaintiffs.map(plaintiff => plaintiff.name) + @defendants {
    if not parties.add(name) { fail NameError.repeated_party(name) }
  }
}
