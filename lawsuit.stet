// A lawsuit, as the clerk enters it.
import json { Json }
import ./money { Count }
import ./names { Name }
import ./valuation { Claim }

pub type Share = Int where it >= 0, "can't be negative"

// Plaintiffs bear a fee in proportion to their shares.
pub data Plaintiff { name: Name, share: Share = 1 }

pub type Plaintiffs = List<Plaintiff>
  where it.any(plaintiff => plaintiff.share > 0), "needs a plaintiff whose share is more than 0"

pub type Claims = List<Claim> where it.size > 0, "needs at least one claim"

// Papers to be served on a party, by one of the schedule's methods.
pub data Service {
  on: Name,
  method: Name,
  quantity: Count = 1,
  paid_by: Name? = none,  // If this is none, the plaintiffs divide the fee.
}

pub data Lawsuit is Json {
  plaintiffs: Plaintiffs,
  defendants: List<Name> = [],
  claims: Claims,
  services: List<Service> = [],
  // From a party to the schedule's name for the waiver they hold.
  waivers: Map<Name, Name> = Map(),
}

// A name that doesn't identify exactly one thing.
pub type NameError =
  | repeated_party(Name)
  | unknown_party(Name)
  | unknown_method(Name)
  | unknown_waiver(Name)

pub NameError is Shown {
  fn text(self) -> Text {
    match self {
      :repeated_party(name) => "two parties are named \"{name}\""
      :unknown_party(name) => "the lawsuit has no party named \"{name}\""
      :unknown_method(name) => "the schedule has no service method named \"{name}\""
      :unknown_waiver(name) => "the schedule has no waiver named \"{name}\""
    }
  }
}

internal spec fn Lawsuit.count_parties_named(self, name: Name) -> Int {
  @plaintiffs.count(plaintiff => plaintiff.name == name) + @defendants.count_of(name)
}

// Says that the name is given as that of someone who is served, pays for a service or holds a
// waiver.
spec fn Lawsuit.mentions(self, name: Name) -> Bool {
  @waivers.has(name) or any service in @services { service.on == name or service.paid_by == name }
}

// Says that no two parties have one name, and that everyone who is mentioned is a party.
internal spec fn Lawsuit.has_clear_parties(self) -> Bool {
  every name: Name {
    @count_parties_named(name) <= 1
      and if @mentions(name) { @count_parties_named(name) == 1 } else { true }
  }
}

// Says that the error is true of the lawsuit's parties.
internal spec fn Lawsuit.has_party_error(self, error: NameError) -> Bool {
  match error {
    :repeated_party(name) => @count_parties_named(name) > 1
    :unknown_party(name) => @mentions(name) and @count_parties_named(name) == 0
    :unknown_method(_) | :unknown_waiver(_) => false
  }
}

// Fails unless each mention of a party means exactly one. If two parties had the same name, one's
// waiver would cover the other's fees.
internal fn Lawsuit.check_party_names(self) {
  claim if succeeds { @has_clear_parties() }
  claim if fails error { @has_party_error(error) }

  names = @plaintiffs.map(plaintiff => plaintiff.name) + @defendants
  prove every name: Name { names.count_of(name) == @count_parties_named(name) }

  var parties = Set<Name>()
  for at, name in names {
    invariant every other: Name {
      names[..at].count_of(other) == if parties.has(other) { 1 } else { 0 }
    }

    if not parties.add(name) { fail NameError.repeated_party(name) }
  }

  mentioned = @services.map(service => service.on)
    + @services.filter_map(service => service.paid_by)
    + @waivers.keys()
  if mentioned.first_where(name => not parties.has(name)) is some(name) {
    fail NameError.unknown_party(name)
  }
}
