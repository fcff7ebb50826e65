// Works out how to address each household, and whether there's anyone there to write to.
import ./directory { Directory, Place }
import ./records { Party }

pub type Obstacle = no_members | deceased | organization

pub data Household {
  place: Place,
  address: Text = "",
  email: Text = "",
  obstacle: Obstacle? = none,
}

// Returns each household once, in the directory's order.
pub fn list(donors: Directory) -> List<Household> {
  // A death is remembered even if it was noted on a record that has since been merged away.
  var people = Map<Place, List<Place>>(), deceased = Set<Place>()
  for place, party in donors.parties {
    if party.is_deceased { deceased.add(donors.survivors[place]) }
    if party.key.kind != :household and party.merged_into is none {
      people.get_or_insert(donors.homes[place], []).push(place)
    }
  }

  var households = List<Household>()
  for place, home in donors.homes {
    if home == place {
      households.push(describe(place, people.get(place) else [], deceased, donors.parties))
    }
  }

  households
}

fn describe(place: Place, people: [Place], deceased: Set<Place>, parties: [Party]) -> Household {
  // A supporter in a database household is one of its contacts again, and not another member.
  contacts = people.filter(person => parties[person].key.kind == :contact)
  members = if contacts.is_empty() { copy people } else { contacts }
  persons = members.filter(member => not parties[member].is_organization)
  living = persons.filter(person => not deceased.has(person))
  if members.is_empty() { return Household { place, obstacle: :no_members } }
  if persons.is_empty() { return Household { place, obstacle: :organization } }
  if living.is_empty() { return Household { place, obstacle: :deceased } }

  // An online record may fill a gap, unless it could be that of a member who has died.
  var sources = [place] + living
  if living.size == persons.size {
    sources += people.filter(person => not parties[person].is_organization)
  }

  addresses = sources.map(source => parties[source].address)
  emails = sources.flat_map(source => parties[source].emails)
  Household {
    place,
    address: addresses.first_where(address => not address.is_blank()) else "",
    email: (emails.first_where(email => email.has('@')) else "").trim(),
  }
}
