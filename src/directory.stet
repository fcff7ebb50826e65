// Works out which household each donor record belongs to, following merges and the links between
// the two servers.
import graph
import unicode
import ./records { Key, Kind, Party }

// A position in the directory's `parties`. A household goes by the position of the record that
// stands for it, which is a contact or a supporter if the database has no household for them.
pub type Place = Size

pub type Directory {
  pub readonly parties: List<Party>,
  pub readonly survivors: List<Place>,  // what each record is, after all of its merges
  pub readonly homes: List<Place>,      // each record's household
  places: Map<Key, Place>,
} where survivors.size == parties.size and homes.size == parties.size
  claim every key, place in @places { place < @parties.size and @parties[place].key == key }

// Fails if a record names one that's missing, or if merges go round in a circle. To carry on
// would risk losing someone's gifts or their decline.
pub fn Directory.new(take parties: List<Party>) -> Directory {
  claim if succeeds { result.parties == old parties }

  var places = Map<Key, Place>()
  for place, party in parties { places[party.key] = place }

  var problems = List<Text>()
  for party in parties {
    for link in [party.merged_into, party.belongs_to] {
      if link is some(key) and not places.has(key) {
        problems.push(records.missing(party.key, key))
      }
    }
  }

  records.refuse(problems)

  survivors = follow_merges(parties, places)
  var directory = Directory { parties, survivors, homes: survivors, places }
  directory.follow_links(:contact)
  directory.follow_links(:supporter)
  directory.match_emails()
  directory
}

pub fn Directory.place_of(self, key: Key) -> Place {
  claim result < @parties.size and @parties[result].key == key

  @places.get(key) else panic("references are checked before they're followed")
}

pub fn Directory.household_of(self, key: Key) -> Place { @homes[@place_of(key)] }

// A record is merged into at most one other, so each group of merged records either has exactly one
// that wasn't merged away, or has a circle.
fn follow_merges(parties: [Party], places: Map<Key, Place>) -> List<Place> {
  var groups = graph.UnionFind()
  for place, party in parties {
    if party.merged_into is some(key) { _ = groups.union(place, places[key]) }
  }

  labels = groups.labels(parties.size)
  var survivor_of_group = Map<Size, Place>()
  for place, party in parties {
    if party.merged_into is none { survivor_of_group[labels[place]] = place }
  }

  var problems = List<Text>()
  for place, party in parties {
    if not survivor_of_group.has(labels[place]) {
      problems.push("the merges from {party.key} go round in a circle")
    }
  }

  records.refuse(problems)
  labels.map(label => survivor_of_group[label])
}

// Moves each record of this kind to the household that its survivor is linked to. A merge can lose
// the link, so a survivor that has none takes the one that its old records agree on.
fn Directory.follow_links(edit self, kind: Kind) {
  var candidates = Map<Place, Set<Place>>()
  for place, party in @parties {
    if party.key.kind != kind { continue }
    survivor = @survivors[place]
    link = (@parties[survivor].belongs_to else party.belongs_to) else continue
    candidates.get_or_insert(survivor, Set()).add(@household_of(link))
  }

  for place, survivor in @survivors {
    if only(candidates, survivor) is some(home) { @homes[place] = home }
  }
}

// Places the supporters who still have no household in the database. Those who share an email
// address are one household, which is the database's if just one there has any of their addresses.
fn Directory.match_emails(edit self) {
  var known = Map<Mailbox, Set<Place>>(), first_user = Map<Mailbox, Place>()
  var groups = graph.UnionFind(), unplaced = List<Place>()
  for place, party in @parties {
    home = @homes[place]
    if @parties[home].key.kind != :supporter {
      for mailbox in mailboxes(party) { known.get_or_insert(mailbox, Set()).add(home) }
      continue
    }

    unplaced.push(place)
    _ = groups.union(place, home)
    for mailbox in mailboxes(party) {
      _ = groups.union(place, first_user.get_or_insert(mailbox, place))
    }
  }

  var candidates = Map<Size, Set<Place>>()
  for place in unplaced {
    for mailbox in mailboxes(@parties[place]) {
      homes = known.get(mailbox) else continue
      candidates.get_or_insert(groups.find(place), Set()).extend(homes.keys().first_items(2))
    }
  }

  for place in unplaced {
    first = groups.find(place)
    @homes[place] = only(candidates, first) else @survivors[first]
  }
}

fn only(candidates: Map<Size, Set<Place>>, group: Size) -> Place? {
  homes = try candidates.get(group)
  if homes.size == 1 { homes.keys()[0] } else { none }
}

// A family fund or a firm often has a person's address, and still isn't that person.
data Mailbox { address: Text, is_organization: Bool }

fn mailboxes(party: Party) -> List<Mailbox> {
  email_keys(party).map(address => Mailbox { address, is_organization: party.is_organization })
}

// Returns the record's email addresses in one spelling, without fillers such as "n/a".
pub fn email_keys(party: Party) -> List<Text> {
  party.emails.filter(email => email.has('@')).map(email => unicode.name_key(email))
}
