// A circle is all the records that may reach the same person. It's wider than a household, which
// gets a gift only on good evidence. Any evidence at all is enough to honor a decline.
import graph
import unicode
import ./directory { Directory, Place }
import ./ledger { Gift }

pub data Circles {
  labels: List<Size>,         // for each record, a number that its whole circle shares
  declined_by: List<Place?>,  // for each record, one in its circle that declined appeals
}

pub spec fn Circles.is_closed(self, place: Place) -> Bool { @declined_by[place] is not none }

pub fn find(donors: Directory, gifts: [Gift]) -> Circles {
  claim result.labels.size == donors.parties.size
  claim result.declined_by.size == donors.parties.size

  // A decline closes its own record. It crosses every merge and every link, in both directions,
  // and so it travels the length of any chain of them.
  claim every place, party in donors.parties {
    if party.has_declined { result.is_closed(place) }
  }

  claim every place, home in donors.homes { result.is_closed(place) == result.is_closed(home) }
  claim every place, party in donors.parties {
    if party.merged_into is some(key) {
      result.is_closed(place) == result.is_closed(donors.place_of(key))
    }
  }

  claim every place, party in donors.parties {
    if party.belongs_to is some(key) {
      result.is_closed(place) == result.is_closed(donors.place_of(key))
    }
  }

  var links = shared_emails(donors) + namesakes(donors) + shared_payers(donors, gifts)
  for place, party in donors.parties {
    invariant every done in 0..place { has_links(links, donors, done) }

    links.push((place, donors.homes[place]))
    if party.merged_into is some(key) { links.push((place, donors.place_of(key))) }
    if party.belongs_to is some(key) { links.push((place, donors.place_of(key))) }
  }

  labels = connect(donors.parties.size, links)
  var decliners = Map<Size, Place>()
  for place, party in donors.parties {
    if party.has_declined { decliners[labels[place]] = place }
  }

  Circles { labels, declined_by: labels.map(label => decliners.get(label)) }
}

spec fn has_links(links: [(Place, Place)], donors: Directory, place: Place) -> Bool {
  party = donors.parties[place]
  links.has((place, donors.homes[place]))
    and (if party.merged_into is some(key) { links.has((place, donors.place_of(key))) })
    and (if party.belongs_to is some(key) { links.has((place, donors.place_of(key))) })
}

// Gives each place a label, which is the same for any two that are linked.
fn connect(size: Size, links: [(Place, Place)]) -> List<Size> {
  require every link in links { link.0 < size and link.1 < size }
  claim result.size == size
  claim every link in links { result[link.0] == result[link.1] }

  var groups = graph.UnionFind()
  for at, link in links {
    invariant every done in links[..at] {
      groups.smallest_in_set(done.0) == groups.smallest_in_set(done.1)
    }

    _ = groups.union(link.0, link.1)
  }

  groups.labels(size)
}

fn shared_emails(donors: Directory) -> List<(Place, Place)> {
  var links = List<(Place, Place)>(), first_user = Map<Text, Place>()
  for place, party in donors.parties {
    for email in directory.email_keys(party) {
      links.push((place, first_user.get_or_insert(email, place)))
    }
  }

  links
}

// Links the records that have the same name at the same postal address.
fn namesakes(donors: Directory) -> List<(Place, Place)> {
  var links = List<(Place, Place)>(), first_seen = Map<(Text, Text), Place>()
  for place, party in donors.parties {
    for written in [party.address, donors.parties[donors.homes[place]].address] {
      (name, address) = (without_punctuation(party.name), without_punctuation(written))
      if name != "" and address != "" {
        links.push((place, first_seen.get_or_insert((name, address), place)))
      }
    }
  }

  links
}

const punctuation = ascii_set(" \t\r\n.,#'")

fn without_punctuation(text: Str) -> Text {
  unicode.name_key(text).split_in(punctuation).list().join("")
}

// If each server names a person as the payer of one gift, they're probably the same person.
fn shared_payers(donors: Directory, gifts: [Gift]) -> List<(Place, Place)> {
  var links = List<(Place, Place)>()
  for gift in gifts {
    payers = gift.entries.filter_map(entry => donors.place_of(try entry.payer))
    people = payers.filter(place => not donors.parties[donors.survivors[place]].is_organization)
    for at in 1..people.size { links.push((people[0], people[at])) }
  }

  links
}
