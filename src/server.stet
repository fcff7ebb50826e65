// Reads whole lists from a server that sends them a page at a time.
import error
import json { Json }
import web

pub type Server { name: Text, api: web.Client }

pub data ReadFailure { message: Text }

// This program only reads, so a call that fails can simply be made again.
pub fn Server.new(name: Str, take api: web.Client) -> Server {
  retry = web.Retry { max_attempts: 4, statuses: [429, 500, 502, 503, 504], first_delay: 1s }
  Server { name, api: web.Client { ..api, timeout: 30s, retry } }
}

// `next` is null on the last page. It has two levels, so that a page that leaves it out isn't
// mistaken for the last.
data ListPage<T> { items: List<T>, next: Text?? }

ListPage<T: Json> is Json

// Returns every item of the list, each once, or else fails. It never returns part of a list.
pub fn Server.read_all<T: Json + Owned + Equal + Copy>(
  self,
  list: Str,
  id_of: fn(T) -> Text,
) -> List<T> {
  var items = List<T>(), positions = Map<Text, Size>(), cursors = Set<Text>()
  var cursor: Text? = none
  loop {
    page = @read_page<T>(list, cursor) catch e { fail @failure(list, reason(e)) }
    next = page.next else fail @failure(list, "a page doesn't say whether another follows")

    for item in take page.items {
      id = id_of(item)
      if positions.get(id) is some(earlier) {
        // Pages can overlap when records are added during the run.
        if items[earlier] == item { continue }
        fail @failure(list, "{id} came twice, with different details")
      }

      positions[id] = items.size
      items.push(item)
    }

    following = next else return items
    if not cursors.add(following) { fail @failure(list, "its pages go round in a circle") }
    cursor = following
  }
}

fn Server.read_page<T: Json + Owned>(self, list: Str, cursor: Text?) -> ListPage<T> {
  match cursor {
    some(place) => @api.get_json<ListPage<T>>("/{list}?cursor={place}")
    none => @api.get_json<ListPage<T>>("/{list}")
  }
}

fn reason(failure: error.Error) -> Text { failure.operator_message() }

fn Server.failure(self, list: Str, why: Str) -> ReadFailure {
  ReadFailure { message: "can't read {list} from {@name}: {why}" }
}
