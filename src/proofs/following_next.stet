// Does what README.md tells a client to do, to prove what that client sees. Nothing calls it.
part of scooter_routes

// Follows `next` through `?outdated=true`, while nothing changes.
pub fn all_outdated(state: State, viewer: Viewer, limit: paging.Limit) -> List<Text> {
  spec city = viewer.city(state)
  claim terminates

  // It gives each scooter that isn't current, and no other. The library's ids are never empty.
  claim every id: Text {
    result.has(id) == (id != "" and is_not_current(state, viewer, city, id))
  }

  // None comes twice.
  claim every j in 0..result.size {
    every i in 0..j { result[i] < result[j] }
  }

  var ids = List<Text>(), from = ""
  loop {
    invariant every id: Text {
      ids.has(id) == ("" < id and id <= from and is_not_current(state, viewer, city, id))
    }

    invariant every j in 0..ids.size {
      every i in 0..j { ids[i] < ids[j] }
    }

    decreases state.scooters.entries().count(entry => from < entry.0.1)

    page = page_of(state, viewer, Paging { from, limit }, Filter { outdated: true })
    ids.append(page.scooters.map(shown => copy shown.id))
    from = page.next else return ids
  }
}

spec fn is_not_current(state: State, viewer: Viewer, city: City, id: Str) -> Bool {
  viewer.saved_scooter(state, id) is some(known) and known.status(city) != :current
}
