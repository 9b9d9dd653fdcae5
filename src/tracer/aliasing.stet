// Warns of a field that may be replaced under another name for its word. Whether two names really
// are one word isn't always known, so that's no collision.
part of tracer

// The values are all worked out before any pointer changes.
fn Tracer.link(edit self, links: [Link]) {
  found = links.map(link => (@chosen(@follow(link.pointer)), @targets(link.leads)))
  for i, (pointer, targets) in found {
    // A pointer that steps along, as in `n = n.next`, leaves its words behind for good.
    link = links[i]
    if not link.leads.any(lead => lead.place.root == link.pointer.root) { @keep_unnamed(pointer) }
    @path.storage.links.set(Alias.of(pointer), targets)
    @watch_move(pointer)
  }
}

fn Tracer.targets(edit self, leads: [Lead]) -> List<Alias> {
  if leads.is_empty() { return [Alias.of(Location.of_variable(-@new_epoch(), ""))] }
  leads.flat_map(lead => {
    referent = @follow(lead.place)
    is_guess = lead.fields is not none or referent.narrowed().offset != 0
    @path.storage.links.aliases(@chosen(referent)).map(place => Alias {
      ..place,
      is_address: place.is_address or referent.is_address or lead.is_address,
      guess: place.guess else if is_guess { Guess { fields: lead.fields } } else { none },
    })
  })
}

// The words that were stored through a pointer are still there once it has moved on.
fn Tracer.keep_unnamed(edit self, pointer: Location) {
  left = @path.storage.stored.filter((key, held) => {
    key.root == pointer.root
      and not held.traced.history.is_empty()
      and Alias.of(@locations[key]).is_within(Alias.of(pointer))
  })

  for key, held in left {
    aliases = held.aliases.filter(each => each.guess is none)
    if aliases.is_empty() { continue }
    unnamed = Key { ..key, root: -@new_epoch() }
    @path.storage.stored[unnamed] = held.with_aliases(aliases)
    @locations[unnamed] = @locations[key]
  }
}

// Adds the fields that have been put in the word under other names, since it was last stored.
fn Tracer.add_doubts(self, location: Location, edit word: Traced) {
  stored = @traced_storage().stored
  if stored.is_empty() or @traced_storage().links.is_empty() { return }
  key = location.rooted_key()
  aliases = @traced_storage().links.aliases(location)
  since = stored.get(key)?.time else 0
  for other, held in stored {
    if held.time < since or held.traced.value.shape != word.value.shape { continue }
    may_be_same =
      aliases.any(a => held.aliases.any(b => a.may_meet(b, () => (location, @locations[other]))))
    if may_be_same and other != key {
      word.history.add_doubts(@recall(held.value, @path.exposures).history)
    }
  }
}
