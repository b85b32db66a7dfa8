// Checks that the segments agree with each other and with the journal, and builds the catalog
// (R16).
part of catalog

// R16: the numbers are below the counters, no document is stored twice, every dead one is stored,
// and no ID is visible twice.
spec fn are_sound(used: Counters, segments: Map<Int, Frozen<Segment>>, dead: Set<Int>) -> Bool {
  (every number, segment in segments {
    0 < number <= used.segment
      and every document in segment.documents { 0 < document.number <= used.document }
  })
    and (every number in dead {
      any _, segment in segments {
        any document in segment.documents { document.number == number }
      }
    })
    and every a, in_a in segments {
      every b, in_b in segments {
        every i, first in in_a.documents {
          every j, second in in_b.documents {
            (a == b and i == j)
              or (first.number != second.number
                and (first.content.id != second.content.id
                  or dead.has(first.number)
                  or dead.has(second.number)))
          }
        }
      }
    }
}

spec fn Catalog.is_made_of(
  self,
  used: Counters,
  segments: Map<Int, Frozen<Segment>>,
  dead: Set<Int>,
) -> Bool {
  @layout.used == used
    and (every document: Int { @layout.dead.has(document) == dead.has(document) })
    and (every number, _ in segments { @live.has(number) })
    and every number, live in @live {
      segments.get(number) is some(segment) and identical(segment.documents, live.segment.documents)
    }
}

// Given the layout and the segments that were in memory, opening succeeds and shows the same
// claims.
pub proof fn reopens(
  memory: Catalog,
  used: Counters,
  segments: Map<Int, Frozen<Segment>>,
  dead: Set<Int>,
) {
  require memory.is_made_of(used, segments, dead)
  claim if Catalog.checked(used, segments, dead) returns opened {
    opened is some(catalog)
      and every document: Document { catalog.is_visible(document) == memory.is_visible(document) }
  }

  made_is_sound(memory, used, segments, dead)
  prove every document: Document {
    memory.stores(document) == any _, segment in segments { segment.documents.has(document) }
  }
}

// Returns none unless the segments agree with each other and with the journal (R16).
pub fn Catalog.checked(
  used: Counters,
  segments: Map<Int, Frozen<Segment>>,
  dead: Set<Int>,
) -> Catalog? {
  claim (result is not none) == are_sound(used, segments, dead)
  claim if result is some(catalog) { catalog.is_made_of(used, segments, dead) }

  var documents = Map<Int, List<Int>>()
  for number, segment in segments {
    invariant every n, _ in documents { segments.has(n) and not _rest.has(n) }
    invariant every n, each in segments {
      _rest.has(n) or (documents.get(n) is some(numbers) and each.value.has_numbers(numbers))
    }

    documents[number] = segment.document_numbers()
  }

  checked = try Layout.checked(used, documents, dead)
  var live = Map<Int, Live>(), places = Map<Text, Place>()
  for number, segment in segments {
    invariant every n, each in live {
      not _rest.has(n) and segments.get(n) is some(s) and identical(s, each.segment)
    }

    invariant every n, _ in segments { _rest.has(n) or live.has(n) }
    invariant places_are_visible(places, live, dead)
    invariant visible_are_placed(places, live, dead)
    invariant counts_agree(live, dead)

    placed = places.size
    visible = add_places(edit places, number, segment.value, dead)

    // An ID that's visible twice has only one place.
    if places.size != placed + visible { return none }
    live[number] = Live { segment, visible }
  }

  catalog = Catalog { layout: checked, live, places }
  proof made_is_sound(catalog, used, segments, dead)
  catalog
}
