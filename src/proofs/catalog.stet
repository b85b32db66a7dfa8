// The terms and lemmas that show how the catalog's maps keep to its layout.
part of catalog

spec fn mirrors(live: Map<Int, Live>, segments: Map<Int, List<Int>>) -> Bool {
  (every number, _ in segments { live.has(number) }) and every number, each in live {
    segments.get(number) is some(numbers) and each.segment.value.has_numbers(numbers)
  }
}

spec fn places_are_visible(places: Map<Text, Place>, live: Map<Int, Live>, dead: Set<Int>) -> Bool {
  every id, place in places {
    live.get(place.segment) is some(each) and is_visible_at(each.segment.value, place.row, id, dead)
  }
}

spec fn is_visible_at(segment: Segment, row: Int, id: Str, dead: Set<Int>) -> Bool {
  segment.documents.get(row) is some(document)
    and document.content.id == id
    and not dead.has(document.number)
}

spec fn visible_are_placed(places: Map<Text, Place>, live: Map<Int, Live>, dead: Set<Int>) -> Bool {
  every number, each in live {
    every row, document in each.segment.documents {
      dead.has(document.number) or is_placed(places, document.content.id, number, row)
    }
  }
}

spec fn is_placed(places: Map<Text, Place>, id: Str, number: Int, row: Int) -> Bool {
  places.get(id) is some(place) and place.segment == number and place.row == row
}

spec fn counts_agree(live: Map<Int, Live>, dead: Set<Int>) -> Bool {
  every _, each in live { each.visible == count_visible(each.segment.value, dead) }
}

spec fn count_visible(segment: Segment, dead: Set<Int>) -> Int {
  segment.documents.count(document => not dead.has(document.number))
}

// Says whether none of the first `count` rows has a visible document with this ID.
spec fn lacks_id(segment: Segment, count: Int, id: Str, dead: Set<Int>) -> Bool {
  every row in 0..count { not is_visible_at(segment, row, id, dead) }
}

// Says whether `now` is `before` with the visible IDs of the first `count` rows pointed to them.
spec fn has_placed_rows(
  now: Map<Text, Place>,
  before: Map<Text, Place>,
  number: Int,
  segment: Segment,
  count: Int,
  dead: Set<Int>,
) -> Bool {
  every id: Text {
    if lacks_id(segment, count, id, dead) {
      now.get(id) == before.get(id)
    } else {
      now.get(id) is some(place)
        and place.segment == number
        and place.row < count
        and is_visible_at(segment, place.row, id, dead)
    }
  }
}

// Says whether the visible IDs of the first `count` rows all differ, and have no place yet.
spec fn are_new(places: Map<Text, Place>, segment: Segment, count: Int, dead: Set<Int>) -> Bool {
  every row, document in segment.documents {
    row >= count
      or dead.has(document.number)
      or (not places.has(document.content.id) and lacks_id(segment, row, document.content.id, dead))
  }
}

// Says whether adding the segment would leave the maps in agreement.
spec fn has_room_for(
  live: Map<Int, Live>,
  places: Map<Text, Place>,
  number: Int,
  segment: Segment,
  dead: Set<Int>,
) -> Bool {
  not live.has(number)
    and visible_are_placed(places, live, dead)
    and counts_agree(live, dead)
    and (every row, document in segment.documents {
      dead.has(document.number) or lacks_id(segment, row, document.content.id, dead)
    })
    and every id, place in places {
      if lacks_id(segment, segment.documents.size, id, dead) {
        live.get(place.segment) is some(each)
          and is_visible_at(each.segment.value, place.row, id, dead)
      } else {
        not live.has(place.segment)
      }
    }
}

// A number belongs to one stored document.
proof fn numbers_are_unique(catalog: Catalog) {
  claim every a, in_a in catalog.live {
    every b, in_b in catalog.live {
      every i, first in in_a.segment.documents {
        every j, second in in_b.segment.documents {
          first.number != second.number or (a == b and i == j)
        }
      }
    }
  }
}

proof fn made_is_sound(
  catalog: Catalog,
  used: Counters,
  segments: Map<Int, Frozen<Segment>>,
  dead: Set<Int>,
) {
  require catalog.is_made_of(used, segments, dead)
  claim are_sound(used, segments, dead)

  numbers_are_unique(catalog)
  prove every number, segment in segments {
    catalog.live.get(number) is some(live) and identical(segment.documents, live.segment.documents)
  }

  prove every number, segment in segments {
    every row, document in segment.documents {
      dead.has(document.number) or is_placed(catalog.places, document.content.id, number, row)
    }
  }

  prove every a, in_a in segments {
    every b, in_b in segments {
      every i, first in in_a.documents {
        every j, second in in_b.documents { first.number != second.number or (a == b and i == j) }
      }
    }
  }
}

proof fn dead_are_retracted(catalog: Catalog, plan: CommitPlan) {
  require catalog.has_planned(plan)
  claim every at, number in plan.record.dead {
    catalog.layout.is_visible(number) and not plan.record.dead[..at].has(number)
  }

  claim every document: Document {
    if catalog.is_visible(document) {
      plan.record.dead.has(document.number) == plan.retracted.has(document.content.id)
    }
  }

  numbers_are_unique(catalog)
}

spec fn count_left(segment: Segment, dead: Set<Int>, hidden: [Int]) -> Int {
  segment.documents.count(
    document => not dead.has(document.number) and not hidden.has(document.number)
  )
}

proof fn hiding_one(segment: Segment, dead: Set<Int>, hidden: [Int], at: Int) {
  require 0 <= at < hidden.size, not dead.has(hidden[at]), not hidden[..at].has(hidden[at])
  claim count_left(segment, dead, hidden[..at + 1])
    == count_left(segment, dead, hidden[..at])
      - Int(any document in segment.documents { document.number == hidden[at] })
}

proof fn merge_moves_places(catalog: Catalog, record: journal.Merge, output: Segment) {
  require catalog.is_fit(record, output)

  spec dead = catalog.layout.dead

  // The IDs that are visible in the output are just those that were visible in the inputs.
  claim every id, place in catalog.places {
    record.inputs.has(place.segment) == not lacks_id(output, output.documents.size, id, dead)
  }

  claim every document in output.documents {
    not record.purged.has(document.number)
      and (dead.has(document.number)
        or (catalog.places.get(document.content.id) is some(place)
          and record.inputs.has(place.segment)
          and catalog.live[place.segment].segment.documents[place.row] == document))
  }

  // No other segment has a purged document.
  claim every number, each in catalog.live {
    record.inputs.has(number)
      or every document in each.segment.documents { not record.purged.has(document.number) }
  }

  prove every document in output.documents { catalog.is_in(record.inputs, document) }
  prove every document in output.documents {
    dead.has(document.number)
      or (catalog.places.get(document.content.id) is some(place)
        and record.inputs.has(place.segment))
  }

  prove every _, place in catalog.places {
    if record.inputs.has(place.segment) {
      catalog.is_in(record.inputs, catalog.live[place.segment].segment.documents[place.row])
        and output.documents.has(catalog.live[place.segment].segment.documents[place.row])
    }
  }
}

proof fn purging_keeps_counts(live: Map<Int, Live>, before: Set<Int>, after: Set<Int>) {
  require counts_agree(live, before)
  require every _, each in live {
    every document in each.segment.documents {
      before.has(document.number) == after.has(document.number)
    }
  }

  claim counts_agree(live, after)
}
