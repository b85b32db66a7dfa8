// Plans a commit, and applies it (R4).
part of catalog

pub type CommitPlan {
  pub readonly record: journal.Commit,
  pub readonly segment: Frozen<Segment>,  // It has no documents if the commit only retracts.
  pub readonly retracted: List<Text>,
}

// Says whether the IDs are those of different visible claims, and the additions would leave no ID
// visible twice.
pub spec fn Catalog.accepts(self, added: [Claim], retracted: [Text]) -> Bool {
  retracted.all_distinct(id => id)
    and added.all_distinct(content => content.id)
    and (every id in retracted { @has(id) })
    and every content in added { not @has(content.id) or retracted.has(content.id) }
}

// Says whether the plan was made from this state.
pub spec fn Catalog.has_planned(self, plan: CommitPlan) -> Bool {
  used = @layout.used
  documents = plan.segment.documents
  plan.record.number == used.commit + 1
    and plan.record.count == documents.size
    and (if plan.record.segment is some(number) {
      documents.size > 0 and number == used.segment + 1
    } else {
      documents.size == 0
    })
    and (every row, document in documents { document.number == used.document + 1 + row })
    and plan.record.dead.size == plan.retracted.size
    and (every at, id in plan.retracted { @number_of(id) == plan.record.dead[at] })
    and plan.retracted.all_distinct(id => id)
    and documents.all_distinct(document => document.content.id)
    and every document in documents {
      not @has(document.content.id) or plan.retracted.has(document.content.id)
    }
}

spec fn Catalog.number_of(self, id: Str) -> Int? {
  place = try @places.get(id)
  (try (try @live.get(place.segment)).segment.documents.get(place.row)).number
}

// Numbers the additions, and finds the documents of the retracted IDs (R4).
pub fn Catalog.plan_commit(
  self,
  take added: List<Claim>,
  take retracted: List<Text>,
) -> CommitPlan {
  require @layout.used.can_commit(added.size)
  proved require @accepts(added, retracted)
  claim @has_planned(result)
  claim result.retracted == old retracted
  claim result.segment.documents.map(document => document.content) == old added

  used = @layout.used
  record = journal.Commit {
    number: used.commit + 1,
    segment: if added.is_empty() { none } else { used.segment + 1 },
    count: added.size,
    dead: retracted.map(id => (@find(id) else panic("a retracted ID is visible")).number),
  }

  var documents = List<Document>()
  for at, content in take added {
    invariant documents.size == at and every row, document in documents {
      document.number == used.document + 1 + row and document.content == (old added)[row]
    }

    documents.push(Document { number: used.document + 1 + at, content })
  }

  CommitPlan { record, segment: Frozen.of(Segment(documents)), retracted }
}

// Returns the segments that hold the documents which the commit retracts.
pub fn Catalog.shrunk_by(self, plan: CommitPlan) -> List<Int> {
  proved require @has_planned(plan)
  claim every number, documents in @layout.segments {
    result.has(number) or every document in documents { not plan.record.dead.has(document) }
  }

  plan.retracted.map(id => @places[id].segment)
}

pub fn Catalog.apply_commit(edit self, plan: CommitPlan) {
  require plan.record.number == @layout.used.commit + 1
  proved require @has_planned(plan)
  claim plan.record.leads(old @layout, @layout)
  claim every number: Int {
    plan.record.segment == number
      or @layout.segments.get(number) == (old @layout).segments.get(number)
  }

  // The documents that it hides are those of the retracted IDs.
  claim every document: Document {
    @is_visible(document)
      == (plan.segment.documents.has(document)
        or ((old self).is_visible(document) and not plan.retracted.has(document.content.id)))
  }

  spec was = self
  proof numbers_are_unique(self)
  proof dead_are_retracted(self, plan)
  @layout.commit(plan.segment.documents.size, plan.record.dead)
  for at, id in plan.retracted {
    invariant every other: Text {
      @places.get(other)
        == if plan.retracted[..at].has(other) { none } else { was.places.get(other) }
    }

    invariant every number, _ in was.live { @live.has(number) }
    invariant every number, each in @live {
      was.live.get(number) is some(before)
        and identical(before.segment, each.segment)
        and each.visible == count_left(each.segment.value, was.layout.dead, plan.record.dead[..at])
    }

    prove every number, each in was.live {
      count_left(each.segment.value, was.layout.dead, plan.record.dead[..at + 1])
        == count_left(each.segment.value, was.layout.dead, plan.record.dead[..at])
          - Int(number == was.places[id].segment)
    } by {
      hiding_one(each.segment.value, was.layout.dead, plan.record.dead, at)
    }

    place = @places.swap_remove(id) else panic("a retracted ID is visible")
    @live[place.segment].visible -= 1
  }

  prove places_are_visible(@places, @live, @layout.dead)
  prove visible_are_placed(@places, @live, @layout.dead)
  if plan.record.segment is some(number) {
    prove not @live.has(number)
    prove are_new(@places, plan.segment.value, plan.segment.documents.size, @layout.dead)
    add_live(edit @live, edit @places, number, plan.segment, @layout.dead)
  }

  prove every document in plan.segment.documents { not @layout.dead.has(document.number) }

  // Every earlier segment is still there.
  prove every number, before in was.live {
    @live.get(number) is some(each) and identical(before.segment, each.segment)
  }

  prove every document: Document {
    @stores(document) == (was.stores(document) or plan.segment.documents.has(document))
  }
}
