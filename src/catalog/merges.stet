// Plans a merge, checks its output, and applies it (R7, R9).
part of catalog

// What a merge fixes when it begins (R7). It shares its input segments, and needs nothing else from
// the catalog, so a worker can build the output while the catalog changes.
pub type MergePlan {
  pub readonly inputs: List<Int>,  // in ascending order
  pub readonly purged: Set<Int>,   // the spec's B
  sources: List<Frozen<Segment>>,
}

spec fn MergePlan.reads(self, document: Document) -> Bool {
  any source in @sources { source.documents.has(document) }
}

pub fn Catalog.plan_merge(self, inputs: [Int]) -> MergePlan {
  require inputs.all(input => @layout.segments.has(input))
  claim is_permutation(result.inputs, inputs) and result.inputs.is_sorted()

  // B is the documents of the inputs that are dead now.
  claim every number: Int {
    result.purged.has(number) == (@layout.dead.has(number) and @layout.is_in(inputs, number))
  }

  claim every document: Document { result.reads(document) == @is_in(inputs, document) }

  var purged = Set<Int>()
  for at, input in inputs {
    invariant every number: Int {
      purged.has(number) == (@layout.dead.has(number) and @layout.is_in(inputs[..at], number))
    }

    purged.extend(@layout.segments[input].filter(document => @layout.dead.has(document)))
  }

  MergePlan {
    inputs: inputs.sorted(),
    purged,
    sources: inputs.map(input => copy @live[input].segment),
  }
}

pub fn MergePlan.is_output_empty(self) -> Bool {
  @sources.sum(source => source.documents.size) == @purged.size
}

// Positions depend only on a claim's text, so indexing the claims again keeps them.
pub fn MergePlan.build(self) -> Segment {
  claim every document: Document {
    result.documents.has(document) == (@reads(document) and not @purged.has(document.number))
  }

  var kept = @sources.flat_map(
    source => source.documents.filter(document => not @purged.has(document.number))
  )
  kept.sort_by_int(document => document.number)
  Segment(kept)
}

// Returns the record of a merge that ends now, or none if it needs a number and none is left.
pub fn Catalog.merge_record(self, plan: MergePlan) -> journal.Merge? {
  claim if result is some(record) {
    record.inputs == plan.inputs and layout.are_distinct(record.purged)
  }

  output = if plan.is_output_empty() { none } else { some(try @layout.used.segment.checked_add(1)) }
  journal.Merge { output, inputs: plan.inputs, purged: plan.purged.keys() }
}

// Says whether the layout would accept the merge, and the output has just the documents that it
// would keep, as they are in the inputs.
pub fn Catalog.fits(self, record: journal.Merge, output: Segment) -> Bool {
  claim if result { @is_fit(record, output) }

  number = if output.documents.is_empty() {
    none
  } else {
    @layout.used.segment.checked_add(1) else return false
  }

  if record.output != number { return false }
  kept = @layout.kept_by_merge(record.inputs, Set.of(record.purged)) else return false
  if kept != output.document_numbers() { return false }
  if not record.inputs.all(input => output.agrees_with(@live[input].segment.value)) { return false }

  prove every document in output.documents { @is_in(record.inputs, document) } by {
    prove @layout.is_in(record.inputs, document.number)
  }

  true
}

pub spec fn Catalog.is_fit(self, record: journal.Merge, output: Segment) -> Bool {
  (if record.output is some(number) {
    output.documents.size > 0 and number == @layout.used.segment + 1
  } else {
    output.documents.size == 0
  })
    and @layout.kept_by_merge(record.inputs, Set.of(record.purged)) is some(kept)
    and output.has_numbers(kept)
    and record.inputs.size > 0
    and layout.are_distinct(record.inputs)
    and (every input in record.inputs { @live.has(input) })
    and (every number in record.purged {
      @layout.dead.has(number) and @layout.is_in(record.inputs, number)
    })
    and every document: Document {
      output.documents.has(document)
        == (@is_in(record.inputs, document) and not record.purged.has(document.number))
    }
}

spec fn Catalog.is_in(self, inputs: [Int], document: Document) -> Bool {
  any input in inputs {
    @live.get(input) is some(each) and each.segment.documents.has(document)
  }
}

pub fn Catalog.apply_merge(edit self, record: journal.Merge, take output: Frozen<Segment>) {
  proved require @is_fit(record, output.value)
  claim if layout.are_distinct(record.purged) { record.leads(old @layout, @layout) }

  claim every id: Text { @has(id) == (old self).has(id) }
  claim every number: Int {
    record.inputs.has(number)
      or record.output == number
      or @layout.count_in(number) == (old @layout).count_in(number)
  }

  // A merge changes no document's visibility.
  claim every document: Document { @is_visible(document) == (old self).is_visible(document) }

  spec was = self
  spec merged = output.value
  proof merge_moves_places(self, record, merged)
  if not @layout.install_merge(record.inputs, Set.of(record.purged), record.output) {
    panic("the merge was checked with `fits`")
  }

  remove_live(edit @live, record.inputs)
  proof purging_keeps_counts(@live, was.layout.dead, @layout.dead)
  prove every id: Text {
    lacks_id(merged, merged.documents.size, id, @layout.dead)
      == lacks_id(merged, merged.documents.size, id, was.layout.dead)
  }

  prove visible_are_placed(@places, @live, @layout.dead)
  prove every number, each in @live {
    @layout.segments.get(number) is some(numbers) and each.segment.value.has_numbers(numbers)
  }

  prove every number, _ in @layout.segments { @live.has(number) or record.output == number }

  if record.output is some(number) {
    prove not was.live.has(number)
    prove @layout.segments.get(number) is some(numbers) and merged.has_numbers(numbers)
    add_live(edit @live, edit @places, number, output, @layout.dead)
  }
}
