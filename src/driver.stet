// Answers the operations on standard input, one reply line for each.
import io
import ./index { Index, MergeUnwritten, Refusal }
import ./lines { Splitter }
import ./operation { BadLine, Operation }
import ./words

const pending = "pending"

// Fails with an `io.Error` if a file or a stream fails. That operation gets no reply.
pub fn serve(edit index: Index) {
  var splitter = Splitter(), replies = Replies {}
  {
    while io.read_stdin_chunk() is some(chunk) {
      splitter.feed(chunk, line => replies.add(answer(edit index, line)))
      replies.send()
    }

    splitter.end_line(line => replies.add(answer(edit index, line)))
  } catch e {
    replies.send()
    fail e
  }

  replies.send()
}

// A run of `pending` replies is sent in one write, which makes a bulk load much faster. Any other
// reply is sent at once, so a kill leaves at most one change done and unacknowledged.
type Replies { unsent: Text = "" }

fn Replies.add(edit self, reply: Str) {
  @unsent.add("{reply}\n")
  if reply != pending { @send() }
}

fn Replies.send(edit self) {
  if not @unsent.is_empty() { io.write_stdout(replace(edit @unsent, "")) }
}

fn answer(edit index: Index, line: [u8]) -> Text {
  perform(edit index, operation.parse(line)) catch e {
    match e {
      BadLine(mistake) => "error {mistake.name}"
      Refusal(refusal) => "error {refusal.word}"
      MergeUnwritten(_) => "error storage"
      io.Error(failure) => fail failure
    }
  }
}

fn perform(edit index: Index, take operation: Operation) -> Text {
  match take operation {
    :add(content) => {
      index.add(content)
      pending
    }
    :retract(id) => {
      index.retract(id)
      pending
    }
    :revise(content) => {
      index.revise(content)
      pending
    }
    :commit => if index.commit() is some(number) { "committed {number}" } else { "nothing" }
    :rollback => {
      index.rollback()
      "rolled back"
    }
    :search(query) => {
      hits = index.search(query)
      listing("hits {hits.size}", hits)
    }
    :show(id) => "claim {index.show(id).fields()}"
    :words(text) => {
      found = words.split(text)
      listing("words {found.size}", found)
    }
    :suggest(text) => {
      listed = index.suggest(text)
      listing("suggestions {listed.size}", listed.map(each => "{each.word}:{each.count}"))
    }
    :segments => listing(
      "segments",
      index.segments().map(each => "{each.number}:{each.visible}/{each.stored}"),
    )
    :begin_merge(name, listed) => listing("merging {name}", index.begin_merge(name, listed))
    :end_merge(name) => {
      merged = index.end_merge(name)
      segment = if merged.segment is some(number) { "{number}" } else { "-" }
      "merged {segment} claims {merged.claims} purged {merged.purged}"
    }
    :drop_merge(name) => {
      index.drop_merge(name)
      "dropped {name}"
    }
    :checkpoint => {
      index.checkpoint()
      "checkpointed"
    }
  }
}

fn listing<T: Shown>(take reply: Text, items: [T]) -> Text {
  for item in items { reply.add(" {item}") }
  reply
}
