// Cuts the driver's input into lines, in bounded memory. Unlike std's line readers, it keeps a CR
// or a byte-order mark, and goes on after a line that's too long.

pub const max_line_bytes = 70_000

pub type Splitter { unfinished: List<u8> = [] }

pub fn Splitter.new() -> Splitter { Splitter {} }

// Calls `handle` with each line that this chunk ends, unless the line is empty. Of a line that's
// too long, `handle` gets only enough to tell that it is.
pub fn Splitter.feed<E>(edit self, chunk: [u8], handle: fn([u8]) fails E) {
  var rest = chunk
  loop {
    (piece, after) = rest.cut('\n')
    @unfinished.extend(piece.first_items(max_line_bytes + 1 - @unfinished.size))
    rest = after else return
    @end_line(handle)
  }
}

// Ends the current line. Call it at the end of the input, since the last LF is optional.
pub fn Splitter.end_line<E>(edit self, handle: fn([u8]) fails E) {
  if not @unfinished.is_empty() { handle(@unfinished) }
  @unfinished.clear()
}
