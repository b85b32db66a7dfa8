// Builds and writes the outputs of merges in the background (R7).
//
// All indexes share one queue, so a worker may be stopped while it has any index's job. That job
// then goes back in the queue.
import cores
import io
import tasks
import ./catalog { MergePlan }
import ./folder { MergeFile }
import ./segment { Segment }

// Any number of merges may be open. Beyond this many, they wait for a worker or for their end.
const worker_count = 4

pub data Job { plan: MergePlan, file: MergeFile }

// Stands for a job that has been started. It's woken when the job is to stop, is put back or ends.
pub type Ticket = tasks.Notify

// A merged segment. `contents` is what the worker wrote, which is kept so that the file can be
// checked against it. A segment without documents isn't written.
pub data Built { segment: Frozen<Segment>, contents: Frozen<Text> }

// A job ends with none if it was stopped or couldn't write, and then it has left no file.
type Stage = queued | running | stopping | ended(Built?)

type Entry { job: Job, stage: Stage = :queued }

// The sole right to do a job. However its holder ends, the job isn't left running.
unique type Turn { ticket: Ticket, job: Job } cleanup Jobs.put_back(ticket)

type Board { entries: Map<Ticket, Entry> = Map(), queue: Deque<Ticket> = Deque() }

shared port Jobs = Board {
  add,
  claim_next,
  claim_job,
  ask_to_stop,
  is_stopping,
  is_taken,
  has_ended,
  end,
  put_back,
  collect,
  merge_files,
}

default Jobs = Board {}

const job_added = tasks.Notify.new()

fn Board.add(edit self, ticket: Ticket, take job: Job) {
  @entries[ticket] = Entry { job }
  @enqueue(ticket)
}

fn Board.enqueue(edit self, ticket: Ticket) {
  @entries[ticket].stage = :queued
  @queue.push_back(ticket)
  job_added.wake_all()
}

fn Board.claim_next(edit self) -> Turn? {
  while @queue.pop_front() is some(ticket) {
    if @claim_job(ticket) is some(turn) { return turn }
  }

  none
}

// Returns none unless the job is queued.
fn Board.claim_job(edit self, ticket: Ticket) -> Turn? {
  edit entry = @entries.get(ticket) else return none
  if entry.stage is not :queued { return none }
  entry.stage = :running
  Turn { ticket, job: entry.job }
}

fn Board.ask_to_stop(edit self, ticket: Ticket) {
  edit entry = @entries.get(ticket) else return
  match entry.stage {
    :queued => entry.stage = :ended(none)
    :running => entry.stage = :stopping
    :stopping | :ended(_) => {}
  }

  ticket.wake_all()
}

fn Board.is_stopping(self, ticket: Ticket) -> Bool {
  @entries.get(ticket) is some(entry) and entry.stage is :stopping
}

fn Board.is_taken(self, ticket: Ticket) -> Bool {
  @entries.get(ticket) is some(entry) and entry.stage is :running | :stopping
}

// A job that `stop_all_in` has already collected has ended too.
fn Board.has_ended(self, ticket: Ticket) -> Bool {
  entry = @entries.get(ticket) else return true
  entry.stage is :ended(_)
}

fn Board.end(edit self, ticket: Ticket, take built: Built?) {
  @entries[ticket].stage = :ended(built)
  ticket.wake_all()
}

// Gives up an unfinished job, for someone else to do unless it was asked to stop.
fn Board.put_back(edit self, ticket: Ticket) {
  match @entries[ticket].stage {
    :running => @enqueue(ticket)
    :stopping => @entries[ticket].stage = :ended(none)
    :queued | :ended(_) => {}
  }

  ticket.wake_all()
}

// Forgets a job that has ended, and returns what it built. Only the first caller gets that.
fn Board.collect(edit self, ticket: Ticket) -> Built? {
  entry = try @entries.swap_remove(ticket)
  :ended(built) = entry.stage else panic("the job has ended")
  built
}

fn Board.merge_files(self) -> Map<Ticket, MergeFile> {
  Map.of_pairs(@entries.map((ticket, entry) => (ticket, entry.job.file)))
}

// Runs `body` with the workers beside it. Without them, a job is only done when it's waited for.
pub fn run_beside<E>(body: fn() fails E) {
  tasks.cancel_when(body, () => tasks.each_index(worker_count, _ => {
    while job_added.wait_for_item(() => Jobs.claim_next()) is :ok(turn) { run(turn) }
  }))
}

pub fn start(take job: Job) -> Ticket {
  ticket = tasks.Notify.new()
  Jobs.add(ticket, job)
  _ = tasks.sleep(0s)  // This lets a worker begin now, and not at the caller's next wait.
  ticket
}

// Waits for the job, or does it if no worker has it. Returns none if it was stopped or couldn't
// write.
pub fn finish(ticket: Ticket) -> Built? {
  // A cancel can't cut this short, or the job might write its file after its name had been freed.
  tasks.uncanceled(
    forever,
    () => while not Jobs.has_ended(ticket) {
      if Jobs.claim_job(ticket) is some(turn) {
        run(turn)
      } else {
        _ = ticket.wait_until(forever, () => not Jobs.is_taken(ticket))
      }
    },
  )

  Jobs.collect(ticket)
}

// Like `finish`, but stops the job if it hasn't begun to write.
pub fn stop(ticket: Ticket) -> Built? {
  Jobs.ask_to_stop(ticket)
  finish(ticket)
}

// Stops and forgets every job that writes in this folder. The caller has to delete their files.
pub fn stop_all_in(path: Path) {
  for ticket, file in Jobs.merge_files() {
    if file.is_in(path) { _ = stop(ticket) }
  }
}

// Does the job, unless it's asked to stop or this task is canceled before the output is built.
fn run(take turn: Turn) {
  built = build(turn.ticket, turn.job.plan) else return

  // A write that a cancel cut short couldn't be told from a fault of the disk.
  Jobs.end(turn.ticket, tasks.uncanceled(forever, () => write(turn.job, built)))
  turn.cancel_cleanup()
}

fn build(ticket: Ticket, plan: MergePlan) -> Built? {
  tasks.cancel_when(
    () => cores.compute(() => {
      segment = plan.build()
      Built { contents: Frozen.of(segment.encode()), segment: Frozen.of(segment) }
    }),
    () => {
      _ = ticket.wait_until(forever, () => Jobs.is_stopping(ticket))
    },
  )
}

fn write(job: Job, built: Built) -> Built? {
  if not job.plan.is_output_empty() {
    job.file.write(built.contents.value) catch io.Error(_) { return none }
  }

  built
}
