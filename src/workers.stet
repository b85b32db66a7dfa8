// Builds and writes the outputs of merges in the background (R7).
//
// All indexes share one queue, so a worker may be stopped while it has any index's job. That job
// then goes back in the queue.
import cores
import io
import tasks
import ./catalog { MergePlan }
import ./folder { MergeFile }
import ./segment { Segment }

// Any number of merges may be open. Beyond this many, they wait for a worker or for their end.
const worker_count = 4

pub data Job { plan: MergePlan, file: MergeFile }

// Stands for a job that has been started. It's woken when the job is to stop, is put back or ends.
pub type Ticket = tasks.Notify

// `contents` is what the worker wrote, which is kept so that the file can be checked against it.
pub data Output { segment: Frozen<Segment>, contents: Frozen<Text> }

// A job that has failed or was stopped has left no file, and nor has one whose output is empty.
type Outcome = built(Output) | failed

type Stage = queued | running | stopping | ended(Outcome)

// The sole right to do a job. However its holder ends, the job isn't left running.
unique type Turn { ticket: Ticket, job: Job } cleanup Jobs.put_back(ticket)

type Board {
  stages: Map<Ticket, Stage> = Map(),
  jobs: Map<Ticket, Job> = Map(),  // for the same tickets
  queue: Deque<Ticket> = Deque(),
}

shared port Jobs = Board {
  add,
  claim_next,
  claim_job,
  ask_to_stop,
  is_stopping,
  is_taken,
  end,
  put_back,
  collect,
  outputs,
}

default Jobs = Board {}

const job_added = tasks.Notify.new()

fn Board.add(edit self, ticket: Ticket, take job: Job) {
  @jobs[ticket] = job
  @enqueue(ticket)
}

fn Board.enqueue(edit self, ticket: Ticket) {
  @stages[ticket] = :queued
  @queue.push_back(ticket)
  job_added.wake_all()
}

fn Board.claim_next(edit self) -> Turn? {
  while @queue.pop_front() is some(ticket) {
    if @claim_job(ticket) is some(turn) { return turn }
  }

  none
}

// Returns none unless the job is queued.
fn Board.claim_job(edit self, ticket: Ticket) -> Turn? {
  if @stages.get(ticket) is not some(:queued) { return none }
  @stages[ticket] = :running
  Turn { ticket, job: @jobs[ticket] }
}

fn Board.ask_to_stop(edit self, ticket: Ticket) {
  if not @stages.has(ticket) { return }
  match @stages[ticket] {
    :queued => @stages[ticket] = :ended(:failed)
    :running => @stages[ticket] = :stopping
    :stopping | :ended(_) => {}
  }

  ticket.wake_all()
}

fn Board.is_stopping(self, ticket: Ticket) -> Bool { @stages.get(ticket) is some(:stopping) }

fn Board.is_taken(self, ticket: Ticket) -> Bool {
  @stages.get(ticket) is some(:running | :stopping)
}

fn Board.end(edit self, ticket: Ticket, take outcome: Outcome) {
  @stages[ticket] = :ended(outcome)
  ticket.wake_all()
}

// Gives up an unfinished job, for someone else to do unless it was asked to stop.
fn Board.put_back(edit self, ticket: Ticket) {
  match @stages[ticket] {
    :running => @enqueue(ticket)
    :stopping => @stages[ticket] = :ended(:failed)
    :queued | :ended(_) => {}
  }

  ticket.wake_all()
}

// Returns the outcome and forgets the job, if it has ended. One that `stop_all_in` has already
// collected counts as failed.
fn Board.collect(edit self, ticket: Ticket) -> Outcome? {
  if not @stages.has(ticket) { return :failed }
  :ended(outcome) = copy @stages[ticket] else return none
  @stages.swap_remove(ticket)
  @jobs.swap_remove(ticket)
  outcome
}

fn Board.outputs(self) -> Map<Ticket, MergeFile> {
  Map.of_pairs(@jobs.map((ticket, job) => (ticket, job.file)))
}

// Runs `body` with the workers beside it. Without them, a job is only done when it's waited for.
pub fn run_beside<E>(body: fn() fails E) {
  tasks.cancel_when(body, () => tasks.each_index(worker_count, _ => {
    while job_added.wait_for_item(() => Jobs.claim_next()) is :ok(turn) { run(turn) }
  }))
}

pub fn start(take job: Job) -> Ticket {
  ticket = tasks.Notify.new()
  Jobs.add(ticket, job)
  _ = tasks.sleep(0s)  // This lets a worker begin now, and not at the caller's next wait.
  ticket
}

// Waits for the job, and returns its output, or none if that couldn't be written.
pub fn finish(ticket: Ticket) -> Output? {
  // A cancel can't cut this short, or the job might write its file after its name had been freed.
  outcome = tasks.uncanceled(forever, () => {
    loop {
      if Jobs.claim_job(ticket) is some(turn) { run(turn) }
      if Jobs.collect(ticket) is some(ended) { return ended }
      _ = ticket.wait_until(forever, () => not Jobs.is_taken(ticket))
    }
  })

  match outcome {
    :built(output) => output
    :failed => none
  }
}

// Like `finish`, but stops the job if it hasn't begun to write.
pub fn stop(ticket: Ticket) -> Output? {
  Jobs.ask_to_stop(ticket)
  finish(ticket)
}

// Stops and forgets every job that writes in this folder. The caller has to delete their files.
pub fn stop_all_in(path: Path) {
  for ticket, file in Jobs.outputs() {
    if file.is_in(path) { _ = stop(ticket) }
  }
}

// Does the job, unless it's asked to stop or this task is canceled before the output is built.
fn run(take turn: Turn) {
  output = build(turn.ticket, turn.job.plan) else return

  // A write that a cancel cut short couldn't be told from a fault of the disk.
  Jobs.end(turn.ticket, tasks.uncanceled(forever, () => write(turn.job, output)))
  turn.cancel_cleanup()
}

fn build(ticket: Ticket, plan: MergePlan) -> Output? {
  tasks.cancel_when(
    () => cores.compute(() => {
      segment = plan.build()
      Output { contents: Frozen.of(segment.encode()), segment: Frozen.of(segment) }
    }),
    () => {
      _ = ticket.wait_until(forever, () => Jobs.is_stopping(ticket))
    },
  )
}

fn write(job: Job, output: Output) -> Outcome {
  if not job.plan.is_output_empty() {
    job.file.write(output.contents.value) catch io.Error(_) { return :failed }
  }

  :built(output)
}
