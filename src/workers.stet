// Builds and writes the outputs of merges in the background (R7).
import cores
import io
import tasks
import ./catalog { MergePlan }
import ./folder { MergeFile }
import ./segment { Segment }

// Any number of merges may be open. Beyond this many, they wait for a worker or for their end.
const worker_count = 4

pub data Job { plan: MergePlan, file: MergeFile }

// Stands for a job that has been started. It's woken when the job is to stop, and when it ends.
pub type Ticket = tasks.Notify

// `contents` is what the worker wrote, which is kept so that the file can be checked against it.
pub data Output { segment: Frozen<Segment>, contents: Frozen<Text> }

// A job that has failed or was stopped has left no file, and nor has one whose output is empty.
type Outcome = built(Output) | failed

type Stage = queued(Job) | running | stopping | ended(Outcome)

type Board {
  stages: Map<Ticket, Stage> = Map(),
  files: Map<Ticket, MergeFile> = Map(),  // for the same jobs
  queue: Deque<Ticket> = Deque(),
}

shared port Jobs = Board {
  add,
  claim_next,
  claim_job,
  ask_to_stop,
  is_stopping,
  end,
  collect,
  outputs,
}

default Jobs = Board {}

const job_added = tasks.Notify.new()

fn Board.add(edit self, ticket: Ticket, take job: Job) {
  @files[ticket] = job.file
  @stages[ticket] = :queued(job)
  @queue.push_back(ticket)
  job_added.wake_all()
}

fn Board.claim_next(edit self) -> (Ticket, Job)? {
  while @queue.pop_front() is some(ticket) {
    if @claim_job(ticket) is some(job) { return (ticket, job) }
  }

  none
}

// Returns the job if nobody has begun it. Whoever gets it has to call `end`.
fn Board.claim_job(edit self, ticket: Ticket) -> Job? {
  some(:queued(job)) = copy @stages.get(ticket) else return none
  @stages[ticket] = :running
  job
}

fn Board.ask_to_stop(edit self, ticket: Ticket) {
  if not @stages.has(ticket) { return }
  match @stages[ticket] {
    :queued(_) => @stages[ticket] = :ended(:failed)
    :running => @stages[ticket] = :stopping
    :stopping | :ended(_) => {}
  }

  ticket.wake_all()
}

fn Board.is_stopping(self, ticket: Ticket) -> Bool { @stages.get(ticket) is some(:stopping) }

fn Board.end(edit self, ticket: Ticket, take outcome: Outcome) {
  @stages[ticket] = :ended(outcome)
  ticket.wake_all()
}

// Returns the outcome and forgets the job, if it has ended. One that `stop_all_in` has already
// collected counts as failed.
fn Board.collect(edit self, ticket: Ticket) -> Outcome? {
  if not @stages.has(ticket) { return :failed }
  :ended(outcome) = copy @stages[ticket] else return none
  @stages.swap_remove(ticket)
  @files.swap_remove(ticket)
  outcome
}

fn Board.outputs(self) -> Map<Ticket, MergeFile> { @files }

// Runs `body` with the workers beside it. Without them, a job is only done when it's waited for.
pub fn run_beside<E>(body: fn() fails E) {
  tasks.cancel_when(body, () => tasks.each_index(worker_count, _ => {
    while job_added.wait_for_item(() => Jobs.claim_next()) is :ok((ticket, job)) {
      run(ticket, job)
    }
  }))
}

pub fn start(take job: Job) -> Ticket {
  ticket = tasks.Notify.new()
  Jobs.add(ticket, job)
  _ = tasks.sleep(0s)  // This lets a worker begin now, and not at the caller's next wait.
  ticket
}

// Waits for the job, and returns its output, or none if that couldn't be written.
pub fn finish(ticket: Ticket) -> Output? {
  if Jobs.claim_job(ticket) is some(job) { run(ticket, job) }

  // A cancel can't cut this short, or the job might write its file after its name had been freed.
  outcome = tasks.uncanceled(forever, () => ticket.wait_for_item(() => Jobs.collect(ticket)))
  match outcome {
    :ok(:built(output)) => output
    :ok(:failed) => none
    :not_yet | :done => panic("a wait that can't be canceled has ended")
  }
}

// Like `finish`, but stops the job if it hasn't begun to write.
pub fn stop(ticket: Ticket) -> Output? {
  Jobs.ask_to_stop(ticket)
  finish(ticket)
}

// Stops and forgets every job that writes in this folder. The caller has to delete their files.
pub fn stop_all_in(path: Path) {
  for ticket, file in Jobs.outputs() {
    if file.is_in(path) { _ = stop(ticket) }
  }
}

fn run(ticket: Ticket, job: Job) { Jobs.end(ticket, build_and_write(ticket, job)) }

fn build_and_write(ticket: Ticket, job: Job) -> Outcome {
  plan = job.plan
  built = tasks.cancel_when(
    () => cores.compute(() => {
      segment = plan.build()
      Output { contents: Frozen.of(segment.encode()), segment: Frozen.of(segment) }
    }),
    () => {
      _ = ticket.wait_until(forever, () => Jobs.is_stopping(ticket))
    },
  )

  output = built else return :failed
  if not plan.is_output_empty() {
    job.file.write(output.contents.value) catch io.Error(_) { return :failed }
  }

  :built(output)
}
