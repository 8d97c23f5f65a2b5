// Makes drafts on another thread. Meanwhile the screen still answers, so Esc can cancel one, a
// failed save is still retried, and an early Enter can't wait in line and take a draft unseen.
import cores
import tasks
import ./draft_dialog { Stage }
import ./drafts { Kind }
import ./view { Screen }
import ./year { Year }

pub data Request { year: Frozen<Year>, kind: Kind }

// This is woken by a new request, and by its answer.
pub const changed = tasks.Notify.new()

// What the screen is waiting for, and the answer once it's ready.
pub data Desk { request: Request? = none, answer: Stage? = none }

pub shared port Drafter = Desk { ask, unanswered, reply }

// Returns the answer if it's ready. Any earlier request is abandoned.
fn Desk.ask(edit self, request: Request?) -> Stage? {
  if request != @request {
    @request = request
    @answer = none
    changed.wake_all()
  }

  @answer
}

fn Desk.unanswered(self) -> Request? {
  if @answer is none { @request } else { none }
}

fn Desk.reply(edit self, request: Request, answer: Stage) {
  if request != @request { return }
  @answer = answer
  changed.wake_all()
}

// Asks for the draft that the screen is waiting for, if any, and shows it once it's ready.
pub fn attend_to(edit screen: Screen) {
  request: Request? = if screen.dialog is :draft(:working(kind)) {
    Request { year: screen.app.year(), kind }
  } else {
    none
  }

  if Drafter.ask(request) is some(stage) { screen.dialog = :draft(stage) }
}

// Answers requests until it's canceled.
pub fn run() {
  while changed.wait_for_item(() => Drafter.unanswered()) is :ok(request) {
    answer = tasks.cancel_when(
      () => answer_to(request),
      () => {
        _ = changed.wait_until(() => Drafter.unanswered() != request)
      },
    )

    if answer is some(stage) { Drafter.reply(request, stage) }
  }
}

// Returns none if it's canceled. A panic mustn't end the program, which may have unsaved changes.
fn answer_to(request: Request) -> Stage? {
  tasks.isolated(() => cores.compute(() => {
    draft_dialog.finished(request.year, request.kind, drafts.draft(request.year, request.kind))
  })) catch report {
    Stage.failed("{report}")
  }
}
