// The one task that owns the schedule. Connections reach it through a mailbox, and it takes their
// requests one at a time.
import server/mailbox
import ./schedule { Rate, Schedule }

pub shared port Owner = mailbox.Mailbox<Request, Reply>

pub type Request = status
pub type Reply = status(Status)

pub data Status { rate: Rate }

// Answers requests until the task is canceled.
pub fn serve(schedule: Schedule) { mailbox.serve(Owner, request => answer(schedule, request)) }

fn answer(schedule: Schedule, request: Request) -> Reply {
  match request {
    :status => :status(Status { rate: schedule.rate })
  }
}
