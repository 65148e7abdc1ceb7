// Mails each notice once. A relay can't be asked what it already has, so a notice is marked as
// `sending` just before the line that completes its mail, and only one try can hold that mark. If
// the relay's answer is then lost, the notice ends up `unconfirmed`, and isn't sent again.
import codec
import error
import json { Json }
import smtp
import sql { Row }
import server/db { Tx }
import server/jobs
import server/jobs_sql
import server/mail
import server/row
import ./access
import ./mailer { Mailer }

pub type Status = queued | sending | sent | unconfirmed | refused | dismissed
pub Status is Json
pub Status is Row

// Whether the service has stopped trying, and a planner has to decide what happens next.
pub fn Status.needs_planner(self) -> Bool { self is :unconfirmed | :refused }

// A job's owner is the possession's id, and its value is the notice's.
type Deliveries {}
Deliveries is jobs_sql.Queue<Text> { name = "notices" }

// A possession's notices are in one line, so an older one never overtakes a newer one.
pub fn queue(edit tx: Tx, possession_id: Int, notice_id: Int) {
  Deliveries {}.add(edit tx, "{possession_id}", "{notice_id}", line: "notices")
}

// For a notice that's being dismissed. If its job is at the head of the line, that's removed, so
// the next doesn't wait for its retry. A job that's further back ends at its first try.
pub fn unqueue(edit tx: Tx, possession_id: Int, notice_id: Int) {
  owner = "{possession_id}"
  if Deliveries {}.first_for(edit tx, owner) is some(job) and job.value == "{notice_id}" {
    Deliveries {}.cancel(edit tx, owner, job.idempotency_key)
  }
}

// Runs until the server stops. However long the relay is down, a notice waits for it.
pub fn run(outgoing: Mailer) {
  options = jobs.Options { give_up: :not_ever, try_timeout: mail.try_timeout }
  Deliveries {}.run(
    :one_peer,
    (_: Text, job: jobs.Job<Text>) => try_to_send(outgoing, job.value),
    save,
    options,
  )
}

data Letter is Row { id: Int, status: Status, mail_key: Text, subject: Text, body: Text }

// Whether the relay answered the notice's recipient, or the notice itself, with a code from 500
// to 599.
spec fn is_turned_down(sent: mail.SendResult) -> Bool {
  sent is :rejected(receipt) | :retry(receipt)
    and receipt.stage is :recipients | :data | :body | :end_of_data
    and receipt.recipients.any(reply => reply.code / 100 == 5)
}

// Returns the notice's new status. If this fails, it's tried again.
fn try_to_send(outgoing: Mailer, notice_id: Str) -> Status {
  // Only a queued notice is mailed, once, in the words that it was issued with.
  claim before Mailer.send(_, key, subject, text, _) {
    Mailer.send never called
      and last db.one<Letter> returned some(stored)
      and stored.status == :queued
      and key == stored.mail_key
      and subject == stored.subject
      and text == stored.body
  }

  // Any other notice keeps its status, except that one which an earlier try marked is unconfirmed.
  claim every db.one<Letter> returned found {
    if found is some(stored) and stored.status != :queued {
      succeeds and result == if stored.status == :sending { :unconfirmed } else { stored.status }
    }
  }

  // A queued notice isn't settled without being offered to the relay.
  claim if succeeds {
    Mailer.send called or any db.one<Letter> returned some(stored) { stored.status != :queued }
  }

  // The relay's answer decides the status. Any other answer leaves the notice to be tried again.
  claim every Mailer.send returned answer {
    if is_turned_down(answer) {
      succeeds and result == :refused
    } else if answer is :accepted(_) {
      succeeds and result == :sent
    } else if answer is :outcome_unknown(_) {
      succeeds and result == :unconfirmed
    } else {
      fails
    }
  }

  // With no answer, it's only given up on if it can't be written as a mail.
  claim every Mailer.send failed problem {
    if problem is smtp.MessageError(_) { succeeds and result == :refused } else { fails }
  }

  // A notice that the relay may have isn't put back in the queue.
  claim before unmark(_, _) {
    every Mailer.send returned answer { answer is not :accepted(_) | :outcome_unknown(_) }
  }

  letter =
    row.required(db.one<Letter>("select * from {access.notices()} where id = {notice_id}::int8"))
  match letter.status {
    :queued => {}
    :sending => return :unconfirmed  // An earlier try was cut short.
    :sent | :unconfirmed | :refused | :dismissed => return letter.status
  }

  attempt = codec.hex(Random.bytes(16))
  sent = outgoing.send(
    letter.mail_key,
    letter.subject,
    letter.body,
    () => mark(letter.id, attempt),
  ) catch failure {
    match failure {
      smtp.MessageError(problem) => {
        Log.line("notice {letter.id} can't be written as a mail: {problem}")
        return :refused
      }
      error.Error(reason) => {
        unmark(letter.id, attempt)
        fail reason
      }
    }
  }

  if sent is :rejected(receipt) | :retry(receipt) and refusal_in(receipt) is some(reply) {
    Log.line("the relay refused notice {letter.id}: {reply.code} {reply.message}")
    return :refused
  }

  match mail.verdict(sent) {
    :done(_) => :sent
    :outcome_unknown(_) => :unconfirmed
    :retry(reason) | :busy(reason) | :give_up(reason, _) => {
      unmark(letter.id, attempt)
      fail reason
    }
  }
}

// The reply that turned the notice down, if one did. Only the step and the code count. The
// library's own verdict guesses from the reply's other codes, so it mustn't decide this.
fn refusal_in(receipt: mail.Receipt) -> mail.RecipientResult? {
  // The receipt's own code won't do, since it's 0 if the relay refuses and then hangs up.
  [reply] = receipt.recipients else panic("a notice has one recipient")
  is_about_notice = receipt.stage is :recipients | :data | :body | :end_of_data
  if is_about_notice and 500 <= reply.code <= 599 { reply } else { none }
}

// Fails if another try has got there first, or a planner has dismissed it.
fn mark(notice_id: Int, attempt: Str) {
  marked = db.execute("""
    update {access.notices()} set status = 'sending', attempt = {attempt}
    where id = {notice_id} and status = 'queued'
    """)

  if marked != 1 { fail error.other("notice {notice_id} is no longer queued") }
}

// For a try that's known to have sent nothing. It leaves any other try's mark alone.
fn unmark(notice_id: Int, attempt: Str) {
  _ = db.execute("""
    update {access.notices()} set status = 'queued'
    where id = {notice_id} and status = 'sending' and attempt = {attempt}
    """)
}

// A notice that was dismissed during the try stays so.
fn save(_: Text, edit tx: Tx, notice_id: Text, status: Status) {
  saved = tx.execute_and_count("""
    update {access.notices()} set status = {status}
    where id = {notice_id}::int8 and status <> 'dismissed'
    """)

  if saved == 1 and status.needs_planner() {
    tx.log_after_commit("notice {notice_id} is {status}, and needs a planner")
  }
}
