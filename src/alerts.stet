// Mails an astronomer when a defect reaches her results, since she may not visit for weeks.
import error
import json { Json }
import smtp
import server/backend { Tx }
import server/jobs
import server/mail
import ../share/few { first_few }
import ./mail_settings { Mailer }
import ./records { DefectNumber, ResultNumber }
import ./register { Register }
import ./state { database }
import ./summaries { DefectSummary }
import ./tracing { Trace }

data Alert { defect: DefectNumber, author_id: Text }

Alert is Json { is_saved = true }

data Alerts {}

Alerts is jobs.Queue {
  name = "alerts"
  Value = Alert
}

const max_listed = 20

// Call this in the change that posts or amends a defect, or corrects a result. It alerts just the
// authors of results that the defect didn't reach before.
pub fn queue(edit tx: Tx, register: Register, defect: DefectNumber, reached_before: Trace) {
  newly_reached = in_use(register, defect).filter(number => not reached_before.has(number))
  for author_id in Set.of(newly_reached.map(number => register.at(number).author_id)) {
    Alerts {}.add(edit tx, author_id, Alert { defect, author_id })
  }
}

// Sends the alerts until the server stops. account_mail.stet logs it if mail isn't set up.
pub fn send_queued() {
  (mailer, site_url) = (mail_settings.mailer(), mail_settings.site_url()) catch _ { return }

  // A relay may word a full mailbox or a sending limit as a refusal, so even those are tried again.
  options = jobs.Options { give_up: :not_ever }
  Alerts {}.run_calls(database, :one_peer, job => send(mailer, site_url, job.value), options)
}

// This looks again at each try, since the defect may have been withdrawn, or she may have left.
fn send(mailer: Mailer, site_url: Href, alert: Alert) {
  member = database.members().get(alert.author_id) else return
  register = Register(database.state(), alert.author_id)
  hers = in_use(register, alert.defect).filter(number => register.is_mine(number))
  if member.disabled or hers.is_empty() { return }

  address = smtp.Address.parse_international(member.name)
    else fail jobs.give_up(error.other("that isn't an email address"))
  message = smtp.Mail {
    sender: smtp.Mailbox { name: "Rerun Register", address: mailer.sender },
    to: [smtp.Mailbox { name: "", address }],
    subject: "Defect D{alert.defect} reaches {hers.size} of your results",
    text: alert_text(register, DefectSummary(register, alert.defect), hers, site_url),
  }

  with mail.Transport = mailer.relay { jobs.require_sent(mail.try_send("", message)) }
}

fn alert_text(
  register: Register,
  defect: DefectSummary,
  hers: [ResultNumber],
  site_url: Href,
) -> Text {
  var text = "D{defect.number}: {defect.title}\n{defect.step}, {defect.versions.describe()}\n\n"
  text.add("These results of yours are suspect:\n")
  lines = first_few(hers, max_listed, number => "- R{number} {register.at(number).details.title}\n")
  text.add(lines.first.join(""))
  if lines.left_out() > 0 { text.add("- and {lines.left_out()} more\n") }
  "{text}\nSee why, and what to rerun first, at {site_url}\n"
}

fn in_use(register: Register, defect: DefectNumber) -> List<ResultNumber> {
  claim every number: ResultNumber {
    result.has(number)
      == (register.needs_rerun(number)
        and register.suspicion.traces.get(defect) is some(reached)
        and reached.has(number))
  }

  found = register.reached_by(defect).keys()

  // A search that starts with nothing cached needs this.
  prove every number: ResultNumber { found.has(number) == register.reaches(defect, number) }
  prove every number in found { register.suspicion.is_suspect(number) }
  prove every number in found { 1 <= Int(number) <= register.ledger.size }
  found.filter(number => register.at(number).fate is :in_use)
}
