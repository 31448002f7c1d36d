// The mail that tells someone that a conservator has cancelled their viewing, before they travel
// for it.
import error
import json { Json }
import smtp
import server/backend { Tx }
import server/jobs
import server/mail
import ../share/wording
import ./mail_settings { Mailer }
import ./state { database }

data Notice { address: Text, viewing_id: Text }

Notice is Json {
  is_saved = true
  removed = ["title", "slot"]
}

data Notices {}

Notices is jobs.Queue {
  name = "notices"
  Value = Notice
}

// The mail is queued in the change that cancels the viewing, so a crash can't lose it.
pub fn tell_of_cancelling(edit tx: Tx, holder_id: Str, viewing_id: Str) {
  address = tx.members.get(holder_id)?.name else return
  Notices {}.add(edit tx, holder_id, Notice { address, viewing_id })
}

// Runs until the server stops. account_mail.stet logs what's wrong with the settings.
pub fn send_all() {
  (mailer, site_url) = (mail_settings.mailer(), mail_settings.site_url()) catch _ { return }
  Notices {}.run_calls(database, :one_peer, job => send(mailer, site_url, job.value))
}

fn send(mailer: Mailer, site_url: Href, notice: Notice) {
  address = smtp.Address.parse_international(notice.address)
    else fail jobs.give_up(error.other("bad address"))
  link: Href = "{site_url}/viewings/{notice.viewing_id}"
  viewing = database.state().cancelled_viewing(notice.viewing_id)
  work = database.state().work_name(viewing)
  when = "{viewing.slot.day} at {wording.clock(viewing.slot.start)}"
  message = smtp.Mail {
    sender: smtp.Mailbox { name: "Viewing Hours", address: mailer.sender },
    to: [smtp.Mailbox { name: "", address }],
    subject: "Your viewing has been cancelled",
    text: "A conservator has cancelled your viewing of “{work}” on {when}.\n\n{link}\n",
  }

  with mail.Transport = mailer.relay { jobs.require_sent(mail.try_send("", message)) }
}
