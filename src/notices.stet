// The mail that tells someone that a conservator has cancelled their viewing, before they travel
// for it, and the warnings that conservators get if it doesn't go.
import error
import json { Json }
import smtp
import server/backend { Now, Tx, User }
import server/jobs
import server/mail
import server/rules
import ../share/hours { Slot }
import ../share/wording
import ./account
import ./mail_settings { Mailer }
import ./state { database, permit, State }

data Notice { address: Text, viewing_id: Text }

Notice is Json {
  is_saved = true

  // An earlier release saved these too, and its mail may still be waiting. They're now looked up as
  // the mail is sent, which gives the work's present name, and keeps a large cancelling small.
  removed = ["title", "slot"]
}

data Notices {}

Notices is jobs.Queue {
  name = "notices"
  Value = Notice
}

// `State.cancel_viewing` calls this in the change that cancels it, so a crash can't lose the mail.
pub fn queue_mail(edit tx: Tx, holder_id: Str, viewing_id: Str) {
  address = tx.members.get(holder_id)?.name else return
  Notices {}.add(edit tx, holder_id, Notice { address, viewing_id })
}

// Runs until the server stops. account_mail.stet logs what's wrong with the settings.
pub fn send_all() {
  (mailer, site_url) = (mail_settings.mailer(), mail_settings.site_url()) catch _ { return }
  Notices {}.run(
    database,
    :one_peer,
    job => send_or_mark_given_up(mailer, site_url, job.value),
    record_sent,
  )
}

fn record_sent(edit db: State, edit _tx: Tx, notice: Notice, _sent: ()) {
  db.mark_told(notice.viewing_id)
}

// This is one try. Unless the relay takes the mail it fails, so the holder stays untold.
fn send_or_mark_given_up(mailer: Mailer, site_url: Href, notice: Notice) {
  claim if succeeds {
    any mail.try_send(_, _) returned verdict { verdict is :done(_) }
  }

  verdict = offer_to_relay(mailer, site_url, notice)

  // The queue also gives up after three days, by when the warning is already there.
  if verdict is :give_up(_, _) {
    database.change(rules.no_caller(), (db, _) => db.mark_given_up(notice.viewing_id))
  }

  jobs.require_sent(verdict)
}

// Writes the mail, and returns the relay's answer. It saves nothing.
fn offer_to_relay(mailer: Mailer, site_url: Href, notice: Notice) -> error.Verdict<Text> {
  address = smtp.Address.parse_international(notice.address)
    else return :give_up(error.other("bad address"), none)
  link: Href = "{site_url}/viewings/{notice.viewing_id}"
  viewing = database.state().viewing_for_notice(notice.viewing_id)
  work = database.state().work_name(viewing)
  when = "{viewing.slot.day} at {wording.clock(viewing.slot.start)}"
  message = smtp.Mail {
    sender: smtp.Mailbox { name: "Viewing Hours", address: mailer.sender },
    to: [smtp.Mailbox { name: "", address }],
    subject: "Your viewing has been cancelled",
    text: "A conservator has cancelled your viewing of “{work}” on {when}.\n\n{link}\n",
  }

  with mail.Transport = mailer.relay { mail.try_send("", message) }
}

// ## Warnings

// `id` is the cancelled viewing's.
pub data Warning { key id: Text, name: Text, address: Text, work_name: Text, slot: Slot }

// Soonest first. A query that takes the State couldn't read the addresses.
export query warnings(user: User, now: Now) -> List<Warning> {
  viewer = permit(user, :conserve)
  (db, everyone) = (database.state(), database.members())
  listed = db.ids_to_warn_of(viewer, now).map(id => {
    viewing = db.viewing_for_notice(id)
    (holder_id, _) = db.request(viewer, id) else panic("a conservator sees every request")
    Warning {
      id,
      name: account.name_of(db, holder_id),
      address: everyone.get(holder_id)?.name else panic("a holder's account is never removed"),
      work_name: db.work_name(viewing),
      slot: viewing.slot,
    }
  })

  listed.sorted_by(it => (it.slot.day.day_number(), it.slot.start))
}

// A cancelled viewing never changes, so its id is enough. The mail is still tried.
export mutation mark_told(user: User, edit db: State, id: Text) {
  _ = permit(user, :conserve)
  db.mark_told(id)
}
