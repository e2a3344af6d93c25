// Hands mail to the relay that the environment names, and says how each one fared.
import error
import settings
import smtp
import server/mail
import ./mailbox

const relay_options = mail.Options { command_timeout: 60s }

// `unknown` means that the relay got the whole mail but didn't confirm it. Each failure holds why.
pub type Outcome = sent | not_sent(Text) | unknown(Text)

// How a mail fared for its boss, and for each address in its Cc, in that order. It's complete if
// it was sent for all of them.
pub data Delivery { boss: Outcome, copies: List<Outcome>, is_complete: Bool }

pub fn relay_from_env(no_tls: Bool) -> mail.Relay {
  // The library also takes SMTP=log, which would report mail as sent when it was only printed.
  address = settings.peer("SMTP") catch _ { none }
  if address is none {
    fail error.other("set SMTP to the mail relay's HOST:PORT, or use --dry-run to send nothing")
  }

  relay = if no_tls { local_relay() } else { mail.relay("SMTP") }
  if not settings.has("SMTP_LOGIN") { return relay }
  if no_tls {
    fail error.other("SMTP_LOGIN needs TLS, so unset it or leave out --no-tls")
  }

  relay.with_login_from_env("SMTP_LOGIN") catch _ {
    fail error.other("SMTP_LOGIN must be USER:PASSWORD@HOST, with SMTP's host and not another host")
  }
}

fn local_relay() -> mail.Relay {
  mail.relay_plain("SMTP") catch _ {
    fail error.other("with --no-tls, SMTP must be the HOST:PORT of a relay on this machine")
  }
}

// Says whether the relay accepted a mail for one recipient. The boss is at 0, and the Cc follows.
spec fn was_taken(sent: mail.SendResult, at: Int) -> Bool {
  sent is :accepted(_)
    or (sent is :partly_accepted(receipt) and receipt.recipients.get(at)?.status == :accepted)
}

spec fn may_have_been_taken(sent: mail.SendResult, at: Int) -> Bool {
  sent is :outcome_unknown(receipt)
    and receipt.recipients.get(at)?.status is not some(:rejected | :retry)
}

// Says whether an entry of the mail's Cc is its boss's own address.
spec fn is_the_boss(message: smtp.Mail, at: Int) -> Bool {
  message.cc[at].address.as_str().lower_ascii() == message.to[0].address.as_str().lower_ascii()
}

// Says whether the relay has accepted the mail for its boss, and for everyone else in its Cc.
pub spec fn reached_everyone(message: smtp.Mail) -> Bool {
  (any mail.send(_, sending, _) returned sent {
    was_taken(sent, 0)
      and (identical(sending, message) or identical(sending, without_copies(message)))
  })
    and any mail.send(_, sending, _) returned sent {
      identical(sending, message)
        and every at in 0..message.cc.size { was_taken(sent, at + 1) or is_the_boss(message, at) }
    }
}

pub spec fn was_all_accepted() -> Bool {
  every mail.send(_, _, _) returned sent { sent is :accepted(_) }
}

spec fn reached_nobody(sent: mail.SendResult) -> Bool { sent is :rejected(_) | :retry(_) }

// Until it has been greeted and signed in to, a relay can't know who a mail is for.
spec fn ended_before_any_address(sent: mail.SendResult) -> Bool {
  sent is :rejected(receipt) | :retry(receipt)
    and receipt.stage is :invalid | :connect | :greeting | :hello | :tls | :sign_in
}

pub fn without_copies(message: smtp.Mail) -> smtp.Mail { smtp.Mail { ..message, cc: [] } }

// A relay can hang up over one address, or refuse the whole mail for it. Then the boss is tried
// alone. Nothing else is tried again, since that could deliver an unconfirmed mail twice.
pub fn send(relay: mail.Relay, message: smtp.Mail) -> Delivery {
  proved require message.to.size == 1
  claim 1 <= mail.send.calls.size <= 2
  claim if message.cc.is_empty() or was_all_accepted() { mail.send.calls.size == 1 }
  claim before mail.send(_, sending, _) {
    identical(sending, message) or identical(sending, without_copies(message))
  }

  // No boss gets a mail twice. One whose mail a copy may have sunk is tried without it.
  claim if mail.send.calls.size == 2 { mail.send.calls[0].result is some(:rejected(_) | :retry(_)) }
  claim every mail.send(_, sending, _) returned sent {
    if not sending.cc.is_empty() and reached_nobody(sent) and not ended_before_any_address(sent) {
      any mail.send(_, alone, _) returned _ { identical(alone, without_copies(message)) }
    }
  }

  claim result.is_complete == reached_everyone(message)
  claim if was_all_accepted() { result.is_complete }
  claim (result.boss is :sent) == any mail.send(_, _, _) returned sent { was_taken(sent, 0) }

  // A copy counts as sent if the relay took it, or if it's the boss's own and they have their mail.
  // So a boss who has their mail is never among the copies that didn't go.
  claim result.copies.size == message.cc.size
  claim any mail.send(_, sending, _) returned sent {
    identical(sending, message) and every at, outcome in result.copies {
      (outcome is :sent)
        == (was_taken(sent, at + 1) or (is_the_boss(message, at) and result.boss is :sent))
    }
  }

  // A mail that the relay may have taken is never called unsent, which would invite a second copy.
  claim every mail.send(_, _, _) returned sent {
    if may_have_been_taken(sent, 0) { result.boss is :unknown(_) }
  }

  sent = mail.send(relay, message, relay_options)
  var boss = outcome_for(sent, 0)
  if not message.cc.is_empty() and could_be_a_recipients_fault(sent) {
    boss = outcome_for(mail.send(relay, without_copies(message), relay_options), 0)
  }

  copies = List.filled_by(message.cc.size, at => {
    is_own = mailbox.is_same(message.cc[at].address, message.to[0].address)
    if is_own and boss is :sent { Outcome.sent } else { outcome_for(sent, at + 1) }
  })

  Delivery { boss, copies, is_complete: boss is :sent and copies.all(outcome => outcome is :sent) }
}

// Says whether the relay took the mail for nobody, once it may have heard who it was for. With
// pipelining that's sent along with the sender, so a copy can end a session at the sender stage.
fn could_be_a_recipients_fault(sent: mail.SendResult) -> Bool {
  match sent {
    :rejected(receipt) | :retry(receipt) =>
      receipt.stage is not :invalid | :connect | :greeting | :hello | :tls | :sign_in
    :accepted(_) | :partly_accepted(_) | :outcome_unknown(_) => false
  }
}

fn outcome_for(sent: mail.SendResult, at: Int) -> Outcome {
  claim (result is :sent) == was_taken(sent, at)
  claim if may_have_been_taken(sent, at) { result is :unknown(_) }

  match sent {
    :accepted(_) => :sent
    :partly_accepted(receipt) if receipt.recipients[at].status == :accepted => :sent
    :outcome_unknown(receipt) if receipt.recipients[at].status is :accepted | :outcome_unknown =>
      :unknown(reason(receipt, at))
    :partly_accepted(receipt) | :outcome_unknown(receipt) | :rejected(receipt) | :retry(receipt) =>
      :not_sent(reason(receipt, at))
  }
}

fn reason(receipt: mail.Receipt, at: Int) -> Text {
  if receipt.connect_error is some(why) { return "{why}" }

  // Each of a copied mail's recipients may have been refused for a reason of their own.
  own = receipt.recipients[at]
  if receipt.recipients.size > 1 and own.code >= 400 {
    return "the relay answered {own.code} {own.message}"
  }

  if receipt.code >= 400 { return "the relay answered {receipt.code} {receipt.message}" }
  match receipt.stage {
    :invalid => receipt.message
    :hello | :tls => "the relay didn't start a session, perhaps because it has no TLS"
    :end_of_data => "the relay got the mail but didn't confirm it"
    else => "the session with the relay broke off at the {receipt.stage.name} stage"
  }
}
