// Hands mail to the relay that the environment names, and says how each one fared.
import error
import settings
import smtp
import server/mail

const relay_options = mail.Options { command_timeout: 60s }

// `unknown` means that the relay got the whole mail but didn't confirm it. Each failure holds why.
pub type Outcome = sent | not_sent(Text) | unknown(Text)

pub fn relay_from_env(no_tls: Bool) -> mail.Relay {
  // The library also takes SMTP=log, which would report mail as sent when it was only printed.
  address = settings.peer("SMTP") catch _ { none }
  if address is none {
    fail error.other("set SMTP to the mail relay's HOST:PORT, or use --dry-run to send nothing")
  }

  relay = if no_tls { local_relay() } else { mail.relay("SMTP") }
  if not settings.has("SMTP_LOGIN") { return relay }
  if no_tls {
    fail error.other("SMTP_LOGIN needs TLS, so unset it or leave out --no-tls")
  }

  relay.with_login_from_env("SMTP_LOGIN") catch _ {
    fail error.other("SMTP_LOGIN must be USER:PASSWORD@HOST, with SMTP's host and not another host")
  }
}

fn local_relay() -> mail.Relay {
  mail.relay_plain("SMTP") catch _ {
    fail error.other("with --no-tls, SMTP must be the HOST:PORT of a relay on this machine")
  }
}

// It tries once, since a second try after an unconfirmed one could deliver the mail twice.
pub fn send(relay: mail.Relay, message: smtp.Mail) -> Outcome {
  claim mail.send.calls.size == 1
  claim before mail.send(_, sending, _) { identical(sending, message) }
  claim (result is :sent) == any mail.send(_, sending, _) returned sent {
    sent is :accepted(_) and identical(sending, message)
  }

  claim every mail.send(_, _, _) returned sent { (sent is :accepted(_)) == (result is :sent) }

  // A mail that the relay may have taken is never called unsent, which would invite a second copy.
  claim if mail.send returned :outcome_unknown(_) { result is :unknown(_) }

  match mail.send(relay, message, relay_options) {
    :accepted(_) => :sent
    :rejected(receipt) | :retry(receipt) => :not_sent(reason(receipt))
    :outcome_unknown(receipt) | :partly_accepted(receipt) => :unknown(reason(receipt))
  }
}

fn reason(receipt: mail.Receipt) -> Text {
  if receipt.connect_error is some(why) { return "{why}" }
  if receipt.code >= 400 { return "the relay answered {receipt.code} {receipt.message}" }
  match receipt.stage {
    :invalid => receipt.message
    :hello | :tls => "the relay didn't start a session, perhaps because it has no TLS"
    :end_of_data => "the relay got the mail but didn't confirm it"
    else => "the session with the relay broke off at the {receipt.stage.name} stage"
  }
}
