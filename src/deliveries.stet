// What has become of the mail to one captain.
import json { Json }

pub type MailStatus = unqueued | sent | waiting | failed
pub MailStatus is Json { unqueued as "none" }

// `queued` counts every mail that was ever queued. Each change to a result or to the address queues
// one, so a mail is up to date just if `queued` hasn't moved since it was written. `is_sent` is
// whether the relay has accepted one that's up to date.
pub data Delivery { queued: Int = 0, waiting: Int = 0, is_sent: Bool = false }

// How the tries at one mail ended. `accepted` holds what `queued` was when the mail was written.
pub type MailReport = accepted(Int) | given_up

pub fn Delivery.status(self) -> MailStatus {
  if @is_sent { return :sent }
  if @waiting > 0 { return :waiting }
  if @queued > 0 { :failed } else { :unqueued }
}

pub fn Delivery.add_mail(edit self) {
  claim @queued > old @queued and @status() is not :sent

  @queued += 1
  @waiting += 1
  @is_sent = false
}

// A mail that an earlier release queued isn't counted in `queued` or `waiting`.
pub fn Delivery.end_mail(edit self, report: MailReport, is_counted: Bool) {
  claim @queued == old @queued
  claim (@status() is :sent) == ((old self).status() is :sent or report == :accepted(@queued))

  if is_counted { @waiting -= 1 }
  if report == :accepted(@queued) { @is_sent = true }
}
