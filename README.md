# Cricket qualification scenario mailer

An HTTP service that keeps a round-robin tournament's points table, and mails each captain what
their team needs to reach the knockouts.
