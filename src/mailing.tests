import ./deliveries { Delivery }

test "a mail from an earlier release counts once it's accepted, and hides none that's waiting" {
  earlier = json.decode<Notice>(`{"id":"cup","at":0,"team":1}`)
  expect earlier.at == 0 and not earlier.is_for_break

  var delivery = Delivery {}
  delivery.end_mail(:given_up, earlier.is_counted)
  expect delivery.status() is :unqueued

  delivery.add_mail()
  delivery.end_mail(each(MailReport.given_up, MailReport.accepted(0)), earlier.is_counted)
  expect delivery.status() is :waiting

  delivery.end_mail(:accepted(1), earlier.is_counted)
  expect delivery.status() is :sent
}
