// Links to try. Apart from Proofpoint's, their hosts are reserved for examples, so none of them
// leads anywhere.
import codec

pub table Example | title: Str {
  wrapped         | "Links inside links"
  rewritten       | "Proofpoint and Base64"
  at_sign         | "A name before the @"
  look_alike      | "Look-alike letters"
  repeats         | "Repeats and dots"
  every_part      | "Every part"
}

pub fn Example.link(self) -> Text {
  match self {
    :wrapped => wrapped_link()
    :rewritten => rewritten_link()
    :at_sign => "https://accounts.google.com:signin@0xcb007107/verify?user=ann%40acme.example"
    :look_alike => "https://www.p\u{430}yp\u{430}l.com.billing.example/refund"
    :repeats => "https://shop.example/help/./faq/../%2e%2e/login?next=%2Fcart&lang=en"
      + "&next=https%253A%252F%252Fprizes.example%252Fclaim"
    :every_part =>
      "https://ann@münchen.example:8443/maps/caf%C3%A9s?open=now&near=Marienplatz%201#results"
  }
}

// A mail filter wraps a newsletter's tracker, which wraps a false sign-in page.
fn wrapped_link() -> Text {
  bait = "https://www.paypal.com@account-check.example/signin?email=ann%40acme.example"
  tracker = "https://click.newsletter.example/track?campaign=winter&to={bait.percent_encode()}"
  "https://safelinks.mailguard.example/v2/scan?url={tracker.percent_encode()}"
    + "&data=05%7C02%7Cann%2540acme.example%7C8d41c7&reserved=0#message"
}

// Version 3 wraps version 2, which wraps a tracker that has the real link in Base64.
fn rewritten_link() -> Text {
  bait = codec.base64_url("https://bank.example@parcel-fees.example/pay")
  tracker = "https-3A__click.newsletter.example_c_{bait}-3Fid-3D7"
  "https://urldefense.com/v3/__https://urldefense.proofpoint.com/v2/url?u={tracker}"
    + "&d=DwMFaQ*top__;Iw!!Ab!cd$"
}
