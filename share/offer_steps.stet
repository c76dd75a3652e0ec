// What a thread records about offers. Each name is a script's, as it was at the time.

pub type OfferStep =
  | offered(Text)
  | took_back(Text)
  // This one is in the thread of the script that came off.
  | made_way(request_id: Text, name: Text)

// Follows the name of whoever did it. What a script made way for is left to a link.
pub fn OfferStep.phrase(self) -> Text {
  match self {
    :offered(name) => "offered {name}"
    :took_back(name) => "took back the offer of {name}"
    :made_way(_, _) => "took it off the page, to make way for"
  }
}
