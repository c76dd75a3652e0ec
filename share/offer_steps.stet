// What a thread records about offers. Each name is a script's, as it was at the time.

pub type OfferStep = offered(Text) | took_back(Text)

// Follows the name of whoever did it.
pub fn OfferStep.phrase(self) -> Text {
  match self {
    :offered(name) => "offered {name}"
    :took_back(name) => "took back the offer of {name}"
  }
}
