// What can happen to a page. Each name is a script's or a helper's, as it was at the time.
import json { Json }

pub type Change = approved(Text) | withdrawn(Text) | edited(Text) | limit_set

pub Change is Json

// Follows the name of whoever did it.
pub fn Change.phrase(self) -> Text {
  match self {
    :approved(name) => "approved {name}"
    :withdrawn(name) => "took off {name}"
    :edited(name) => "edited {name}"
    :limit_set => "changed the limit"
  }
}
