// A kind of page, such as the front page or an article.
import json { Json }
import ./sizes { Limit }
import ./words { Description, Name }

// Everyone on a team may see all of this, so it's sent to the page as it's saved.
pub data PageKind { key id: Text, name: Name, description: Description, limit: Limit }

pub PageKind is Json
