// What an engineer types about a helper, a script or a kind of page. These are apart from the saved
// types, so that a caller can't choose an id or put a script on a page.
import ./catalog { Helper, Script }
import ./page_kinds { PageKind }
import ./sizes { FileSize, Limit }
import ./words { Description, Name }

pub data HelperDetails { name: Name, size: FileSize }

pub fn HelperDetails.new(helper: Helper) -> HelperDetails {
  HelperDetails { name: helper.name, size: helper.size }
}

pub fn HelperDetails.with_id(self, id: Str) -> Helper { Helper { id, name: @name, size: @size } }

pub data ScriptDetails {
  name: Name,
  purpose: Description = "",
  size: FileSize,
  helper_ids: List<Text> = [],
}

pub fn ScriptDetails.new(script: Script) -> ScriptDetails {
  Script { name, purpose, size, helper_ids, .. } = script
  ScriptDetails { name, purpose, size, helper_ids }
}

// A helper that's listed twice is kept once.
pub fn ScriptDetails.with_id(self, id: Str) -> Script {
  Script { id, name: @name, purpose: @purpose, size: @size, helper_ids: Set.of(@helper_ids).keys() }
}

pub data PageDetails { name: Name, description: Description = "", limit: Limit }

pub fn PageDetails.new(page: PageKind) -> PageDetails {
  PageDetails { name: page.name, description: page.description, limit: page.limit }
}
