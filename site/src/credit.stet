// The small print under an entry in a thread or a history. None of it is the author's to type.
import widgets/relative_time { RelativeTime }
import ../../share/teams { Team }

pub view Credit(team: Team?, email: Text?, at: Moment) {
  <small>
    if team is some(it) { "{it.label} · " }
    if email is some(it) { "{it} · " }
    <RelativeTime at={at} is_past={true}/>
  </small>
}
