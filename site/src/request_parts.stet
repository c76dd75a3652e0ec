// The small print of a request, which is the same wherever it's shown.
import locale
import time
import widgets/relative_time { RelativeTime }
import ../../share/shown_requests { ShownRequest }
import ../../share/statuses { Status }
import ./weight_bar { TeamTag }

pub view StatusBadge(status: Status) {
  <span
    class="badge request-status"
    class.primary={status is :waiting}
    class.success={status is :approved}
    class.danger={status is :declined}
  >
    {status.label}
  </span>
}

pub view Byline(request: ShownRequest) {
  <span class="byline">
    <TeamTag team={request.team}/>
    <span>
      <bdi>{request.requester}</bdi> ", " <RelativeTime at={request.made_at} is_past={true}/>
    </span>
    if request.status is :waiting and request.needed_by is some(day) { <NeededBy day={day}/> }
  </span>
}

view NeededBy(day: time.Date) {
  var today = locale.local_date(Clock.now())

  // A tab may be left open overnight.
  task live {
    loop {
      await sleep(10m)
      @today = locale.local_date(Clock.now())
    }
  }

  if @today is some(today) and day < today {
    <span class="needed-by danger">"Was needed by {locale.date(day)}"</span>
  } else {
    <span class="needed-by">"Needed by {locale.date(day)}"</span>
  }
}
