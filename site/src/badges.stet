// The labels that say how pressing a recall is.
import icons { Icon }
import locale
import time
import ../../src/recalls { Summary }

fn local_today() -> time.Date { locale.local_date(Clock.now()) else time.date(Clock.now()) }

pub var today = local_today()

// A ward's screen may be left open overnight.
task keep_date {
  loop {
    await sleep(1m)
    @today = local_today()
  }
}

pub fn is_overdue(recall: Summary, day: time.Date) -> Bool {
  recall.closed_at is none
    and not recall.counts.is_settled()
    and recall.notice.due is some(due)
    and due < day
}

pub view Badges(recall: Summary) {
  <div class="badges">
    if recall.closed_at is some(closed_at) {
      <span class="badge"><Icon name={icons.lock}/>"Closed {locale.moment_date(closed_at)}"</span>
    } else {
      if recall.notice.is_urgent {
        <span class="badge danger"><Icon name={icons.triangle_alert}/>"Urgent"</span>
      }
      if recall.notice.due is some(due) {
        day = locale.date(due, if due.year == @today.year { :month_and_day } else { :medium })
        if is_overdue(recall, @today) {
          <span class="badge danger">"Overdue since {day}"</span>
        } else if due == @today {
          <span class="badge warning">"Due today"</span>
        } else {
          <span class="badge">"Due {day}"</span>
        }
      }
    }
  </div>
}
