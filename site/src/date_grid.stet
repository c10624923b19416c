// The calendar in which a household ticks its dates.
import locale
import ../../src/calendar { Closure }
import ../../src/dates { DateChoice, Outlook }
import ./words { day_name }

pub view DateGrid(home_id: Text, choices: List<DateChoice>) {
  // Weeks and weekdays with nothing to offer are left out, which gives a phone more room.
  live useful = choices.filter(it => it.may_change or it.outlook is not :closed(_))
  live weekdays = [1, 2, 3, 4, 5, 6, 7].filter(day => @useful.any(it => it.date.weekday() == day))
  live shown = choices.filter(choice => {
    @weekdays.has(choice.date.weekday())
      and @useful.any(it => it.date.monday() == choice.date.monday())
  })

  if @shown.is_empty() {
    <p class="empty">"The crew has no free dates at the moment."</p>
  }
  <div class="dates" style.--columns={@weekdays.size}>
    for choice in @shown[..min(@weekdays.size, @shown.size)] {
      <div class="weekday" aria-hidden="true">{locale.date(choice.date, :short_weekday)}</div>
    }
    for choice in @shown { <DateTile home_id={home_id} choice={choice}/> }
  </div>
}

view DateTile(home_id: Text, choice: DateChoice) {
  // The box shows what's being saved until the server replies, and goes back if it refuses.
  live saving = Server.dates.set.pending.last_where(call => {
    call.args.home_id == home_id and call.args.date == choice.date
  })

  live is_ticked = @saving?.args.is_ticked else choice.is_ticked

  // A stray tap mustn't give up a booking, so that has a button of its own, which asks first.
  live is_locked = not choice.may_change or choice.outlook is :booked

  <label id="on-{choice.date}" class="date {tone_of(choice.outlook)}">
    <span class="date-top">
      <strong>{locale.date(choice.date, :month_and_day)}</strong>
      <input
        type="checkbox"
        aria-label={day_name(choice.date)}
        aria-describedby="outlook-{choice.date}"
        checked={@is_ticked}
        disabled={@is_locked}
        on.change={Server.dates.set(home_id, choice.date, checked)}
      />
    </span>
    <span class="outlook" id="outlook-{choice.date}">{words_for(choice.outlook, @is_ticked)}</span>
    if choice.neighbors > 0 {
      <span class="neighbors">
        {choice.neighbors.with_noun("neighbor", "neighbors")} <span class="wide-only">
          " can be home"
        </span>
      </span>
    }
  </label>
}

fn words_for(outlook: Outlook, is_ticked: Bool) -> Text {
  match outlook {
    :closed(closure) => closed_words(closure)
    :uncounted => ""
    :needs(more) if is_ticked => "Needs {more} more"
    :needs(more) => "Needs you +{more}"
    :needs_this_home => "Just needs you"
    :enough => "Enough homes"
    :has_room => "Crew has room"
    :full => "Full, standby only"
    :booked => "Booked"
  }
}

table closed_words(closure: Closure) -> Str {
  :past        => ""
  :too_soon    => "Too soon"
  :too_far     => "Not open yet"
  :not_working => "No crew"
  :crews_busy  => "Crew busy"
}

table tone_of(outlook: Outlook) -> Literal {
  :closed(_)           => "is-closed"
  :needs_this_home     => "is-close"
  :enough or :has_room => "is-ready"
  :booked              => "is-booked"
  else                 => "is-open"
}
