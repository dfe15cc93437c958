// The terms that the empty cells are shaded for.
import ../rules/calendar { Months }
import ../rules/start_day { StartDay }
import ../rules/terms { Media }
import ../state/clock
import ../state/desk { Asked }
import ../wording { span_text }

const lengths: List<Months> = [1, 3, 6, 12, 18, 24, 36, 60]

pub view OfferBar() {
  live terms = desk.offer.terms()
  live counts_from_today = if desk.asked.start is some(from) { from < clock.today } else { true }

  <section class="offer" aria-label="The offer">
    <hgroup>
      <h2>"What can I sell?"</h2>
      <p class="term muted">
        if @counts_from_today {
          if @terms.first == clock.today {
            "Today is the earliest start: "
          } else {
            "Counting from today: "
          }
        }
        {span_text(@terms.first, @terms.last)}
      </p>
    </hgroup>
    <label>
      "From"
      <input
        type="date"
        min="{clock.today}"
        value={desk.asked.start}
        on.input={desk.ask(Asked { ..desk.asked, start: value })}
      />
    </label>
    <label>
      "Starts on"
      <select
        value={desk.asked.starts_on}
        on.change={desk.ask(Asked { ..desk.asked, starts_on: value })}
      >
        for kind in StartDay.all { <option value={kind.name}>{kind.label}</option> }
      </select>
    </label>
    <label>
      "For"
      <select value={desk.asked.months} on.change={desk.ask(Asked { ..desk.asked, months: value })}>
        for months in lengths {
          <option value="{months}">{months.with_noun("month", "months")}</option>
        }
        <option value="">"No end date"</option>
      </select>
    </label>
    <div class="segmented" role="group" aria-label="Use on offer">
      for media in Media.all {
        <button
          aria-pressed={desk.asked.media == media}
          on.click={desk.ask(Asked { ..desk.asked, media })}
        >
          if media == :both { "Both" } else { {media.label} }
        </button>
      }
    </div>
    <label>
      <input
        type="checkbox"
        role="switch"
        checked={desk.asked.is_exclusive}
        on.change={desk.ask(Asked { ..desk.asked, is_exclusive: checked })}
      />
      "Exclusive offer"
    </label>
  </section>
}
