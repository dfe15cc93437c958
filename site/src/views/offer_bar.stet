// The terms that the empty cells are shaded for.
import ../rules/calendar { Months }
import ../rules/terms { Media }
import ../state/desk { Asked }
import ../state/store
import ../wording { span_text }

const lengths: List<Months> = [1, 3, 6, 12, 18, 24, 36, 60]

pub view OfferBar() {
  live terms = desk.offer.terms()

  <section class="offer" aria-label="The offer">
    <hgroup>
      <h2>"What can I sell?"</h2>
      <p class="term muted">
        if desk.asked.start != desk.offer.start { "Today is the earliest start: " }
        {span_text(@terms.first, @terms.last)}
      </p>
    </hgroup>
    <label>
      "From"
      <input
        type="date"
        min="{store.today}"
        value={desk.asked.start}
        on.input={desk.ask(Asked { ..desk.asked, start: value })}
      />
    </label>
    <label>
      "For"
      <select value={desk.asked.months} on.change={desk.ask(Asked { ..desk.asked, months: value })}>
        for months in lengths {
          <option value="{months}">{months.with_noun("month", "months")}</option>
        }
        <option value="">"No end date"</option>
      </select>
    </label>
    <div class="segmented" role="group" aria-label="Use on offer">
      for media in Media.all {
        <button
          aria-pressed={desk.asked.media == media}
          on.click={desk.ask(Asked { ..desk.asked, media })}
        >
          if media == :both { "Both" } else { {media.label} }
        </button>
      }
    </div>
    <label>
      <input
        type="checkbox"
        role="switch"
        checked={desk.asked.is_exclusive}
        on.change={desk.ask(Asked { ..desk.asked, is_exclusive: checked })}
      />
      "Exclusive offer"
    </label>
  </section>
}
