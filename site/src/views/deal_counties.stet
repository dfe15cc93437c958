// The part of a deal's form that says which counties it covers.
import icons { Icon }
import ../rules/ids { CountyId }
import ../state/store
import ../wording { alphabetical }

// `ticked` is none while the deal follows its paper. Its own counties start as `initial`.
pub view DealCounties(
  edit ticked: List<CountyId>?,
  initial: [CountyId],
  choices: [CountyId],
  clashing: [CountyId],
) {
  // The ticks are kept while the deal follows its paper, in case that was a slip.
  var set_aside: List<CountyId>? = none

  // Bringing them back would undo what another tab has changed meanwhile.
  task forget_old_ticks {
    restart on initial

    @set_aside = none
  }

  fn tick(county: CountyId, is_ticked: Bool) {
    others = (@ticked else []).filter(other => other != county)
    @ticked = if is_ticked { others + [county] } else { others }
  }

  <fieldset class="deal-counties">
    <legend>"Counties"</legend>
    <label>
      <input
        type="radio"
        name="deal-counties"
        checked={@ticked is none}
        on.change={@set_aside = @ticked.take()}
      />
      "Follows the paper’s territory"
    </label>
    <label>
      <input
        type="radio"
        name="deal-counties"
        checked={@ticked is not none}
        on.change={@ticked = (@set_aside else initial).filter(county => choices.has(county))}
      />
      "Has its own counties"
    </label>
    if @ticked is some(own) {
      <div class="ticks" role="group" aria-label="The deal’s counties">
        for county in alphabetical(store.book, choices) {
          <label class.clashing={clashing.has(county)}>
            <input type="checkbox" checked={own.has(county)} on.change={tick(county, checked)}/>
            <span>{store.book.counties[county].name}</span>
            if clashing.has(county) { <small><Icon name={icons.zap}/>"clash"</small> }
          </label>
        }
      </div>
      <div class="tally">
        <small class="muted">
          "{choices.count(county => own.has(county))} of {choices.size} ticked"
        </small>
        <button type="button" class="ghost small" on.click={@ticked = copy choices}>
          "Tick all"
        </button>
        <button type="button" class="ghost small" on.click={@ticked = []}>"Untick all"</button>
      </div>
    }
  </fieldset>
}
