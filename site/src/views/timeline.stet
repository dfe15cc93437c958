// Terms drawn as bars over the same months, so that gaps and overlaps can be seen.
import ../ruler { Ruler }
import ../rules/clash { Promise }
import ../rules/opening { Verdict }
import ../rules/terms { Offer, Terms }
import ../wording { rights_text, terms_text }

// A deal that's `harmless` is in a neighboring paper, but has no bearing on the offer.
pub type Tone = exclusive | shared | harmless | clash | offer | opening

pub data Lane { label: Text, terms: Terms, tone: Tone }

pub fn lane_for(promise: Promise, paper: Str, tone: Tone? = none) -> Lane {
  terms = promise.right.terms
  Lane {
    label: paper,
    terms,
    tone: tone else if terms.is_exclusive { :exclusive } else { :shared },
  }
}

pub view Timeline(scale: Ruler, lanes: [Lane]) {
  <figure class="timeline">
    <div class="years" aria-hidden="true">
      for date in scale.new_years() key date.year {
        left = scale.position(date)

        // At the very end, a line has no room for its label.
        <span style.left="{left}%">
          if left < 89.0 { "{date.year}" }
        </span>
      }
    </div>
    for at, lane in lanes key at {
      bar = scale.bar(lane.terms) else continue
      <div class="lane">
        <span>{lane.label} " " <small>{rights_text(lane.terms)}</small></span>
        <div
          class="bar {lane.tone.name}"
          class.runs-on={lane.terms.last > scale.last}
          role="img"
          aria-label={terms_text(lane.terms)}
          data-tip={terms_text(lane.terms)}
          style.margin-left="{bar.left}%"
          style.width="{bar.width}%"
        ></div>
      </div>
    }
  </figure>
}

// The term that was asked for, and the first one that's clear if that's another.
pub fn offer_lanes(offer: Offer, verdict: Verdict) -> List<Lane> {
  asked = Lane { label: "Your offer", terms: offer.terms(), tone: :offer }
  match verdict {
    :available => [Lane { ..asked, tone: :opening }]
    :opens(start) => [
      asked,
      Lane { label: "First clear term", terms: offer.terms_from(start), tone: :opening },
    ]
    :blocked => [asked]
  }
}
