// A clip of sleep or light on the timeline.
import icons { Icon }
import ../rules/plan { Clip, Kind }
import ../rules/wording
import ../state/trip
import ./band { Band }

pub fn icon_for(kind: Kind) -> icons.Drawing {
  match kind {
    :sleep => icons.bed
    :nap => icons.armchair
    :daylight => icons.sun
    :glasses => icons.glasses
  }
}

pub view ClipBox(clip: Clip) {
  <Band class="clip" span={clip.span} data-kind={clip.kind.name}>
    <span class="sr-only">"{clip.kind.label}, {wording.local_span(trip.roster, clip.span)}"</span>
    <span class="face" aria-hidden="true">
      <Icon name={icon_for(clip.kind)}/>
      <span class="length">{wording.length(clip.span.length())}</span>
    </span>
  </Band>
}
