// What's saved: a roster, and whichever of its plans have been edited by hand.
import json { Json }
import ./clock { day }
import ./plan { Clip }
import ./roster { Roster }
import ./strategy { Strategy }

// A plan with no clips of its own follows the suggestion. Edited clips are only wishes, and are cut
// to fit the roster when a Plan is made of them.
pub data Document {
  roster: Roster,
  home_clips: List<Clip>? = none,
  adapt_clips: List<Clip>? = none,
}

pub Document is Json

pub fn Document.edits(self, strategy: Strategy) -> read List<Clip>? {
  if strategy == :home { @home_clips } else { @adapt_clips }
}

pub fn Document.set_edits(edit self, strategy: Strategy, take clips: List<Clip>?) {
  claim @edits(strategy) == clips
  claim @edits(strategy.other()) == old @edits(strategy.other()) and @roster == old @roster

  if strategy == :home { @home_clips = clips } else { @adapt_clips = clips }
}

pub fn Document.has_edits(self) -> Bool { @home_clips is not none or @adapt_clips is not none }

// If the trip has moved to another date, its edited clips go with it, at the same times of day.
pub fn Document.with_roster(self, roster: Roster) -> Document {
  minutes = clock.round_to(roster.first().departs - @roster.first().departs, day)
  Document {
    roster,
    home_clips: @home_clips.map(clips => shifted(clips, minutes)),
    adapt_clips: @adapt_clips.map(clips => shifted(clips, minutes)),
  }
}

fn shifted(clips: [Clip], minutes: Int) -> List<Clip> {
  clips.map(clip => Clip { kind: clip.kind, span: clip.span.shifted(minutes) })
}
