// What's saved: a roster, and whichever of its plans have been edited by hand.
import json { Json }
import ./plan { Clip }
import ./roster { Roster }
import ./strategy { Strategy }

// A plan with no clips of its own follows the suggestion. Edited clips are only wishes, and are cut
// to fit the roster when a Plan is made of them.
pub data Document {
  roster: Roster,
  home_clips: List<Clip>? = none,
  adapt_clips: List<Clip>? = none,
}

pub Document is Json

pub fn Document.edits(self, strategy: Strategy) -> read List<Clip>? {
  claim result == match strategy {
    :home => @home_clips
    :adapt => @adapt_clips
  }

  if strategy == :home { @home_clips } else { @adapt_clips }
}

pub fn Document.set_edits(edit self, strategy: Strategy, take clips: List<Clip>?) {
  claim @edits(strategy) == clips
  claim @edits(strategy.other()) == old @edits(strategy.other()) and @roster == old @roster

  if strategy == :home { @home_clips = clips } else { @adapt_clips = clips }
}

pub fn Document.has_edits(self) -> Bool { @home_clips is not none or @adapt_clips is not none }
