// A document as text that can go after the # of a link.
import codec
import json
import ./document { Document }
import ./plan { Lane, Plan, shortest_clip }
import ./strategy { Strategy }

pub const prefix = "trip="

pub fn write(document: Document) -> Text { prefix + codec.base64_url(json.encode(document)) }

// Anyone can make a link, so only the clips that fit the roster are kept. One with more clips
// than any plan could have is refused, since fitting them all would hold up the page.
pub fn read_back(fragment: Str) -> Document? {
  bytes = try codec.from_base64_exact(try fragment.strip_prefix(prefix), codec.base64_url_safe)
  var document = try json.try_decode<Document>(try bytes.utf8())
  most_clips = Lane.all.size * document.roster.window().length() / shortest_clip
  for strategy in Strategy.all {
    if document.edits(strategy) is some(clips) and clips.size > most_clips { return none }
    fitted = document.edits(strategy).map(clips => Plan(document.roster, clips).clips)
    document.set_edits(strategy, fitted)
  }

  document
}
