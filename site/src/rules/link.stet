// A document as text that can go after the # of a link.
import codec
import json
import ./document { Document }
import ./plan { Plan }
import ./strategy { Strategy }

pub const prefix = "trip="

pub fn write(document: Document) -> Text { prefix + codec.base64_url(json.encode(document)) }

// Anyone can make a link, so only the clips that fit the roster are kept.
pub fn read_back(fragment: Str) -> Document? {
  bytes = try codec.from_base64_exact(try fragment.strip_prefix(prefix), codec.base64_url_safe)
  var document = try json.try_decode<Document>(try bytes.utf8())
  for strategy in Strategy.all {
    fitted = document.edits(strategy).map(clips => Plan(document.roster, clips).clips)
    document.set_edits(strategy, fitted)
  }

  document
}
