import ./fixtures { between, new_york_and_back, utc }
import ./plan { Clip }

fn tampered(from: Str, to: Str) -> Document? {
  text = json.encode(Document { roster: new_york_and_back() })
  expect text.contains(from)
  read_back(prefix + codec.base64_url(text.replace(from, to)))
}

test "a link can't put sleep on a duty" {
  clips: List<Clip> = [Clip { kind: :sleep, span: between(utc(1, "10:00"), utc(1, "22:00")) }]
  opened = read_back(write(Document { roster: new_york_and_back(), home_clips: clips }))
  expect opened?.home_clips
    == [Clip { kind: :sleep, span: between(utc(1, "19:15"), utc(1, "22:00")) }]
}

test "a link to an impossible roster isn't opened" {
  expect tampered("New York", "Boston") is not none
  expect tampered(`"offset":-300`, `"offset":-301`) is none
  expect tampered("{utc(1, "18:00")}", "0") is none
  expect read_back(prefix + codec.base64_url(`{"roster":{"flights":[]}}`)) is none
}
