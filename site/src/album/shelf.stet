// The paintings that this browser has stored. Each has a key of its own, which is never written
// over, so tabs can't undo each other's work, and one that's damaged harms no other.
//
// They're stored as texts, since that's done before any reload can come. But a browser that's
// killed loses its latest texts, so each has a spare copy in a file. The area :unsent won't do
// instead, since it puts back one tab's view of all the texts, and drops the rest.
import browser
import json { Json }
import page
import ./painting { Painting }

const key_prefix = "painting/"

data Record { code: Text, kept_at: Moment, is_from_friend: Bool }
Record is Json { is_saved = true }

fn key_of(id: Str) -> Text { "{key_prefix}{id}" }

// Returns the painting's id, or none if the browser refused it.
pub fn keep(made: Painting, is_from_friend: Bool = false) -> Text? {
  id = page.uuid()
  text = json.encode(Record { code: made.code(), kept_at: Clock.now(), is_from_friend })
  if not add(key_of(id), text) { return none }
  keep_spare(key_of(id), text)
  id
}

fn add(key: Str, text: Str) -> Bool { Storage.set_if_unchanged(:local, key, none, text) }

action keep_spare(key: Text, text: Text) {
  overlap if running

  _ = await Storage.set_file(key, File([text], "painting.json"))
}

task put_back_lost {
  for (key, spare) in await Storage.files(key_prefix) else return {
    if Storage.get(:local, key) is not none { continue }
    _ = add(key, await Files.read_text(spare) else continue)
  }
}
