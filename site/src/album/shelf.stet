// The paintings that this browser has stored. Each has a key of its own, which is never written
// over, so tabs can't undo each other's work, and one that's damaged harms no other.
//
// They're stored as texts, since that's done before any reload can come. But a browser that's
// killed loses its latest texts, so each has a spare copy in a file. The area :unsent won't do
// instead, since it puts back one tab's view of all the texts, and drops the rest.
import browser
import json { Json }
import page
import storage
import ./entries { Entry }
import ./painting { Painting }

const key_prefix = "painting/"

data Record { code: Text, kept_at: Moment, is_from_friend: Bool }
Record is Json { is_saved = true }

pub data Contents { entries: List<Entry>, unreadable_count: Int }

// This goes up whenever any tab may have changed what's stored.
pub var revision = 0

live other_tabs = storage.watch(key_prefix, on.outside_change: @revision += 1)

fn key_of(id: Str) -> Text { "{key_prefix}{id}" }

// Only the views that need the album read it, so that a run costs the same however large it is.
pub helper watched() {
  pub var contents = read_all()
  var read_at = @revision

  task follow {
    restart on @revision

    if @read_at == @revision { return }
    @contents = read_all()
    @read_at = @revision
  }
}

fn stored_ids() -> List<Text> {
  Storage.keys(:local).filter_map(key => key.strip_prefix(key_prefix).map(id => "{id}"))
}

fn record_of(id: Str) -> Record? { json.try_decode<Record>(try Storage.get(:local, key_of(id))) }

fn read_all() -> Contents {
  ids = stored_ids()
  readable = ids.filter_map(id => find(id))
  Contents { unreadable_count: ids.size - readable.size, entries: readable }
}

pub fn has(made: Painting) -> Bool {
  code = made.code()
  stored_ids().any(id => record_of(id)?.code == code)
}

pub fn is_stored(id: Str) -> Bool { Storage.get(:local, key_of(id)) is not none }

pub fn find(id: Str) -> Entry? {
  record = try record_of(id)
  made = try Painting.from_code(record.code)
  Entry { id, made, kept_at: record.kept_at, is_from_friend: record.is_from_friend }
}

// Returns the painting's id, or none if the browser refused it.
pub fn keep(made: Painting, is_from_friend: Bool = false) -> Text? {
  id = page.uuid()
  text = json.encode(Record { code: made.code(), kept_at: Clock.now(), is_from_friend })
  if not add(key_of(id), text) { return none }
  keep_spare(key_of(id), text)
  id
}

fn add(key: Str, text: Str) -> Bool {
  claim before Storage.set_if_unchanged(_, _, replaced, _) { replaced is none }
  claim Storage.set never called and Storage.set_file never called

  @revision += 1
  Storage.set_if_unchanged(:local, key, none, text)
}

action keep_spare(key: Text, text: Text) {
  overlap if running

  _ = await Storage.set_file(key, File([text], "painting.json"))
}

// Returns false if the browser refused. The spare goes first, or it would bring the painting back.
pub fn remove(id: Str) -> Bool {
  claim before Storage.set(_, key, _) { key == key_of(id) }
  claim before Storage.set_file(key, _) { key == key_of(id) }

  _ = await Storage.set_file(key_of(id), none)
  @revision += 1
  Storage.set(:local, key_of(id), none)
}

task put_back_lost {
  for (key, spare) in await Storage.files(key_prefix) else return {
    if Storage.get(:local, key) is not none { continue }
    _ = add(key, await Files.read_text(spare) else continue)
  }
}
