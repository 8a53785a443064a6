// What's stored of a run as it ends.
import storage
import ./album/painting { Painting }
import ./album/shelf

// The id in the album of the latest run to end, unless the browser refused it.
pub var kept_as: Text? = none

pub live longest_run = storage.slot("longest-run", 0, shows_notice: false)

pub fn keep_run(made: Painting) {
  @kept_as = shelf.keep(made)
  note_length(made.strokes.size)
}

fn note_length(count: Int) { @longest_run.change(it => it = max(it, count)) }
