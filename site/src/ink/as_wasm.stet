// app.stet has this built as Wasm, which is over twice as quick. Only workers call it, so the
// page doesn't wait for it to load.
import ../album/painting { Painting }
import ./miniature { Miniature }

export fn miniature_of(made: Painting) -> Miniature { Miniature(made) }
