// Paints a finished painting again while someone watches. The print that takes its place at the end
// has the seal.
import browser
import ../album/painting { Painting }
import ../area { Area }
import ../ink/soaking { WetInk }
import ./drawing
import ./paper { strokes_per_frame }

fn strokes_begun(count: Size, ms: Size) -> Size {
  claim result <= count
  claim every beat in 0..count {
    (beat < result) == (if count <= 80 { beat * 250 <= ms } else { beat * 20_000 <= ms * count })
  }

  min(count, 1 + ms * max(count, 80) / 20_000)
}

pub fn play(made: Painting, frame: Area, canvas: HTMLCanvasElement) {
  (land, pen) = (made.landscape(), drawing.pen_for(canvas))
  paper.spread(pen, frame)
  start = await Window.next_frame()
  var wet = WetInk(), last_frame = start
  while wet.strokes_seen < made.strokes.size or not wet.dabs.is_empty() {
    now = await Window.next_frame()
    if paper.is_wiped(pen) { return }

    begun = strokes_begun(made.strokes.size, (now - start).to_int() else panic("time is finite"))
    shown = min(begun, wet.strokes_seen + strokes_per_frame)
    for dab in wet.soak(land, made.strokes[..shown], now - last_frame) { paper.lay(pen, dab) }
    last_frame = now
  }
}

expect [0, 249, 250, 1900, 5000, 11_000, 99_000].map(ms => strokes_begun(45, ms))
  == [1, 1, 2, 8, 21, 45, 45]

expect [0, 10_000, 19_899, 19_900].map(ms => strokes_begun(200, ms)) == [1, 101, 199, 200]
