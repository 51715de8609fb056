// Listening to the meadow or the test tone. Each part gets its own copy of the source.
part of listening

// Deals out a stretch's parts.
type Dealer { cutter: Cutter, origin: ProofOnly<Sound>, source: Source }
  // Its source is at the start of the next one's run-up, even if that's in the next stretch.
  claim @source.sound() == @origin.after(thinning * @cutter.from)

fn Dealer.new(take source: Source, stretch: Stretch) -> Dealer {
  spec origin = (old source).sound()
  Dealer { cutter: Cutter { stretch }, origin: proof_only(origin), source }
}

fn Dealer.next(edit self) -> Part? {
  claim @cutter.has_cut(old @cutter, result?.cut)
  claim @origin == old @origin and if result is some(part) { part.origin == @origin }

  // Each part repeats a little of the work, so they're long at first. They get shorter toward the
  // end, so that the cores finish together.
  left = (@cutter.stretch.size - @cutter.from) / trace.column_size
  cut = try @cutter.next((left / 6).clamp(3, 2 * trace.columns_a_second))
  part = Part { cut, origin: @origin, source: @source }
  skipped = thinning * (cut.to - cut.from)
  @source.skip(skipped)
  proof sound_resumes(@origin, thinning * cut.from, skipped)
  part
}

// Listens to the source's next stretch, and returns the source, moved on by just that long.
//
// `save` gets the audio in pieces, in any order, each with the number of samples before it.
// `report` gets the trace's strips in order, with the number of samples that have been saved
// without a gap. It's always called at the end, even with no strip. Both numbers count the earlier
// stretches too.
pub fn listen<E: Copy>(
  take source: Source,
  stretch: Stretch,
  save: concurrent fn(Size, [i16]) fails E,
  report: concurrent fn(Size, Str) fails E,
) -> Source {
  claim if succeeds {
    result.sound() == (old source).sound().after(thinning * stretch.size)
  }

  (_, dealer) = hear_parts(source, stretch, save, report)
  dealer.source
}

fn hear_parts<E: Copy>(
  take source: Source,
  stretch: Stretch,
  save: concurrent fn(Size, [i16]) fails E,
  report: concurrent fn(Size, Str) fails E,
) -> (Drawing, Dealer) {
  // Every part is heard, and the trace gets the whole stretch's columns, in order.
  spec origin = (old source).sound()
  claim if succeeds {
    has_columns(stretch.whole(origin), 0, stretch.size, result.0.columns)
  }

  claim if succeeds {
    result.1.source.sound() == origin.after(thinning * stretch.size)
  }

  earlier = stretch.start_second * audio_rate
  (drawn, dealer) = cores.fold_stream(
    Dealer(source, stretch),
    Dealer.next,
    :in_order,
    Drawing(stretch),
    (take part) => part.hear((position, audio) => save(earlier + position, audio)),
    (edit drawing, take heard) => {
      if drawing.add(heard, stretch) is some(text) { report(earlier + heard.to, text) }
    },
  )

  // The drawing keeps up with the dealer.
  spec cutter = dealer.cutter
  prove has_columns(cutter.stretch.whole(dealer.origin), 0, cutter.from, drawn.columns)
  (drawn, dealer)
}
