// Cuts a stretch into parts, whether it's live or a file's.
part of listening

spec fn Stretch.can_cut_at(self, position: Int) -> Bool {
  position == @size or (position < @size and position % trace.column_size == 0)
}

// Where a part's audio begins and ends. It's whole columns, unless it's the last.
type Cut { stretch: Stretch, from: Position, to: Position } where from <= to
  claim @from % trace.column_size == 0 and @stretch.can_cut_at(@to)

type Cutter { stretch: Stretch, from: Position = 0 }
  claim @stretch.can_cut_at(@from)

type Columns = Position where it >= 1

// Cuts off the next part, which has this many columns unless the stretch ends first.
fn Cutter.next(edit self, columns: Columns) -> Cut? {
  claim @has_cut(old self, result)
  claim if result is some(cut) { cut.to <= cut.from + columns * trace.column_size }

  if @from >= @stretch.size { return none }
  to = @from + min(columns * trace.column_size, @stretch.size - @from)
  cut = Cut { stretch: @stretch, from: @from, to }
  @from = to
  cut
}

// Each part starts where the last ended, and they only stop at the end of the stretch.
spec fn Cutter.has_cut(self, earlier: Cutter, next: Cut?) -> Bool {
  @stretch == earlier.stretch
    and (next is none) == (earlier.from == @stretch.size)
    and if next is some(cut) {
      cut.stretch == @stretch and cut.from == earlier.from and cut.from < cut.to and cut.to == @from
    } else {
      @from == earlier.from
    }
}
