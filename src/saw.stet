// Where the blade goes. Everything here is measured along one line, square to the cuts.
import ./lengths { Length }

// The stretch of a panel in which a cut runs through solid wood from one edge to the other. If it's
// rough, wedges or teeth stick out past both its ends, so those have to be cut clean.
pub data Stock { length: Size, is_rough: Bool }

pub type Part = kept | cut | scrap

pub data Band { part: Part, start: Int, end: Int }

// What becomes of each part of some stock. The first and last bands include whatever sticks out.
pub type Layout {
  pub readonly stock: Stock,
  pub readonly kerf: Length,
  pub readonly bands: List<Band>,
}
  // The bands cover the stock, with no gap and no overlap.
  claim @bands.size > 0 and @bands[0].start <= 0 and @bands[@bands.size - 1].end >= @stock.length
  claim every i in 1..@bands.size { @bands[i - 1].end == @bands[i].start }
  claim every band in @bands { band.start <= band.end }
  // Each cut clears a full blade width, and wood never comes apart without one.
  claim every band in @bands {
    if band.part is :cut { band.end - band.start == @kerf }
  }
  claim every i in 1..@bands.size { (@bands[i - 1].part is :cut) != (@bands[i].part is :cut) }
  // Only a cut can hang past an end, and only past a square one.
  claim every band in @bands {
    if band.start < 0 or band.end > @stock.length { band.part is :cut and not @stock.is_rough }
  }
  // A rough end is never kept.
  claim if @stock.is_rough {
    @bands[0].part is :scrap and @bands[@bands.size - 1].part is :scrap
  }

// Whether the layout keeps just `count` pieces, each of which is `width` wide.
pub spec fn keeps(layout: Layout, count: Int, width: Int) -> Bool {
  layout.bands.count(band => band.part is :kept) == count and every band in layout.bands {
    if band.part is :kept { band.end - band.start == width }
  }
}

// Whether the same comes off both ends, to a step.
pub spec fn is_centered(layout: Layout) -> Bool {
  every band in layout.bands {
    if band.part is :kept { 0 <= (layout.stock.length - band.end) - band.start <= 1 }
  }
}

// Whether a kept piece can stop this far from the end of the stock.
spec fn can_leave(stock: Stock, kerf: Int, margin: Int) -> Bool {
  margin >= if stock.is_rough { kerf } else { 0 }
}

// How much stock a run of slices takes, with the cuts between them.
spec fn run_length(count: Int, width: Int, kerf: Int) -> Int { count * (width + kerf) - kerf }

pub spec fn slices_fit(stock: Stock, kerf: Int, width: Int, count: Int) -> Bool {
  lead = if stock.is_rough { kerf } else { 0 }
  can_leave(stock, kerf, stock.length - lead - run_length(count, width, kerf))
}

fn lay_out(stock: Stock, kerf: Length, start: Int, width: Length, count: Int) -> Layout {
  proved require count >= 1 and can_leave(stock, kerf, start)
  proved require can_leave(stock, kerf, stock.length - start - run_length(count, width, kerf))
  claim keeps(result, count, width) and result.stock == stock and result.kerf == kerf

  var bands = List<Band>()
  if start >= kerf {
    bands.push(Band { part: :scrap, start: 0, end: start - kerf })
  }

  if start > 0 {
    bands.push(Band { part: :cut, start: start - kerf, end: start })
  }

  var end = start + width
  bands.push(Band { part: :kept, start, end })
  for done in 1..count {
    invariant end == start + run_length(done, width, kerf)

    bands.push(Band { part: :cut, start: end, end: end + kerf })
    bands.push(Band { part: :kept, start: end + kerf, end: end + kerf + width })
    end += kerf + width
  }

  if end < stock.length { bands.push(Band { part: :cut, start: end, end: end + kerf }) }
  if end + kerf <= stock.length {
    bands.push(Band { part: :scrap, start: end + kerf, end: stock.length })
  }

  Layout { stock, kerf, bands }
}

pub fn Stock.most_slices(self, kerf: Length, width: Length) -> Int {
  claim result >= 0
  claim every count: Int {
    if count >= 1 { slices_fit(self, kerf, width, count) == (count <= result) }
  }

  pitch = width + kerf
  if @is_rough { return max(@length - kerf, 0) / pitch }
  (@length + kerf) / pitch
}

// Saws slices from the start of the stock. Returns none if they don't fit.
pub fn Stock.slice(self, kerf: Length, width: Length, count: Int) -> Layout? {
  require count >= 1
  claim (result is not none) == slices_fit(self, kerf, width, count)
  claim if result is some(layout) {
    keeps(layout, count, width) and layout.stock == self and layout.kerf == kerf
  }

  if count > @most_slices(kerf, width) { return none }
  lay_out(self, kerf, if @is_rough { kerf } else { 0 }, width, count)
}

// The most that a trim can keep, which may be nothing or less.
pub fn Stock.largest_trim(self, kerf: Length) -> Int {
  if @is_rough { @length - 2 * kerf } else { @length }
}

// Keeps one piece, from the middle. Returns none if it doesn't fit.
pub fn Stock.trim(self, kerf: Length, width: Length) -> Layout? {
  claim (result is not none) == slices_fit(self, kerf, width, 1)
  claim if result is some(layout) {
    keeps(layout, 1, width) and layout.stock == self and layout.kerf == kerf and is_centered(layout)
  }

  if width > @largest_trim(kerf) { return none }
  lay_out(self, kerf, (@length - width) / 2, width, 1)
}

// Whatever can be sawn or trimmed from some stock can be had from a longer piece too.
pub proof fn more_wood_never_gives_less(less: Stock, more: Stock, kerf: Length, width: Length) {
  require more.length >= less.length, more.is_rough == less.is_rough
  claim more.most_slices(kerf, width) >= less.most_slices(kerf, width)
  claim if less.trim(kerf, width) is not none { more.trim(kerf, width) is not none }
}
