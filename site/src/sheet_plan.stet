// Works out which sheets, on which lines, would bring each spot to a chosen height.
import ./marks { Rewording }
import ./mm { Thickness }
import ./proposal { Proposal, Swap, layers_from, written }
import ./review { Review }
import ./shelf { Sheet, Shelf, total }
import ./shoe { Layer, Material, Part, Place, Shoes, Spot, height, spots }
import ./shorthand { Job }
import ./words { Span }

const wearing: List<Material> = [:rubber, :leather, :crepe]
const packing: List<Material> = [:eva, :cork, :leather, :rubber, :crepe]

pub type Method =
  | resize   // Swap a layer for another thickness of the same material.
  | mend     // The same, but in a stack it's whichever layer fits best.
  | rebuild  // Slip in sheets of whatever the build-up is made of.
  | pack     // Slip in sheets of anything that fits.

// How far from the asked height both heels, and both balls, should end up.
pub data Target { heel: Int, ball: Int }

pub type Plan {
  text: Str,
  review: read Review,
  shelf: read Shelf,
  method: Method,
  needs: Map<Spot, Int>,
  unserved: List<Spot> = spots,  // The spots whose sheets haven't been changed yet.
  pub readonly proposal: Proposal = Proposal {},
}

pub fn Plan.new(text: Str, review: Review, shelf: Shelf, method: Method, target: Target) -> Plan {
  needs = Map.of(spots, spot => {
    aim = if spot.zone == :heel { target.heel } else { target.ball }
    (spot, aim - review.pair.at(spot.side, spot.zone).drift())
  })

  Plan { text, review, shelf, method, needs }
}

// Changes what goes on in one job, if that gives it a tread or brings it closer to what's needed.
pub fn Plan.rework(edit self, job: Job) {
  if @stands_on_cork(job.place) {
    @retread(job)
    return
  }

  if @method == :mend and job.has_stack() {
    if @swaps_in(job).first() is some(swap) { @apply(job, swap) }
    return
  }

  need = @need(job.place)
  at = if need < 0 or (@method is :resize | :mend) { layer_to_resize(job.added) } else { none }
  (start, end) = if at is some(index) { (index, index + 1) } else { (0, 0) }
  replaced = job.added[start..end]
  wanted = height(replaced) + need

  // A shoe is never left with nothing to walk on, so its only new layer can't be dropped.
  stack: List<Sheet> = if wanted <= 0 and job.has_stack() {
    []
  } else {
    @shelf.nearest_stack(@materials_for(job, replaced), wanted) else return
  }

  if not @is_closer(job.place, total(stack) - height(replaced)) { return }
  if at is none { @restack(job, 0, 0, stack) } else { @apply(job, @swap_of(job, start, stack)) }
}

// For each layer of a job, the swap that does most good. The closest and likeliest comes first.
pub fn Plan.swaps_in(self, job: Job, keeps_material: Bool = true) -> List<Swap> {
  need = @need(job.place)
  var found = List<Swap>()
  for at, layer in reverse job.added {
    wanted = layer.thickness + need
    others = if layer.is_packing() and at < job.added.size - 1 { packing } else { wearing }
    nearest = if keeps_material {
      @shelf.nearest_stack(like(layer), wanted)
    } else {
      @shelf.nearest_sheet(others, wanted).map(sheet => List.filled(1, sheet))
    }

    stack = nearest else continue
    if @is_closer(job.place, total(stack) - layer.thickness) {
      found.push(@swap_of(job, at, stack))
    }
  }

  found.sorted_by(swap => {
    gain = total(swap.sheets) - job.added[swap.at].thickness
    ((gain - need).abs(), swap.recuts_build_up, not swap.matches_old_layer, swap.sheets.size)
  })
}

fn Plan.swap_of(self, job: Job, at: Int, sheets: [Sheet]) -> Swap {
  layer = job.added[at]
  is_as_asked = spots.filter(spot => job.place.covers(spot)).all(spot => {
    tally = @review.pair.at(spot.side, spot.zone)
    layer.thickness == tally.asked - tally.had + tally.lift_removed
  })

  // This layer goes on, so it can't be a lift by name.
  is_build_up = layer.is_typed_lift or layer.is_packing()
  Swap {
    at,
    sheets,
    changes_material: sheets.any(sheet => not like(layer).has(sheet.material)),
    recuts_build_up: is_as_asked and is_build_up,
    matches_old_layer: sheets.size == 1 and job.removed.any(it => it.thickness == total(sheets)),
  }
}

pub fn Plan.apply(edit self, job: Job, swap: Swap) {
  @restack(job, swap.at, swap.at + 1, swap.sheets)
  if job.has_stack() { @proposal.stack_swaps.push(swap) }
}

// A tread takes the place of all the cork or of its last layer, or follows it if there's room.
fn Plan.retread(edit self, job: Job) {
  (need, end) = (@need(job.place), job.added.size)
  start = if @method == :resize { 0 } else if need > 0 { end } else { max(end - 1, 0) }
  wanted = height(job.added[start..]) + need
  if wanted <= 0 { return }

  // The spot is bare by its typed tread, so that's the layer to match.
  materials = match job.removed.last_where(layer => layer.is_typed_tread()) {
    some(worn) if @method != :pack => like(worn)
    else => wearing
  }

  if @shelf.nearest_stack(materials, wanted) is some(stack) { @restack(job, start, end, stack) }
}

// Writes `stack` in place of the job's new layers from `start` to `end`.
fn Plan.restack(edit self, job: Job, start: Int, end: Int, stack: [Sheet]) {
  replaced = job.added[start..end]
  @record(job.place, stack, total(stack) - height(replaced))

  layers = job.added[..start].list()
    + layers_from(stack, replaced.last()?.is_typed_lift else false)
    + job.added[end..].list()
  (before, after) = match job.added_span() {
    some(span) => (Text(@text[job.work_span.start..span.start]), @text[span.end..job.work_span.end])
    none => ("{@words_at(job.work_span)} on ", "")
  }

  @proposal.rewordings.push(Rewording {
    span: job.work_span,
    words: "{before}{written(layers)}{after}",
  })
}

// Writes a new line for each place that's still too low, after the marked words at `anchor`.
pub fn Plan.add_lines(edit self, anchor: Span) {
  for place in places_widest_first() {
    if @need(place) <= 0 { continue }
    stack = @shelf.nearest_stack(@filling_for(place), @need(place)) else continue
    if @is_closer(place, total(stack)) {
      @record(place, stack, total(stack))
      @write_line(anchor, place, "on {written(layers_from(stack, false))}")
    }
  }
}

// Writes a line to take off each dropped build-up that stays on, after its marked "drop" line.
pub fn Plan.remove_lifts(edit self) {
  var left_on = Map.of(spots, spot => (spot, @review.pair.at(spot.side, spot.zone).left_on()))
  left_on.retain((spot, _) => not @review.pair.at(spot.side, spot.zone).loses_packing())
  drops = @review.ticket.requests().filter(request => request.wish == :drop)
  for place in places_widest_first() {
    covered = spots.filter(spot => place.covers(spot))
    size = left_on.get(covered[0]) else continue
    thickness = Thickness.of(size) else continue
    if covered.any(spot => left_on.get(spot) != size) { continue }

    request = drops.last_where(it => overlap(it.place, place)) else panic("a drop has its line")
    @write_line(request.span, place, "off {written([Layer { thickness, is_typed_lift: true }])}")
    @raise(place, -thickness)
    left_on.retain((spot, _) => not place.covers(spot))
  }
}

// How far all the spots still are from the target.
pub fn Plan.distance_left(self) -> Int { @needs.values().sum(need => need.abs()) }

fn places_widest_first() -> List<Place> {
  Shoes.all.reversed().flat_map(shoes => Part.all.reversed().map(part => Place { shoes, part }))
}

fn Plan.write_line(edit self, anchor: Span, place: Place, work: Str) {
  words = @proposal.rewordings.first_where(it => it.span == anchor)?.words else @words_at(anchor)
  @proposal.rewordings.retain(it => it.span != anchor)
  @proposal.rewordings.push(Rewording {
    span: anchor,
    words: "{words}\n{place.shoes.letter} {place.part.name} {work}",
  })
}

// The most that a place can rise without any of its spots going too high.
fn Plan.need(self, place: Place) -> Int {
  @needs.filter((spot, _) => place.covers(spot)).values().min() else panic("a place covers a spot")
}

fn Plan.is_closer(self, place: Place, gain: Int) -> Bool {
  (@need(place) - gain).abs() < @need(place).abs()
}

fn Plan.stands_on_cork(self, place: Place) -> Bool {
  @unserved.any(spot => {
    place.covers(spot)
      and @review.pair.at(spot.side, spot.zone).gets_only_cork()
      and @review.faults.has(:bare(spot))
  })
}

fn Plan.record(edit self, place: Place, stack: [Sheet], gain: Int) {
  @raise(place, gain)
  @proposal.sheets.extend(stack)
  @unserved.retain(spot => not place.covers(spot))
}

fn Plan.raise(edit self, place: Place, gain: Int) {
  for spot in spots {
    if place.covers(spot) { @needs.get_or_insert(spot, 0) -= gain }
  }

  @proposal.edits += 1
}

// A build-up or its packing gives way before the layer that takes the wear, which is written last.
fn layer_to_resize(layers: [Layer]) -> Int? {
  layers.find_min_by(layer => (not layer.is_typed_lift, not layer.is_packing()))
}

fn Plan.materials_for(self, job: Job, replaced: [Layer]) -> List<Material> {
  if replaced.first() is some(layer) { return like(layer) }
  if job.added.is_empty()
      and job.removed.last_where(layer => not @review.ticket.counts_as_lift(layer, job))
        is some(worn) {
    return if worn.material == :cork and @bars_cork(job.place) { wearing } else { like(worn) }
  }

  @filling_for(job.place)
}

fn like(layer: Layer) -> List<Material> {
  if layer.material is some(material) { [material] } else { wearing }
}

fn Plan.filling_for(self, place: Place) -> List<Material> {
  materials: List<Material> = match @method {
    :resize | :mend => wearing
    :pack => packing
    :rebuild => {
      asked = @review.ticket.requests().filter(it => overlap(it.place, place)).map(it => it.layer)
      lifts = @review.ticket.jobs()
        .filter(job => overlap(job.place, place))
        .flat_map(job => job.removed.filter(layer => @review.ticket.counts_as_lift(layer, job)))
      (asked + lifts).filter_map(layer => layer.material)
    }
  }

  materials.filter(material => material != :cork or not @bars_cork(place))
}

// Cork would be all that goes on a spot that isn't to have a build-up.
fn Plan.bars_cork(self, place: Place) -> Bool {
  @unserved.any(spot => {
    tally = @review.pair.at(spot.side, spot.zone)
    place.covers(spot) and tally.added == 0 and tally.asked == 0
  })
}

fn overlap(a: Place, b: Place) -> Bool { spots.any(spot => a.covers(spot) and b.covers(spot)) }

fn Plan.words_at(self, span: Span) -> Text { @text[span.start..span.end] }
