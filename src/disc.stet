// Draws a voyage as a holed disc. Its waves curl around the hole, and its hard stretches are cut in
// from the rim. The rim itself is never broken, so the outline still measures the total.
import math { tau }
import ./amounts { Amount }
import ./canvas { Canvas, grain }
import ./carving { Cut }
import ./page { Ink }
import ./scale
import ./survey { Survey }
import ./swell { Swell }

// These are shares of the radius.
const hole = 0.2
const highest_wave = 0.74

// A stone's caption gives this as how far the highest wave reaches from the hole to the rim. It
// follows from the two shares above, so it has to change if they do.
pub const highest_wave_in_words = "about two thirds"
expect ((highest_wave - hole) / (1.0 - hole) - 2.0 / 3.0).abs() < 0.01

// A disc with a smaller radius than this, in dots, can't show its hole or its true size.
pub const least_radius = 3.0

// Below this radius, ticks and pits in the chalk would blur the cuts.
const fine_radius = 34.0

// The center and the radius are in dots.
pub data Disc { x: F64, y: F64, radius: F64 }

// Returns the radius for this total, if `largest` has a radius of `frame` dots.
pub fn radius_for(total: Amount, largest: Amount, frame: Int) -> F64 {
  fineness = 1024
  F64(carving.radius_squared(total, largest, (frame * fineness).pow(2))).sqrt() / F64(fineness)
}

// Returns the dot that's this far from the center, at this time of the voyage.
pub fn Disc.point(self, turn: F64, distance: F64) -> (Int, Int) {
  (whole(@x + distance * (turn * tau).sin()), whole(@y - distance * (turn * tau).cos()))
}

pub fn whole(number: F64) -> Int { number.floor().to_int() else panic("a disc fits on a page") }

// Returns the waves around the hole, each of which needs a few dots of room.
pub fn waves(voyage: Survey, radius: F64) -> Swell {
  claim result.shows_all(voyage)

  swell.of_voyage(voyage, max(whole(radius), 4))
}

// What a disc's face is drawn from. The waves' heights are in thousandths of the highest.
data Face { radius: F64, cuts: List<Cut>, heights: List<Int>, waves_per_turn: F64 }

type Mark = empty | solid | chalky | hatched | scar

pub fn draw(edit canvas: Canvas, voyage: Survey, disc: Disc) {
  ink: Ink = if voyage.fate is :abandoned(_) { :deep } else { :chalk }
  radius = max(disc.radius, 1.5)
  curled = waves(voyage, radius)
  highest = max(curled.highest(), 0.001)
  face = Face {
    radius,
    cuts: carving.cuts(voyage),
    heights: curled.waves.map(wave => scale.length(wave.gain, highest, 1000)),
    waves_per_turn: F64(voyage.span.weeks() * 7) / F64(curled.stride),
  }

  var scars = List<(Int, Int)>()
  for y in whole(disc.y - radius)..=whole(disc.y + radius) {
    for x in whole(disc.x - radius)..=whole(disc.x + radius) {
      (across, down) = (F64(x) + 0.5 - disc.x, F64(y) + 0.5 - disc.y)
      turn = across.atan2(-down) / tau
      match face.mark(turn - turn.floor(), (across * across + down * down).sqrt()) {
        :empty => {}
        :solid => canvas.dot(x, y, ink)
        :chalky => if grain(x, y) < 99 or radius < fine_radius { canvas.dot(x, y, ink) }
        :hatched => if (x + y) % 2 == 0 { canvas.dot(x, y, ink) }
        :scar => scars.push((x, y))
      }
    }
  }

  // These come last, to give their cells their color.
  for (x, y) in scars { canvas.dot(x, y, :storm) }
}

fn Face.mark(self, turn: F64, distance: F64) -> Mark {
  if distance > @radius { return :empty }
  if @radius < least_radius { return :solid }

  (outer, inner) = (@radius - max(@radius / 24.0, 1.2), @radius * hole + 1.0)
  if distance < @radius * hole { return :empty }
  if distance > outer or distance < inner { return :solid }

  inward = (outer - distance) / (outer - inner) * F64(carving.full_depth)
  var is_scarred = false
  for cut in @cuts {
    outside = @dots_outside(cut, turn, distance, inward)
    if outside <= 0.0 { return :empty }
    if outside <= 1.1 and cut.storm is not none { is_scarred = true }
  }

  if is_scarred { return :scar }

  crest = inner + (@radius * highest_wave - inner) * @wave_height(turn)
  if distance <= crest { return :hatched }
  if distance <= crest + 1.2 and @radius > 14.0 { return :empty }
  if distance > outer - 3.0 and @is_on_tick(turn, distance) { :empty } else { :chalky }
}

// A rim with room for them has a tick where each wave starts.
fn Face.is_on_tick(self, turn: F64, distance: F64) -> Bool {
  place = turn * @waves_per_turn
  @radius >= fine_radius and (place - place.round()).abs() / @waves_per_turn * tau * distance < 0.6
}

// Returns about how many dots lie between a place and the cut, or no more than 0 inside it. A calm
// has a flat floor. A storm narrows to its eye, and its mouth is widened so that one day shows.
fn Face.dots_outside(self, cut: Cut, turn: F64, distance: F64, inward: F64) -> F64 {
  share = inward / F64(cut.depth)
  if share > 1.0 { return F64.infinity() }

  around = turn - cut.deepest
  side = if around < 0.0 { cut.deepest - cut.from } else { cut.to - cut.deepest }
  least_mouth = min(0.018, 0.2 / F64(@cuts.size))
  reach = if cut.storm is none { side } else { max(side, least_mouth) * (1.0 - share) }
  (around.abs() - reach) * tau * distance - 0.6
}

// Each wave rises to its own height at its middle, and meets its neighbors lower down.
fn Face.wave_height(self, turn: F64) -> F64 {
  place = turn * @waves_per_turn
  index = min(whole(place), @heights.size - 1)
  width = min(@waves_per_turn - F64(index), 1.0)  // The last wave may be shorter.
  along = min((place - F64(index)) / width, 1.0) * 2.0 - 1.0
  neighbor = @heights.get(if along < 0.0 { index - 1 } else { index + 1 }) else 0
  foot = F64(min(@heights[index], neighbor)) * 0.72
  (F64(@heights[index]) - (F64(@heights[index]) - foot) * along * along) / 1000.0
}
