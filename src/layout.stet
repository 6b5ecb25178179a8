// Places the balloons one at a time, each where it costs least among those that are there already.
import vectors { Vec2 }
import ./balloon { Balloon, Place, dot_radius, radius_for, scale_for, shortest_line }
import ./cutaway { Spot }
import ./digits { digit_height }
import ./grid { Grid }
import ./sites { Site, gap }
import ./targets { Target }

// A balloon's center is less than this many digits' heights from the opening.
const reach = 15

spec fn points_at(balloon: Balloon, target: Target) -> Bool {
  balloon.part == target.part
    and balloon.step == target.step
    and balloon.is_dashed == not target.is_shown
    and any end in target.ends {
      balloon.end.column == end.column and balloon.end.row == end.row
    }
}

// Whether the first targets have a balloon each, with the right number and a line to one of its
// ends.
spec fn are_for(balloons: [Balloon], targets: [Target]) -> Bool {
  balloons.size <= targets.size
    and every at, balloon in balloons { points_at(balloon, targets[at]) }
}

// Returns a balloon for each target, up to the first that there's no room for.
pub fn place(targets: [Target], spots: Grid<Spot>) -> List<Balloon> {
  claim are_for(result, targets)

  if targets.is_empty() { return [] }

  scale = scale_for(spots.height)
  free = sites.find(spots, reach * digit_height * scale)
  radius = radius_for(targets[0].step, scale)
  close = Layout { scale, sites: free, best_length: F64(radius) }.fill(targets, spots)
  if close.size == targets.size { return close }

  // A tight ring of balloons leaves no way out for more lines. So try a ring that's long enough
  // for about three times as many.
  wide = Layout { scale, sites: free, best_length: F64(radius * close.size) }.fill(targets, spots)
  if wide.size > close.size { wide } else { close }
}

// The room at each site allows for the balloons and their lines.
type Layout { scale: Int, sites: List<Site>, best_length: F64, balloons: List<Balloon> = [] }

fn Layout.fill(take self, targets: [Target], spots: Grid<Spot>) -> List<Balloon> {
  proved require @balloons.is_empty()
  claim are_for(result, targets)

  for at, target in targets { @add(@choose(target, targets[at + 1..], spots) else break) }
  @balloons
}

// A site takes longer to try as balloons are added, so fewer are compared at a time. But all are
// tried before the balloon goes inside the opening, or is given up.
fn Layout.choose(self, target: Target, later: [Target], spots: Grid<Spot>) -> Balloon? {
  claim if result is some(balloon) { points_at(balloon, target) }

  radius = F64(radius_for(target.step, @scale))
  batches = 1 + @balloons.size / 2
  for is_outside in [true, false] {
    free =
      @sites.filter(site => site.room >= radius and (site.to_opening >= radius + gap) == is_outside)
    for batch in 0..batches {
      var tried = List<Site>()
      for at in batch..free.size by batches { tried.push(free[at]) }
      if @cheapest(tried, target, later, spots) is some(balloon) { return balloon }
    }
  }

  none
}

fn Layout.add(edit self, balloon: Balloon) {
  for edit site in @sites {
    point = site.place.point()
    to_rim = (point - balloon.center.point()).length() - F64(balloon.radius)
    site.room = min(site.room, min(to_rim, distance_to_line(point, balloon)) - gap)
  }

  @sites.retain(site => site.room >= F64(balloon.radius))  // No later balloon is smaller.
  @balloons.push(balloon)
}

// A cost is a length of line, at a scale of 1. These are for a line that meets another, and for a
// balloon that's on the best end of one of the next few targets.
const crossing_cost = 400.0
const smothering_cost = 2_000.0
const targets_foreseen = 50

fn Layout.cheapest(
  self,
  free: [Site],
  target: Target,
  later: [Target],
  spots: Grid<Spot>,
) -> Balloon? {
  claim if result is some(balloon) { points_at(balloon, target) }

  radius = radius_for(target.step, @scale)
  wanted = later.first_items(targets_foreseen).map(next => place_of(next.ends[0]).point())
  var best: Balloon? = none, least = F64.infinity()
  for site in free {
    var base = @site_cost(site, F64(radius))
    if base >= least { continue }
    if wanted.any(end => (end - site.place.point()).length() < F64(radius) + gap) {
      base += smothering_cost
    }

    for end in target.ends {
      balloon = Balloon {
        part: target.part,
        step: target.step,
        center: site.place,
        radius,
        end: place_of(end),
        is_dashed: not target.is_shown,
      }

      var cost =
        base + (@length_cost(balloon) + F64(end.cost * spots.height) / 1000.0) / F64(@scale)
      if cost >= least { continue }
      cost += @meeting_cost(balloon, least - cost) else continue
      if cost < least { cost += length_on_chosen(balloon, spots) / F64(@scale) }
      if cost < least { (best, least) = (balloon, cost) }
    }
  }

  best
}

fn place_of(end: targets.End) -> Place { Place { column: end.column, row: end.row } }

// A balloon is best a little way outside the opening, with space around it for lines to pass.
fn Layout.site_cost(self, site: Site, radius: F64) -> F64 {
  astray = (site.to_opening - 2.0 * radius).abs()
  cramped = max(2.0 * radius - site.room, 0.0)
  (2.0 * astray + 4.0 * cramped) / F64(@scale)
}

fn Layout.length_cost(self, balloon: Balloon) -> F64 {
  max(balloon.length() - @best_length, 4.0 * (@best_length - balloon.length()))
}

// What it costs that the line meets others. It's none if that's over the budget, or if the line is
// too short, runs through a balloon or would make a dashed line look unbroken.
fn Layout.meeting_cost(self, balloon: Balloon, budget: F64) -> F64? {
  if balloon.length() < F64(shortest_line(balloon.is_dashed, @scale)) { return none }

  var cost = 0.0
  for other in @balloons {
    if are_far_apart(balloon, other) { continue }
    if distance_to_line(other.center.point(), balloon) < F64(other.radius) + gap { return none }
    if @lines_meet(balloon, other) {
      cost += crossing_cost
      if cost >= budget or @fills_gap(balloon, other) or @fills_gap(other, balloon) { return none }
    }
  }

  cost
}

// A quick test, by the boxes around the two lines.
fn are_far_apart(a: Balloon, b: Balloon) -> Bool {
  margin = a.radius + b.radius
  min(a.center.column, a.end.column) > max(b.center.column, b.end.column) + margin
    or min(b.center.column, b.end.column) > max(a.center.column, a.end.column) + margin
    or min(a.center.row, a.end.row) > max(b.center.row, b.end.row) + margin
    or min(b.center.row, b.end.row) > max(a.center.row, a.end.row) + margin
}

fn Layout.fills_gap(self, balloon: Balloon, other: Balloon) -> Bool {
  other.is_dashed and distance_to_line(other.first_gap(@scale), balloon) < gap
}

// Lines that come so close that a dot could join them count as meeting too.
fn Layout.lines_meet(self, a: Balloon, b: Balloon) -> Bool {
  near = F64(2 * dot_radius(@scale)) + gap
  (straddles(a, b) and straddles(b, a))
    or distance_to_line(a.end.point(), b) < near
    or distance_to_line(b.end.point(), a) < near
}

// Whether the two ends of one line are on opposite sides of the other.
fn straddles(balloon: Balloon, other: Balloon) -> Bool {
  (start, along) = (other.center.point(), other.end.point() - other.center.point())
  along.cross(balloon.center.point() - start) * along.cross(balloon.end.point() - start) < 0.0
}

fn distance_to_line(point: Vec2<F64>, balloon: Balloon) -> F64 {
  (offset, along) = (point - balloon.center.point(), balloon.end.point() - balloon.center.point())
  (offset - along * (offset.dot(along) / along.length_squared()).clamp(0.0, 1.0)).length()
}

const line_samples = 32

// About how much of the line is over the chosen part.
fn length_on_chosen(balloon: Balloon, spots: Grid<Spot>) -> F64 {
  (start, end) = (balloon.center, balloon.end)
  var count = 0
  for at in 1..=line_samples {
    column = start.column + (end.column - start.column) * at / line_samples
    row = start.row + (end.row - start.row) * at / line_samples
    if spots.at(column, row).sight is :chosen { count += 1 }
  }

  balloon.length() * F64(count) / F64(line_samples)
}
