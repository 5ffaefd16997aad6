// What a puzzle is made of, and which weighings it allows.

pub const max_weights = 12

// With only two weights, no weighing could say which of them is the odd one.
pub type TraySize = Int where 3 <= it <= max_weights, "Choose from 3 to 12 weights."
pub type PanLimit = Int where 1 <= it <= max_weights / 2, "A pan holds from 1 to 6 weights."

// Which ways a weight may be odd. An editor's mark says so at the start, where `either` is no mark.
pub type Suspicion = either | heavy | light | sound

// With fewer suspects, a game would be over before it began.
pub type Marks = List<Suspicion>
  where it.count(mark => mark != :sound) >= 2, "At least two weights must be under suspicion."

// How many weights there are, how many of them fit on one pan, and each one's mark. A puzzle that
// has no `marks`, as an older release's don't, is unmarked.
pub data Puzzle { size: TraySize, pan_limit: PanLimit = 6, marks: Marks? = none }
  where (marks?.size else size) == size, "Give one mark for each weight."

pub fn Puzzle.mark_of(self, weight: Weight) -> Suspicion {
  require weight < @size

  if @marks is some(marks) { marks[weight] } else { :either }
}

pub fn Puzzle.all_marks(self) -> List<Suspicion> { List.filled_by(@size, it => @mark_of(it)) }

pub fn Puzzle.count_marked(self, mark: Suspicion) -> Int {
  claim if @marks is some(marks) { result == marks.count(it => it == mark) }
  claim if @marks is none {
    result == if mark == :either { @size } else { 0 }
  }

  @all_marks().count(it => it == mark)
}

pub fn Puzzle.has_marks(self) -> Bool { @count_marked(:either) < @size }

// Whether the pans are too small for some weighing that the tray would allow.
pub fn Puzzle.has_small_pans(self) -> Bool { @pan_limit < @size / 2 }

// The most weights that can go on one pan, and leave enough for the other.
pub fn Puzzle.pan_capacity(self) -> Int { min(@pan_limit, @size / 2) }

// A weight is known by its position on the tray.
pub type Weight = Int where 0 <= it < max_weights

pub type Fault = heavy | light

// One way that things could be, such as "the third weight is light".
pub data Explanation { weight: Weight, fault: Fault }

// Whether the tray has this weight, and its mark lets it be odd in this way.
pub spec fn Puzzle.allows(self, explanation: Explanation) -> Bool {
  if explanation.weight >= @size { return false }
  marks = @marks else return true
  (marks[explanation.weight], explanation.fault) is (:either, _)
    | (:heavy, :heavy)
    | (:light, :light)
}

// Those that a game starts with.
pub fn Puzzle.explanations(self) -> List<Explanation> {
  claim every explanation: Explanation { result.has(explanation) == @allows(explanation) }
  claim 2 <= result.size <= 2 * @size
  claim result[0].weight != result[result.size - 1].weight  // So no game is won before it begins.

  var all = List<Explanation>()
  for weight in 0..@size {
    spec suspects = if @marks is some(marks) {
      marks[..weight].count(it => it != :sound)
    } else {
      weight
    }

    invariant all.size >= suspects
    invariant if suspects >= 2 { all[0].weight < all[all.size - 1].weight }

    mark = @mark_of(weight)
    if mark is :either | :heavy { all.push(Explanation { weight, fault: :heavy }) }
    if mark is :either | :light { all.push(Explanation { weight, fault: :light }) }
  }

  all
}

// What some explanations say about one weight.
pub fn suspicion_of(weight: Weight, explanations: [Explanation]) -> Suspicion {
  may_be_heavy = explanations.has(Explanation { weight, fault: :heavy })
  may_be_light = explanations.has(Explanation { weight, fault: :light })
  match (may_be_heavy, may_be_light) {
    (true, true) => :either
    (true, false) => :heavy
    (false, true) => :light
    (false, false) => :sound
  }
}

pub type Place = tray | left | right

// Where each weight is, so no weight can be on both pans.
pub data Weighing { places: List<Place> } where places.size <= max_weights

pub fn Weighing.place_of(self, weight: Weight) -> Place {
  if weight < @places.size { @places[weight] } else { :tray }
}

pub fn Weighing.count_on(self, place: Place) -> Int { @places.count(it => it == place) }

pub fn Weighing.is_empty(self) -> Bool { @places.all(it => it == :tray) }

pub fn Weighing.weights_on(self, place: Place) -> List<Weight> {
  var weights = List<Weight>()
  for weight, its_place in @places {
    if its_place == place { weights.push(weight) }
  }

  weights
}

pub fn Weighing.moving(self, weight: Weight, place: Place) -> Weighing {
  var places = copy @places
  places[weight] = place
  Weighing { places }
}

pub fn Puzzle.empty_pans(self) -> Weighing { Weighing { places: List.filled(@size, Place.tray) } }

// Returns why this puzzle doesn't allow the weighing, or none if it does.
pub fn Puzzle.objection_to(self, weighing: Weighing) -> Text? {
  claim (result is none)
    == (weighing.places.size == @size
      and weighing.count_on(:left) == weighing.count_on(:right)
      and 1 <= weighing.count_on(:left) <= @pan_limit)

  (left, right) = (weighing.count_on(:left), weighing.count_on(:right))
  if weighing.places.size != @size { return "This tray has {@size} weights." }
  if max(left, right) > @pan_limit { return "Each pan holds only {@pan_limit}." }
  if left != right { return "Put the same number of weights on each pan." }
  if left == 0 { return "Put some weights on the pans." }
  none
}

pub type Answer = level | left_sinks | right_sinks

// What an ordinary balance would do, if the weight in this place had this fault.
pub table tilt(place: Place, fault: Fault) -> Answer {
  :tray  | _      => :level
  :left  | :heavy => :left_sinks
  :left  | :light => :right_sinks
  :right | :heavy => :right_sinks
  :right | :light => :left_sinks
}

pub fn Explanation.predicts(self, weighing: Weighing) -> Answer {
  tilt(weighing.place_of(@weight), @fault)
}

// ## A real balance

// What one pan holds, if the odd weight is `gap` heavier or lighter than the `usual` mass.
spec fn mass_on(pan: Place, places: [Place], odd: Explanation, usual: Int, gap: Int) -> Int {
  last = places.last() else return 0
  odd_mass = if odd.fault == :heavy { usual + gap } else { usual - gap }
  mass = if places.size - 1 == odd.weight { odd_mass } else { usual }
  mass_on(pan, places[..places.size - 1], odd, usual, gap) + if last == pan { mass } else { 0 }
}

// On any weighing that's allowed, an explanation predicts that the heavier pan sinks, whatever the
// weights' masses are.
pub proof fn the_heavier_pan_sinks(
  puzzle: Puzzle,
  weighing: Weighing,
  odd: Explanation,
  usual: Int,
  gap: Int,
) {
  require puzzle.objection_to(weighing) is none and gap > 0

  spec left = mass_on(:left, weighing.places, odd, usual, gap)
  spec right = mass_on(:right, weighing.places, odd, usual, gap)
  claim (odd.predicts(weighing) == :left_sinks) == (left > right)
  claim (odd.predicts(weighing) == :right_sinks) == (right > left)
  claim (odd.predicts(weighing) == :level) == (left == right)

  only_the_odd_one_differs(:left, weighing.places, odd, usual, gap)  // The usual masses on this pan
  only_the_odd_one_differs(:right, weighing.places, odd, usual, gap)  // cancel those on this one.
}

proof fn only_the_odd_one_differs(
  pan: Place,
  places: [Place],
  odd: Explanation,
  usual: Int,
  gap: Int,
) {
  spec is_on_pan = odd.weight < places.size and places[odd.weight] == pan
  spec excess = if not is_on_pan { 0 } else if odd.fault == :heavy { gap } else { -gap }
  claim mass_on(pan, places, odd, usual, gap) == usual * places.count(it => it == pan) + excess

  if places.size > 0 {
    only_the_odd_one_differs(pan, places[..places.size - 1], odd, usual, gap)
  }
}
