// What a puzzle is made of, and which weighings it allows.

pub const max_weights = 12

// With only two weights, no weighing could say which of them is the odd one.
pub type TraySize = Int where 3 <= it <= max_weights, "Choose from 3 to 12 weights."
pub type PanLimit = Int where 1 <= it <= max_weights / 2, "A pan holds from 1 to 6 weights."

// How many weights there are, and how many of them fit on one pan.
pub data Puzzle { size: TraySize, pan_limit: PanLimit = 6 }

// Whether the pans are too small for some weighing that the tray would allow.
pub fn Puzzle.has_small_pans(self) -> Bool { @pan_limit < @size / 2 }

// The most weights that can go on one pan, and leave enough for the other.
pub fn Puzzle.pan_capacity(self) -> Int { min(@pan_limit, @size / 2) }

// A weight is known by its position on the tray.
pub type Weight = Int where 0 <= it < max_weights

pub type Fault = heavy | light

// One way that things could be, such as "the third weight is light".
pub data Explanation { weight: Weight, fault: Fault }

pub fn Puzzle.explanations(self) -> List<Explanation> {
  claim every explanation: Explanation { result.has(explanation) == (explanation.weight < @size) }
  claim result.size == 2 * @size

  var all = List<Explanation>()
  for weight in 0..@size {
    all.push(Explanation { weight, fault: :heavy })
    all.push(Explanation { weight, fault: :light })
  }

  all
}

// What some explanations say about one weight.
pub type Suspicion = either | heavy | light | sound

pub fn suspicion_of(weight: Weight, explanations: [Explanation]) -> Suspicion {
  may_be_heavy = explanations.has(Explanation { weight, fault: :heavy })
  may_be_light = explanations.has(Explanation { weight, fault: :light })
  match (may_be_heavy, may_be_light) {
    (true, true) => :either
    (true, false) => :heavy
    (false, true) => :light
    (false, false) => :sound
  }
}

pub type Place = tray | left | right

// Where each weight is, so no weight can be on both pans.
pub data Weighing { places: List<Place> } where places.size <= max_weights

pub fn Weighing.place_of(self, weight: Weight) -> Place {
  if weight < @places.size { @places[weight] } else { :tray }
}

pub fn Weighing.count_on(self, place: Place) -> Int { @places.count(it => it == place) }

pub fn Weighing.is_empty(self) -> Bool { @places.all(it => it == :tray) }

pub fn Weighing.weights_on(self, place: Place) -> List<Weight> {
  var weights = List<Weight>()
  for weight, its_place in @places {
    if its_place == place { weights.push(weight) }
  }

  weights
}

pub fn Weighing.moving(self, weight: Weight, place: Place) -> Weighing {
  var places = copy @places
  places[weight] = place
  Weighing { places }
}

pub fn Puzzle.empty_pans(self) -> Weighing { Weighing { places: List.filled(@size, Place.tray) } }

// Returns why this puzzle doesn't allow the weighing, or none if it does.
pub fn Puzzle.objection_to(self, weighing: Weighing) -> Text? {
  claim (result is none)
    == (weighing.places.size == @size
      and weighing.count_on(:left) == weighing.count_on(:right)
      and 1 <= weighing.count_on(:left) <= @pan_limit)

  (left, right) = (weighing.count_on(:left), weighing.count_on(:right))
  if weighing.places.size != @size { return "This tray has {@size} weights." }
  if max(left, right) > @pan_limit { return "Each pan holds only {@pan_limit}." }
  if left != right { return "Put the same number of weights on each pan." }
  if left == 0 { return "Put some weights on the pans." }
  none
}

pub type Answer = level | left_sinks | right_sinks

// What an ordinary balance would do, if the weight in this place had this fault.
pub table tilt(place: Place, fault: Fault) -> Answer {
  :tray  | _      => :level
  :left  | :heavy => :left_sinks
  :left  | :light => :right_sinks
  :right | :heavy => :right_sinks
  :right | :light => :left_sinks
}

pub fn Explanation.predicts(self, weighing: Weighing) -> Answer {
  tilt(weighing.place_of(@weight), @fault)
}
