// The picture of the balance.
import ../../share/puzzle { Answer, Place, Weighing, Weight }
import ./weights { WeightShape }
import ./words

// With no answer, the beam is held level while the pans are loaded. `sound` weights are grey.
pub view Scale(weighing: Weighing, answer: Answer?, sound: List<Weight> = []) {
  live tilt = answer else Answer.level
  live label = match answer {
    some(given) => words.weighed(weighing, given)
    none => "The balance, waiting to weigh"
  }

  <svg class="scale {@tilt.name}" viewBox="0 0 660 290" role="img" aria-label={@label}>
    <path class="wood" d="M240 290v-10q0 -10 10 -10h160q10 0 10 10v10z"/>
    <path class="brass" d="M324 50l-3 200q-2 12 -30 20h78q-28 -8 -30 -20l-3 -200z"/>
    <path class="dial" d="M302 146a100 100 0 0 0 56 0M330 143v14"/>
    <Pan weighing={weighing} sound={sound} place={:left} x={135.0}/>
    <Pan weighing={weighing} sound={sound} place={:right} x={525.0}/>
    <g class="beam">
      <path class="needle" d="M327 50l3 94l3 -94z"/>
      <path class="brass" d="M135 47l195 -7l195 7v6l-195 7l-195 -7z"/>
      <circle class="brass" cx="135" cy="50" r="7"/>
      <circle class="brass" cx="525" cy="50" r="7"/>
    </g>
    <path class="brass" d="M330 10q-14 18 0 30q14 -12 0 -30z"/>
    <circle class="brass" cx="330" cy="50" r="14"/>
    <circle class="wood" cx="330" cy="50" r="4"/>
  </svg>
}

// It hangs from the point (x, 50).
view Pan(weighing: Weighing, sound: [Weight], place: Place, x: F64) {
  live load = weighing.weights_on(place)
  live first_x = x - 20.0 * F64(@load.size - 1)

  <g class="pan {place.name}">
    <path class="chain" d="M{x - 128.0} 222L{x} 50L{x + 128.0} 222"/>
    for i, weight in @load key weight {
      <WeightShape
        weight={weight}
        is_sound={sound.has(weight)}
        x={@first_x + 40.0 * F64(i)}
        y={222.0}
      />
    }
    <path class="brass" d="M{x - 130.0} 222h260q-30 22 -130 22t-130 -22z"/>
  </g>
}
