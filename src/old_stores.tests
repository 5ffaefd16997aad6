// Stores that older releases saved in scenes, and the one way to play a scene on them.
//
// A store remembers the idempotency keys of its own scene's calls, and a client's keys go by its
// name. Those scenes had clients such as "ann", and `signed_in` now names one by its address, so no
// key comes twice. To save another store, give the clients in its scene other names than that.
import server/scenarios { TestClient }
import ./account { signed_in }
import ./lobby
import ./main

// Each is in the folder of old_stores/ that has its name. They're listed from the oldest.
pub type OldStore =
  // Leavers kept their seats. It's as `at_bos_turn` leaves it, after Ann has written a message and
  // Bo has moved to the Foxes.
  | seated_leavers

  // Trays closed by the clock alone, and twins and onlookers were allowed. It was saved 61 minutes
  // in. Ann is on the Owls, Cy is the Foxes, and Bo is asking to join the Owls. It has four dozens:
  // - "Lapsed" closed after an hour, and an editor has just closed "Closed early". On each, the
  //   Foxes won in three, and the Owls only began.
  // - "Won" is open for a day. Ann wrote a message and won it, and Di then joined and took a seat.
  // - "Twin" is open for a week, and nobody has begun it.
  | unsaved_closings

  // There were no marks. Ann is the Owls, and Cy is the Foxes.
  // - "Small pans" has ten weights, two to a pan. It has closed, with wins in four and in five.
  // - "A dozen" is open, and the Owls have weighed A B C D against E F G H.
  | unmarked_trays

  // A name could hold any character.
  // - Ann + U+202E is the Ants + U+202E, Cy is the Foxes, and Di is the Owls.
  // - Bea + U+2029 + two Hebrew letters is the Bees + U+2069 + U+202E.
  // - Those four won "A dozen" in three weighings, and it has closed. Mal is the Owls + U+2800.
  // - Ed Smith has ed.smith@example.com, and a stranger is "Ed Smith " + U+202E.
  | unchecked_names

const old_files = embed "old_stores/"

// Starts today's server on the store, 62 minutes after its own scene began, and runs this scene.
pub fn play_on_old(store: OldStore, scene: fn()) {
  scenarios.run(main.main, autostart: false, () => {
    for (path, bytes) in old_files {
      if path.strip_prefix("{store.name}/") is some(name) {
        scenarios.write_file("data/{name}", bytes)
      }
    }

    scenarios.wait(62m)
    scenarios.start([])
    scene()
  })
}

// Ann, Di and the tray that Di looked on at, in `unsaved_closings`.
pub fn old_onlooker() -> (TestClient, TestClient, Text) {
  ann = signed_in("ann")
  (ann, signed_in("di"), ann.send(Server.lobby.open())[0].tray.id)
}
