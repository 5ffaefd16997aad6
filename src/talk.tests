import test_tabs { css }
import server/scenarios { wait }
import ../share/puzzle { Puzzle, pans }
import ./account { signed_in }
import ./games { dozen_in_three, load_pans, owls_at_play, play_alone, take_turn }
import ./main { play }
import ./old_stores { old_onlooker, play_on_old }
import ./teams { founder, recruit }
import ./trays { post_tray }

with scenarios

test "a teammate suggests a weighing, and the player whose turn it is makes it" with test_tabs {
  play(() => {
    (first, second, tray) = owls_at_play()
    (ann, bo) = (first.open_tab("/trays/{tray}"), second.open_tab("/trays/{tray}"))
    bo.type("Message", "Thirds, surely")
    bo.click("Send")
    load_pans(bo, "ABCD", "IJKL")
    bo.click("Suggest")
    wait(3s)
    expect bo.value("Message") == ""
    expect ann.texts(css(".messages p")) == ["Thirds, surely", "A B C D against I J K L?"]
    expect ann.texts(css(".messages strong")) == ["bo", "bo"]

    ann.click("Load A B C D against I J K L")
    ann.click("Weigh")
    expect ann.texts(css(".round h3")) == ["A B C D against I J K L, and the left pan sank"]
  })
}

test "a message has up to 500 characters" with test_tabs {
  play(() => {
    (ann, _, tray) = owls_at_play()
    tab = ann.open_tab("/trays/{tray}")
    tab.type("Message", "é".repeat(501))
    tab.click("Send")
    expect tab.is_visible("Write a message of up to 500 characters.")
    tab.type("Message", "é".repeat(500))
    tab.click("Send")
    expect tab.texts(css(".messages p")) == ["é".repeat(500)]
  })
}

test "nobody else reads a team's talk, even after the tray has closed" {
  play(() => {
    (ann, bo, tray) = owls_at_play()
    rival = founder("cy", "Foxes")
    play_alone(rival, tray, [])
    ann.send(Server.talk.say(tray, "Start with thirds"))
    expect signed_in("admin").send(Server.talk.say(tray, "Hello")) fails e and e.kind is :forbidden

    wait(each(0s, 24h + 5s))
    expect bo.send(Server.talk.latest(tray)).size == 1
    for outsider in [rival, signed_in("admin")] {
      expect outsider.send(Server.talk.latest(tray)).is_empty()
    }
  })
}

test "someone who only looked on after the win doesn't read the talk" {
  play_on_old(:unsaved_closings, () => {
    (ann, onlooker, tray) = old_onlooker()
    wait(each(0s, 24h + 5s))
    expect ann.send(Server.talk.latest(tray)).size == 1
    expect onlooker.send(Server.talk.latest(tray)).is_empty()
  })
}

test "each tray has its own talk" {
  play(() => {
    ((ann, _, first), second) = (owls_at_play(), post_tray("Another", Puzzle { size: 4 }))
    ann.send(Server.games.sit_down(second))
    ann.send(Server.talk.say(first, "One"))
    ann.send(Server.talk.say(second, "Two"))
    expect ann.send(Server.talk.latest(first)).map(it => it.content) == [Content.says("One")]
    expect ann.send(Server.talk.latest(second)).map(it => it.content) == [Content.says("Two")]
  })
}

test "a suggestion has to be a weighing that could be made" {
  play(() => {
    (_, bo, tray) = owls_at_play()
    expect bo.send(Server.talk.suggest(tray, pans("LLR........."))) fails e and e.kind is :invalid
  })
}

test "the latest fifty messages are shown, in order" {
  play(() => {
    (ann, _, tray) = owls_at_play()
    for number in 1..=52 { ann.send(Server.talk.say(tray, "{number}")) }
    shown = ann.send(Server.talk.latest(tray)).map(it => it.content)
    expect shown.size == 50 and shown[0] == :says("3") and shown[49] == :says("52")
  })
}

test "a game's talk holds a thousand messages, and the team can still play when it's full" {
  set_time_limit(2m)
  play(() => {
    ((ann, bo, tray), other) = (owls_at_play(), post_tray("Another", Puzzle { size: 4 }))
    for number in 1..=1000 { ann.send(Server.talk.say(tray, "{number}")) }
    for call in [Server.talk.say(tray, "More"), Server.talk.suggest(tray, pans("LR.........."))] {
      expect bo.send(call) fails e and e.kind is :invalid and e.message.contains("talk is full")
    }

    expect bo.send(Server.talk.latest(tray)).last()?.content == Content.says("1000")
    take_turn(ann, tray, dozen_in_three[0])
    rival = founder("cy", "Foxes")
    for (player, id) in [(ann, other), (rival, tray)] {
      play_alone(player, id, [])
      player.send(Server.talk.say(id, "There's room here"))
    }
  })
}
