import test_tabs { css }
import server/scenarios { wait }
import ../share/puzzle { Puzzle }
import ./account { joined }
import ./games { dozen_in_four, dozen_in_three, play_alone }
import ./main { play }
import ./teams { founder }
import ./trays { close_tray, post_tray }

with scenarios

test "the league goes by trays solved, and then by weighings over par" with test_tabs {
  play(() => {
    (dozen, four) = (post_tray("A dozen"), post_tray("Four", Puzzle { size: 4 }))
    (owl, fox, mole) = (founder("ann", "Owls"), founder("cy", "Foxes"), founder("mo", "Moles"))
    play_alone(mole, dozen, dozen_in_four)
    play_alone(mole, four, ["LLRR", "LR..", "..LR"])
    play_alone(owl, dozen, dozen_in_three)
    play_alone(fox, dozen, ["LR.........."])
    play_alone(fox, four, ["LR..", "L.R."])
    play_alone(founder("bea", "Bats"), dozen, dozen_in_four)
    play_alone(owl, post_tray("Still open", Puzzle { size: 3 }, :week), ["LR.", "L.R"])
    wait(24h + 5s)

    tab = owl.open_tab("/")
    tab.click("League")
    expect tab.texts(css("tbody td")).chunks(4).map(row => row.join(" | ")) == [
      "1 | Moles | 2 of 2 | 2",
      "2 | Foxes | 1 of 2 | 0",
      "2 | Owls | 1 of 1 | 0",
      "4 | Bats | 1 of 1 | 1",
    ]
    expect tab.texts(css(".mine")) == ["Owls"]
  })
}

test "a tray drops out of the league once ten more have closed" {
  play(() => {
    ann = founder("ann", "Owls")
    play_alone(ann, post_tray("Oldest", term: :hour), dozen_in_three)
    wait(1h)
    for number in 1..=9 { close_tray(post_tray("Tray {number}")) }
    _ = post_tray("Newest", term: :day)
    expect ann.send(Server.league.latest()).size == 1
    wait(24h + 5s)
    expect ann.send(Server.league.latest()).is_empty()
  })
}

test "on a phone, a long name wraps, and leaves all four columns in view" with test_tabs {
  play(() => {
    (tray, names) =
      (post_tray("A dozen"), ["Donaudampfschifffahrtsgesellschaft", "Owls", "W".repeat(40)])
    for i, name in names { play_alone(founder("player{i}", name), tray, dozen_in_three) }
    close_tray(tray)
    tab = joined("ann").open_tab("/league")
    width = each(320, 390)
    tab.resize(width, 800)
    expect tab.texts(css("th")) == ["Place", "Team", "Solved", "Over par"]
    expect tab.texts(css("tbody td")).chunks(4).map(row => row.join(" | "))
      == names.map(name => "1 | {name} | 1 of 1 | 0")
    expect tab.bounding_boxes(css("th, td"))
      .all(box => box.x >= 0.0 and box.x + box.width <= F64(width))
    expect not tab.overflows_horizontally(css("html, div:has(table), td"))

    for name in names {
      tab.click(name)
      expect tab.texts(css("h1")) == [name]
      tab.back()
    }
  })
}

test "an empty league says when it will fill" with test_tabs {
  play(() => {
    tab = joined("ann").open_tab("/league")
    expect tab.is_visible("The league begins when a tray that someone has played closes.")
  })
}
