import tasks
import test_tabs { css }
import server/scenarios { becomes_true, kill, start, wait }
import ./helpers {
  alive, back, back_edmund, backing, cook, dead, edmund, id_of, invited, joined, points,
  post_chapter, price_of, published_serial, revealing, set_closing, signed_in, vicar, wedding,
}
import ./main { play }
import ./people
import ./serials

with scenarios

test "a guess costs its stake, and moves the linked answers but not the others" {
  play(() => {
    ((_, id), ann) = (published_serial(), joined("ann"))
    bet = ann.send(backing(ann, id, edmund, 100))
    expect bet == Bet { pick: edmund, stake: 100, price: 200_000, payout: 400 }
    expect points(ann, id) == 900

    // Edmund's ending now weighs 2^0.8, which is 1.7411, beside four that weigh 1.
    expect [edmund, alive, wedding].map(pick => price_of(ann, id, pick))
      == [303_270, 651_635, 500_000]
  })
}

test "a guess is refused if a linked guess has changed its price, but not an unrelated one" {
  play(() => {
    ((_, id), ann, bo) = (published_serial(), joined("ann"), joined("bo"))
    (on_alive, on_wedding) = (backing(ann, id, alive, 50), backing(ann, id, wedding, 50))
    back(bo, id, edmund, 10)
    expect ann.send(on_alive) fails e and e.message.contains("The price has changed")
    expect points(ann, id) == 1_000
    _ = ann.send(on_wedding)
  })
}

test "of five readers who act on one price at once, just one gets it" {
  play(() => {
    (eve, id) = published_serial()
    readers = ["ann", "bo", "cy", "di", "flo"].map(name => joined(name))
    call = backing(eve, id, cook, 100)
    simulate(only: [], () => {
      replies = tasks.map_index(readers.size, i => readers[i].post_call(call))
      expect replies.count(reply => reply.status() == 200) == 1
      expect readers.sum(reader => points(reader, id) else 0) == 4_900
    })
  })
}

test "a reader can spend all their points, but not twice from two tabs" {
  play(() => {
    ((_, id), ann) = (published_serial(), joined("ann"))
    expect back(ann, id, cook, each(1_001, Int.max_value())) fails _
    both = [backing(ann, id, vicar, 1_000), backing(ann, id, wedding, 1_000)]
    simulate(only: [], () => {
      replies = tasks.map_index(2, i => ann.post_call(both[i]))
      expect replies.count(reply => reply.contains("You only have 0 points")) == 1
      expect points(ann, id) == 0
    })
  })
}

test "no editor can play, and the serial's own can't even once they're a reader" {
  play(() => {
    ((eve, id), admin, (fay, _)) = (published_serial(), signed_in("admin"), invited("fay", :editor))
    for editor in [copy eve, copy admin, fay] {
      expect back(editor, id, dead, 10) fails e and e.message == "Editors can't play."
    }

    admin.send(Server.people.set_role(id_of(admin, "eve"), :reader))
    expect back(eve, id, dead, 10) fails e and e.kind is :forbidden
    expect points(eve, id) is none
  })
}

test "an answer that doesn't exist, or that has nothing left to win, is refused" {
  play(() => {
    ((_, id), ann) = (published_serial(), joined("ann"))
    expect back(ann, id, Pick { question: each(2, 9), answer: 3 }, 10) fails e
      and e.kind is :not_found
    for name in ["bo", "cy", "di"] { back(joined(name), id, alive, 1_000) }
    expect back(ann, id, alive, 10) fails e and e.message.contains("nothing to win")
  })
}

test "a guess is saved once, even if the server crashes or its disk fails" {
  play(() => {
    ((_, id), ann) = (published_serial(), joined("ann"))
    (call, retrying) = (backing(ann, id, edmund, 100), ann.with_header("idempotency-key", "k1"))
    _ = simulate(() => retrying.post_call(call))
    kill()
    start([])
    _ = retrying.send(call)
    expect points(ann, id) == 900 and price_of(ann, id, edmund) == 303_270
  })
}

// ## Through the page

test "the board shows the odds and the links, and follows other readers' guesses" with test_tabs {
  play(() => {
    ((_, id), ann, bo) = (published_serial(), joined("ann"), joined("bo"))
    tab = ann.open_tab("/")
    expect tab.texts(css(".badge")) == ["3 open questions"]
    tab.click("The Letter")
    expect tab.texts(css(".chance")) == ["40%", "40%", "20%", "60%", "40%", "50%", "50%"]
    bar = tab.attribute(css("article:first-child li:last-child .fill"), "style") else ""
    expect bar.contains("width: 20%")
    expect tab.texts(css(".links strong")) == ["Edmund", "Dead"]
    expect tab.is_visible("10 possible endings")
      and tab.is_visible("There's no clear favorite yet.")
    expect not tab.is_visible("Editor's desk")

    // These pay 400 and 792, which makes the likeliest ending 30.3% × 75%.
    back(bo, id, edmund, 100)
    back(bo, id, wedding, 500)
    expect becomes_true(
      15s,
      () => tab.texts(css(".chance")) == ["35%", "35%", "30%", "65%", "35%", "75%", "25%"],
    )
    expect tab.is_visible("The likeliest ending, at 23%:")
    expect tab.texts(css(".endings strong")) == ["Edmund", "Alive", "Wedding"]
  })
}

test "the slip says what a guess pays and moves, and that's what happens" with test_tabs {
  play(() => {
    (_, id) = published_serial()
    tab = joined("ann").open_tab("/serials/{id}")
    tab.click(back_edmund)
    tab.click("100")
    expect tab.texts(css(".terms dd")) == ["400", "300"]
    expect tab.texts(css(".ripples strong")) == ["Edmund", "Alive", "Dead"]
    expect tab.texts(css(".ripples .move")) == ["20% → 30%", "60% → 65%", "40% → 35%"]
    expect tab.texts(css(".ripples li:has(.badge) strong")) == ["Alive"]

    tab.click("Back it")
    expect tab.texts(css(".purse strong")) == ["900"]
    expect tab.texts(css(".holding")) == ["You staked 100 to get back 400."]
    expect tab.texts(css(".chance")) == ["35%", "35%", "30%", "65%", "35%", "50%", "50%"]
  })
}

test "the slip adds a guess to those that are already on its answer" with test_tabs {
  play(() => {
    (_, id) = published_serial()
    back(joined("bo"), id, edmund, 100)
    tab = joined("ann").open_tab("/serials/{id}")
    tab.click(back_edmund)
    tab.click("100")

    // Edmund's ending would weigh 2^((400 + 287) / 500), which is 2.592, beside four that weigh 1.
    expect tab.texts(css(".terms dd")) == ["287", "187"]
    expect tab.texts(css(".ripples .move")) == ["30% → 39%", "65% → 70%", "35% → 30%"]
  })
}

test "the slip says what a stake pays when it's typed with a comma" with test_tabs {
  play(() => {
    (_, id) = published_serial()
    tab = joined("ann").open_tab("/serials/{id}")
    tab.click(back_edmund)
    tab.type("Your stake", "1,000")
    expect tab.texts(css(".terms dd")) == ["2,000", "1,000"]  // 500 × log2(16)
  })
}

// Writes a number in the digits that begin at `zero`, with a mark after the thousands.
fn written(number: Int, zero: Char, mark: Str) -> Text {
  var text = ""
  for digit in number.with_commas().bytes {
    if digit == ',' { text.add(mark) } else { text.push_char(Char(Int(zero) + Int(digit - '0'))) }
  }

  text
}

test "however a stake is written, it's taken exactly when the slip shows its terms" with test_tabs {
  set_time_limit(5m)
  (stake, mark) = each(
    (9, ""),
    (250, ""),
    (1_001, ","),
    (1_000, ""),
    (1_000, ","),
    (1_000, "."),
    (1_000, " "),
    (1_000, "\u{a0}"),
  )
  typed = written(stake, each('0', '０', '٠'), mark) + each("", "\u{a0}")
  play(() => {
    ((_, id), ann) = (published_serial(), joined("ann"))
    tab = ann.open_tab("/serials/{id}")
    tab.click(back_edmund)
    tab.type("Your stake", typed)
    shown = tab.texts(css(".terms dd"))
    tab.click("Back it")
    made = ann.send(Server.guessing.mine(id)).map(it => it.bet)
    expect shown
      == made.flat_map(bet => [bet.payout.with_commas(), (bet.payout - stake).with_commas()])
    expect made.all(bet => bet.stake == stake)
  })
}

test "a stake that's too small or too large is explained" with test_tabs {
  play(() => {
    ((_, id), ann) = (published_serial(), joined("ann"))
    tab = ann.open_tab("/serials/{id}")
    tab.click(back_edmund)
    tab.type("Your stake", "9")
    tab.click("Back it")
    expect tab.is_visible("Stake at least 10 points.")
    tab.type("Your stake", "1001")
    tab.click("Back it")
    expect tab.is_visible("You only have 1,000 points to spend.")
    tab.click("All 1,000")
    tab.click("Back it")
    tab.click(back_edmund)
    expect tab.has_text(css(".alert"), "You need 10 points to guess.")
  })
}

test "a price that moves while the slip is open stops the guess once" with test_tabs {
  play(() => {
    ((_, id), ann, bo) = (published_serial(), joined("ann"), joined("bo"))
    tab = ann.open_tab("/serials/{id}")
    tab.click(back_edmund)
    back(bo, id, edmund, 100)
    expect becomes_true(15s, () => tab.texts(css(".slip .chance")) == ["30%"])
    tab.click("Back it")
    expect tab.has_text(css(".slip"), "changed since") and points(ann, id) == 1_000
    tab.click("Back it")
    expect points(ann, id) == 950
  })
}

test "a slip that's left open while guessing is closed keeps its stake, and minds the new price"
    with test_tabs {
  play(() => {
    ((eve, id), ann) = (published_serial(), joined("ann"))
    tab = ann.open_tab("/serials/{id}")
    tab.click(back_edmund)
    tab.type("Your stake", "20")
    set_closing(eve, id, :now)
    expect becomes_true(15s, () => tab.is_visible("Guessing has just closed."))
    post_chapter(eve, id, [revealing(alive)])
    expect becomes_true(15s, () => tab.texts(css(".slip .chance")) == ["33%"])
    tab.click("Back it")
    expect points(ann, id) == 1_100 and tab.has_text(css(".slip"), "changed since")
    tab.click("Back it")
    expect points(ann, id) == 1_080
  })
}

test "a guess that's overtaken on its way to the server is refused" with test_tabs {
  play(() => {
    ((_, id), ann, bo) = (published_serial(), joined("ann"), joined("bo"))
    tab = ann.open_tab("/serials/{id}")
    tab.click(back_edmund)
    tab.set_network(:late_request(2s))
    tab.click("Back it")
    back(bo, id, dead, 100)
    expect becomes_true(
      15s,
      () => tab.has_text(css(".slip"), "The price has changed since you looked"),
    )
    expect points(ann, id) == 1_000
  })
}

test "a guess is made once, whatever the network does" with test_tabs {
  play(() => {
    ((_, id), ann) = (published_serial(), joined("ann"))
    tab = ann.open_tab("/serials/{id}")
    tab.click(back_edmund)
    tab.set_network(each(:lost_request(1), :lost_reply(1), :repeat(5s)))
    tab.click("Back it")
    wait(45s)
    expect points(ann, id) == 950 and tab.count(css(".slip")) == 0
  })
}

test "the editor sees the odds, and nothing to back" with test_tabs {
  play(() => {
    (eve, id) = published_serial()
    tab = eve.open_tab("/serials/{id}")
    expect tab.count(css(".chance")) == 7 and tab.has_text(css("main"), "Editors can't play")
    expect not tab.is_visible(back_edmund) and tab.count(css(".purse")) == 0
  })
}

// What may happen while Ann has the slip open on Edmund.
type Meanwhile =
  | rival_guess(is_linked: Bool)
  | close
  | reopen
  | chapter(is_linked: Bool)
  | spend_all_elsewhere

type Wait = List<Meanwhile> where it.size <= 5

test "whatever happens while a slip is open, a press buys what the reader saw, or nothing" (
  events: Wait,
) with test_tabs {
  set_time_limit(5m)
  play(() => {
    ((eve, id), ann, bo) = (published_serial(), joined("ann"), joined("bo"))
    tab = ann.open_tab("/serials/{id}")
    tab.click(back_edmund)
    tab.type("Your stake", "20")
    price_seen = price_of(ann, id, edmund)

    // An event that's refused makes no difference.
    for event in events {
      match event {
        :rival_guess(is_linked) => {
          _ = bo.post_call(backing(bo, id, if is_linked { alive } else { wedding }, 50))
        }
        :close => set_closing(eve, id, :now)
        :reopen => set_closing(eve, id, :open)
        :chapter(is_linked) => {
          is_open = eve.send(Server.serials.one(id)).plot.outcome(alive.question) is :open
          post_chapter(eve, id, if is_linked and is_open { [revealing(alive)] } else { [] })
        }
        :spend_all_elsewhere => {
          _ = ann.post_call(backing(ann, id, wedding, max(points(ann, id) else 0, 10)))
        }
      }

      wait(5s)
    }

    // This opens the guessing, gives her points to spend, and moves no price.
    post_chapter(eve, id, [])
    wait(5s)
    has_moved = price_of(ann, id, edmund) != price_seen
    tab.click("Back it")
    made = ann.send(Server.guessing.mine(id)).map(it => it.bet).filter(bet => bet.pick == edmund)
    if has_moved {
      expect made.is_empty()
    } else {
      expect made.map(bet => (bet.stake, bet.price)) == [(20, price_seen)]
    }
  })
}
