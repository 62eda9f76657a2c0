import test_tabs { css, open_tab }
import ./pair { measure }
import ./ticket { read_ticket }

with test_tabs

test "each shoe has its own sums" {
  tab = open_tab("/")
  tab.type(
    "Ticket 1",
    "#1\nkeep L heel 6\nwant L heel 1\nB heel off 5 on 4.5\nL heel off 6 lift\nR sole on 2",
  )
  expect tab.texts(css("#ticket-1 .left dt")) == ["heel", "ball"]
  expect tab.texts(css("#ticket-1 .left dd")) == ["−5 +4.5 −6 = −6.5 had 6, wants 7", "0"]
  expect tab.texts(css("#ticket-1 .right dd")) == ["−5 +4.5 = −0.5", "+2 = +2"]
  expect tab.texts(css("#ticket-1 .left text")) == ["L"]
}

test "a profile stands at its height, with an outline where it was meant to" {
  tab = open_tab("/")
  tab.type("Ticket 1", "#1\nwant R full 8\nR full on 2")
  expect tab.attribute(css("#ticket-1 .right .standing"), "transform") == "translate(0 -3) skewY(0)"
  expect tab.attribute(css("#ticket-1 .right .intended"), "transform")
    == "translate(0 -12) skewY(0)"
  expect tab.attribute(css("#ticket-1 .right .build-up:first-child"), "height") == "3"
  expect tab.count(css("#ticket-1 .left .intended")) == 0
}

test "a tall build-up shrinks the scale of both shoes" {
  tab = open_tab("/")
  tab.type("Ticket 1", "#1\nL full on 64\nR full on 16")
  expect tab.attribute(css("#ticket-1 .left .standing"), "transform") == "translate(0 -16) skewY(0)"
  expect tab.attribute(css("#ticket-1 .right .standing"), "transform") == "translate(0 -4) skewY(0)"
}

test "a raised heel points the toe down" {
  rise = Rise { heel: 70.0, ball: 0.0 }
  expect (at(rise, heel_x), at(rise, ball_x), tilt(rise).round()) == (70.0, 0.0, 45.0)
}

test "the heel and the ball are each drawn from their own heights" {
  pair = measure(read_ticket("want L heel 8\nL heel on 4\nL sole on 2"))
  expect posture_of(pair, :left) == Posture {
    standing: Rise { heel: 6.0, ball: 3.0 },
    asked: Rise { heel: 12.0, ball: 0.0 },
    build_up: Rise { heel: 6.0, ball: 0.0 },
  }
}

test "a total is red when it isn't what was asked for" {
  tab = open_tab("/")
  tab.type("Ticket 1", "want L full 8\nL heel on 8\nR sole on 2")
  expect tab.texts(css("#ticket-1 .astray")) == ["0", "+2"]
}
