import ./drafts { loosest }
import ./pair { measure }
import ./ticket { read_ticket }

const left_heel = Spot { side: :left, zone: :heel }
const left_ball = Spot { side: :left, zone: :ball }
const right_heel = Spot { side: :right, zone: :heel }
const right_ball = Spot { side: :right, zone: :ball }

fn faults_in(text: Str, limits: Tolerances = Tolerances {}) -> List<Fault> {
  faults_of(measure(read_ticket(text)), limits)
}

test "a figure that's exactly at its tolerance passes, and a tenth more doesn't" {
  expect faults_in(
    each("L full on 1", "B heel on 2", "B sole on 3", "want L full 6\nL full on 5.5")
  ) == []
  expect faults_in("R full on 1.1") == [:uneven(:heel), :uneven(:ball)]
  expect faults_in(each("B heel on 2.1", "B sole off 4.1 on 2", "B sole on 3.1"))
    == [:tipped(:left), :tipped(:right)]
  expect faults_in("want L heel 6\nL heel on {each("5.4", "6.6")}") == [:gap_missed(:heel)]
}

test "a raise that was asked for is neither uneven nor tipped" {
  expect faults_in("want L heel 8\nB heel off 5 on 5\nL heel on 8") == []
  expect faults_in("keep R full 10\nB full off 6 on 4") == []
}

test "a build-up that comes off has to go back on, unless the customer dropped it" {
  expect faults_in("keep L heel 6\nL heel off 6 lift")
    == [:stripped(left_heel), :gap_missed(:heel), :tipped(:left)]
  expect faults_in("keep L heel 6\nL heel off 6 lift on 4 + 2 cork") == []
  expect faults_in("drop L heel 6\nL heel off 6 lift") == []
  expect faults_in("drop L heel 6\nB heel off 5 on 5")
    == [:left_on(left_heel), :uneven(:heel), :tipped(:left)]
}

test "cutting the other shoe down doesn't replace a build-up" {
  expect faults_in("keep L full 6\nL full off 6 lift\nR full off 6")
    == [:stripped(left_heel), :stripped(left_ball), :bare(right_heel), :bare(right_ball)]
}

test "a build-up is missed even when nobody called it a lift" {
  expect faults_in("keep L full 6\nL full off 6")
    == [:gap_missed(:heel), :gap_missed(:ball), :bare(left_heel), :bare(left_ball)]
  expect faults_in(each("keep B full 6\nB full off 6 + 4 on 4", "want B full 6\nB full on 9"))
    == spots.map(spot => Fault.height_missed(spot))
}

test "no tolerance is loose enough to swallow a build-up" {
  expect faults_in("want L heel 2\nB heel on 2", limits: loosest) == [:gap_missed(:heel)]
  expect faults_in("L heel off 2 lift", limits: loosest) == [:stripped(left_heel)]
}
